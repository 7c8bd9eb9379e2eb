// Runs the real main again and again on one simulated machine, to see what each run leaves for the
// next.
import codec
import extra/tui { Frame }
import server/scenarios {
  HostProcess, becomes_true, main_host, read_file_bytes, remove_file, set_disk_fault, start_command,
  wait, write_file,
}
import ./dictionary { Dictionary, spell }
import ./helpers { down, left, right, save_folder, up, words_of }
import ./main
import ./model { Model }
import ./progress { Progress }
import ./screen { frame_after, read_list, read_wheel }

const cant_save = "This game can't save your progress."
const unsaved_line = "rings: can't save your progress.\n"
const left_out_line = "rings: line 1: left out ox (too short)\n"
const built_in_save = "{save_folder}/built-in.save"

// The files frog and ox share this, since they have the same playable words.
const frog_save = "{save_folder}/words-4c9c341e8b8b3c3a.save"

fn on_a_machine(story: fn()) {
  scenarios.run(
    main.main,
    autostart: false,
    settings: ["HOME=/home/ann"],
    files: [
      ("/home/ann/.profile", ""),
      ("frog", "frog bird"),
      ("ox", "frog bird ox"),
      ("cat", "cat dog"),
      ("same", "DOG, cat, cat, ox"),
      ("hen", "cat dog hen"),
    ],
    story,
  )
}

data Run { process: HostProcess }

fn Run.new(file: Str = "") -> Run {
  run = Run { process: start_command(file, has_terminal: true) }
  expect becomes_true(5s, () => run.shows("Level "))
  run
}

fn Run.frame(self) -> Frame { frame_after(@process.terminal_output()) }
fn Run.screen(self) -> Text { @frame().text() }
fn Run.shows(self, text: Str) -> Bool { @screen().contains(text) }

fn Run.can_spell(self, word: Str) -> Bool {
  (spokes, letters) = (read_list(@frame()), word.char_list())
  every ring in 0..letters.size { spokes.any(spoke => spoke.letters[ring] == letters[ring]) }
}

// Returns the screen once a ring has had time to land.
fn Run.press(self, keys: Str) -> ignorable Text {
  @process.type_text(keys)
  wait(200ms)
  @screen()
}

// Returns what it printed on standard error.
fn Run.quit(self) -> ignorable Text {
  @process.type_text("q")
  expect @process.wait_for_exit(5s) == 0
  @process.stderr()
}

// The same, by Ctrl-C.
fn Run.interrupt(self) -> Text {
  @process.type_text("\x03")
  expect @process.wait_for_exit(5s) == 130
  @process.stderr()
}

// Wins in the fewest turns with the arrows, where there are only these words.
fn Run.win(self, words: Str) -> ignorable Text {
  var model = Model {
    words: Set.of(words_of(words)),
    letters: read_list(@frame()).map(spoke => spoke.letters),
  }

  for ring in 0..model.ring_count() {
    model.selected = ring
    while model.is_hint_clockwise() is some(is_clockwise) {
      @press(down.repeat(3) + up.repeat(ring) + if is_clockwise { right } else { left })
      model.turn(is_clockwise)
    }
  }

  @screen()
}

fn saved_progress() -> Progress? { Progress.from_file(try read_file_bytes(built_in_save)) }

// ---- Coming back

test "every level is as it was left, however the run ended" with scenarios {
  on_a_machine(() => {
    first = Run.new()
    dealt = first.press("+".repeat(11))
    twelfth = first.press(right)
    eleventh = first.press("-" + up + left)
    expect eleventh.contains("Level 11 of") and eleventh.contains("Turns 1,")
    match each(0..6) {
      0 => first.process.type_text("q")
      1 => first.process.type_text("\x03")
      2 => first.process.signal(:hup)
      3 => first.process.signal(:term)
      4 => first.process.close_input()
      else => {
        wait(800ms)  // With the press, that's a second since the last key.
        first.process.signal(:kill)
      }
    }

    expect becomes_true(5s, () => first.process.exit_code() is not none)
    second = Run.new()
    expect second.screen() == eleventh
    expect read_list(second.frame()).all(spoke => spoke.marked == [1])
    expect second.press("+") == twelfth and second.press("u") == dealt
  })
}

test "a key just before the end isn't lost, even while an earlier one is being saved"
    with scenarios {
  on_a_machine(() => {
    first = Run.new("frog")
    first.process.type_text(right)
    wait(each(1ms, 50ms))
    first.process.type_text("hr" + each("q", "\x03"))
    expect first.process.wait_for_exit(5s) is not none
    second = Run.new("frog")
    expect second.shows("Turns 0,") and second.shows("Hints 1")
  })
}

test "a kill while a key is held down loses at most the last second" with scenarios {
  on_a_machine(() => {
    first = Run.new("frog")
    for _ in 0..60 {
      first.process.type_text(right)
      wait(50ms)
    }

    first.process.signal(:kill)
    expect first.process.wait_for_exit(5s) is not none
    screen = Run.new("frog").screen()
    expect any turns in 40..=60 { screen.contains("Turns {turns},") }
  })
}

test "a hint still counts after u, r and a new run" with scenarios {
  on_a_machine(() => {
    first = Run.new("frog")
    first.press("hur")
    first.quit()

    second = Run.new("frog")
    screen = second.win("FROG BIRD")
    expect screen.contains("Solved in 2 turns, with 1 hint. ★☆☆") and not screen.contains("Perfect")
    expect screen.contains("Stars 1 of 3")
  })
}

test "a hint on the selected ring comes back in a new run, and u takes it back" with scenarios {
  on_a_machine(() => {
    first = Run.new("frog")
    dealt = first.press(up.repeat(3))
    hinted = first.press("h")
    expect hinted.contains("Hint: turned ring 4 clockwise. A win is 1 turn away.")
    expect hinted.contains("Turns 1,") and hinted.contains("Hints 1")
    first.quit()

    second = Run.new("frog")
    expect second.screen() == hinted and read_list(second.frame()).all(spoke => spoke.marked == [3])
    expect second.press("u") == dealt.replace("Hints 0", "Hints 1") and second.shows("Turns 0,")
    expect read_list(second.frame()).all(spoke => spoke.marked == [3])
  })
}

test "the question about n doesn't come back in a new run" with scenarios {
  on_a_machine(() => {
    question = "Press n again to give up this puzzle."
    first = Run.new("frog")
    asking = first.press(right + "n")
    expect asking.contains(question) and asking.contains("Turns 1,")
    first.quit()

    second = Run.new("frog")
    expect not second.shows(question) and second.press("n") == asking
    expect second.press("n").contains("Turns 0,")
  })
}

test "each list of words has its own progress, whatever its file is like" with scenarios {
  on_a_machine(() => {
    first = Run.new("cat")
    won = first.win("CAT DOG")
    first.quit()

    same = Run.new("same")
    expect same.screen().count("✓") == 2 and same.shows("Stars 3 of 3")
    expect same.shows("Left out 1 of 4 entries.")
    same.quit()

    for file in ["hen", ""] {
      other = Run.new(file)
      expect other.shows("Stars 0 of")
      other.quit()
    }

    expect Run.new("cat").screen() == won
  })
}

// This was written before the dealer looked for rude words backward. Level 1 has a star, and level
// 12 shows a hint. It was left at level 2, whose PAN, NOR and LOW can be turned to spell POW.
const save_with_backward_rude_word =
  "82ad17447cac0738147e5970671c74767cc47f3df60102a202310c071801c08d5a02c0865c430003010201644353"
    + "554e43464947434c454443414e590001a102310c071801c08d5a43030405000066434e4f52434f46464354554243"
    + "4c49454350414e434c4f57000060430005070000684341495243524f42434855454354554243454c4d4341544543"
    + "52554243534147000060440300030200006444434f5354444d45414c44464f4f44444d4144450000604402040100"
    + "0000664457414c4b44484f5045444e454152444d414c45444449525444464f414d00006045020300020300006445"
    + "52414e434845485552525945534b494c4c455748414c450000604403030702000068444245415444524f4f54444c"
    + "4f5645444e4f5445444152454144474541524445414348444f56454e0000604601000302000300006446434c4556"
    + "455246474152414745464c4553534f4e46415254495354000060450300000204000066454549474854454c455645"
    + "4c45434c45415245434142494e45475549444545534d454c4c00006045070202060000006845545241494e45544f"
    + "574552455452554e4b45444149535945464c4f4f4445544f54414c4553544f524545535455445900006046040002"
    + "0202030000664643484f49434546434f554e54594653494c454e544648454c4d455446445241474f4e4650494c4c"
    + "4f570000a102310c071800c08d5a4600060206010101016846445249564552464e4f544943454653484f57455246"
    + "5354524f4e47464c495354454e4653484f56454c46454e47494e4546524942424f4e01f70280b3"

test "an early save comes back as it was left, though it can spell a rude word backward"
    with scenarios {
  on_a_machine(() => {
    file = codec.from_hex(save_with_backward_rude_word) else panic("it isn't hex")
    write_file(built_in_save, file)
    first = Run.new()
    expect ["Level 2 of 12", "Turns 1,", "Stars 1 of 36"].all(text => first.shows(text))
    expect first.can_spell("POW") and not first.shows("damaged")

    // A game saves as it opens, so this shows that every level is as it was.
    expect read_file_bytes(built_in_save) == file
    screen = first.press(right)
    first.quit()

    second = Run.new()
    expect second.screen() == screen and second.can_spell("POW")
    expect second.press("nn").contains("Turns 0,") and not second.can_spell("POW")
  })
}

// ---- Damaged saves

test "a damaged save is set aside, and play starts afresh" with scenarios {
  on_a_machine(() => {
    first = Run.new()
    expect first.press("h".repeat(8) + "\r").contains("Stars 1 of 36")
    first.quit()
    whole = read_file_bytes(built_in_save) else panic("nothing was saved")
    half = whole[..whole.size / 2]
    write_file(built_in_save, half)

    second = Run.new()
    expect second.shows("was damaged") and second.shows("Level 1 of") and second.shows("Stars 0 of")
    expect read_file_bytes("{save_folder}/built-in.damaged-1") == half
    screen = second.press(right)
    second.quit()
    expect not screen.contains("damaged") and Run.new().screen() == screen
  })
}

test "a damaged save is no reason to stop saving" with scenarios {
  on_a_machine(() => {
    Run.new("ox").quit()
    write_file(frog_save, "torn")
    run = Run.new("ox")
    expect run.shows("Your save was damaged") and not run.shows("Not saving")
    expect run.quit() == left_out_line
  })
}

// ---- Two games at once

test "a second game with the same words starts from the progress, and saves nothing"
    with scenarios {
  on_a_machine(() => {
    first = Run.new("cat")
    second = Run.new("cat")
    expect second.shows("won't save") and not first.shows("won't save")
    expect second.win("CAT DOG").contains("Stars 3 of 3")
    for run in each([first, second], [second, first]) { run.quit() }

    third = Run.new("cat")
    expect third.shows("Stars 0 of 3") and not third.shows("save")
    third.win("CAT DOG")
    third.quit()
    expect Run.new("cat").shows("Stars 3 of 3")
  })
}

test "a second game shows that it isn't saving after every key, and says so after q"
    with scenarios {
  on_a_machine(() => {
    first = Run.new("ox")
    second = Run.new("ox")
    expect first.quit() == left_out_line and second.shows("Not saving")
    for key in [up, "x", right, "u"] { expect second.press(key).contains("Not saving") }
    expect second.win("FROG BIRD").contains("Stars 3 of 3") and second.shows("Not saving")
    expect not second.shows("won't save") and second.quit() == unsaved_line + left_out_line

    third = Run.new("ox")
    expect third.shows("Stars 0 of 3") and not third.shows("Not saving")
  })
}

test "Ctrl-C prints nothing in a second game, which has shown that it isn't saving" with scenarios {
  on_a_machine(() => {
    _ = Run.new("ox")
    second = Run.new("ox")
    expect second.shows("Not saving") and second.interrupt() == ""
  })
}

test "a second game says that the save is damaged, and leaves it for the first to write again"
    with scenarios {
  on_a_machine(() => {
    first = Run.new("ox")
    write_file(frog_save, "torn")
    second = Run.new("ox")
    left_out = "Left out 1 of 3 entries. They're listed when you quit."
    expect second.screen().lines()[20..23].map(line => line.trim()) == [
      "Your save was damaged, so you're starting afresh.",
      "Another game is running with these words, so this one won't save.",
      left_out,
    ]

    second.press("x")
    expect not second.shows("was damaged") and not second.shows("won't save")
    expect second.shows(left_out) and second.shows("Not saving")
    second.quit()
    expect read_file_bytes(frog_save) == "torn".bytes

    expect not first.press(up).contains("Not saving")
    first.quit()
    expect read_list(Run.new("ox").frame())[0].marked == [1]
    expect read_file_bytes(frog_save.replace(".save", ".damaged-1")) is none
  })
}

test "a game that isn't saving gives hints, which the next run doesn't know of" with scenarios {
  on_a_machine(() => {
    first = Run.new("frog")
    second = Run.new("frog")
    expect second.shows("won't save") and second.press("h").contains("Hint: turned ring 1")
    expect second.win("FROG BIRD").contains("with 1 hint. ★☆☆")
    for run in [second, first] { run.quit() }
    expect Run.new("frog").shows("Hints 0")
  })
}

test "a forgotten game leaves alone the stars that were won after its lock was deleted"
    with scenarios {
  words = Dictionary.built_in().words.map(word => spell(word)).join(" ")
  on_a_machine(() => {
    forgotten = Run.new()
    remove_file("{save_folder}/built-in.lock")
    second = Run.new()
    for _ in 0..2 {
      second.win(words)
      second.press("\r")
    }

    second.quit()
    match each(0..4) {
      0 => forgotten.process.signal(:hup)
      1 => forgotten.process.close_input()
      2 => expect forgotten.quit() == unsaved_line
      else => {
        expect forgotten.press(up).contains("Another game has saved")
        expect forgotten.shows("Not saving") and forgotten.quit() == unsaved_line
      }
    }

    expect forgotten.process.wait_for_exit(5s) is not none
    expect Run.new().shows("Stars 6 of 36")
  })
}

test "of two games that save at the same time, one does, and the other says that it doesn't"
    with scenarios {
  on_a_machine(() => {
    first = Run.new()
    remove_file("{save_folder}/built-in.lock")
    second = Run.new()
    set_disk_fault(:slow(50ms))
    first.process.type_text(right)
    wait(each(0ms, 25ms, 75ms))
    second.press(up)
    wait(1s)

    saved = saved_progress() else panic("nothing was saved")
    expect first.shows("Not saving") == saved.levels[0].turns.is_empty()
    expect second.shows("Not saving") == (saved.levels[0].selected == 0)
    expect first.shows("Not saving") != second.shows("Not saving")
  })
}

test "a save that's copied in stops a game saving for good, even once it's removed" with scenarios {
  on_a_machine(() => {
    run = Run.new("frog")
    copied = read_file_bytes(frog_save) else panic("nothing was saved")
    expect run.press("hh").contains("Solved in")
    wait(1s)
    write_file(frog_save, copied)
    overtaken = "Another game has saved newer progress, so this one won't save."
    expect run.press("r").contains(overtaken) and run.shows("Not saving")

    remove_file(frog_save)
    expect not run.press(up).contains("save") and run.shows("Not saving")
    expect run.quit() == unsaved_line and read_file_bytes(frog_save) is none
  })
}

// ---- Failing disks

fn put_folder_in_place_of_save(save: Str = built_in_save) {
  main_host().edit_disk(disk => {
    disk.files["moved"] = disk.files.swap_remove(save) else panic("nothing was saved")
    disk.folders[save] = true
  })
}

fn put_save_back() {
  main_host().edit_disk(disk => {
    _ = disk.folders.swap_remove(built_in_save)
    disk.files[built_in_save] = disk.files.swap_remove("moved") else panic("it wasn't moved")
  })
}

test "with a file in place of the folder, the game says that it can't save, and plays"
    with scenarios {
  on_a_machine(() => {
    write_file(save_folder, "mine")
    run = Run.new("same")
    expect run.shows("can't save") and run.shows("Left out 1 of 4 entries.")
    screen = run.win("CAT DOG")
    expect screen.contains("Perfect!") and not screen.contains("can't save")
    run.quit()
    expect read_file_bytes(save_folder) == "mine".bytes
  })
}

test "with no folder to save in, every level shows that beside its wheel and its list"
    with scenarios {
  on_a_machine(() => {
    write_file(save_folder, "mine")
    run = Run.new()
    expect run.shows("Not saving") and run.shows(cant_save)
    run.press("x")  // read_wheel would take that message's capital for a ring's letter.
    for level, spokes in [4, 6, 8, 4, 6, 4, 8, 4, 6, 8, 6, 8] {
      expect run.shows("Level {level + 1} of 12") and run.shows("Not saving")
      list = read_list(run.frame())
      expect list.size == spokes and read_wheel(run.frame(), list.size) == list
      run.press("+")
    }

    expect run.quit() == unsaved_line
  })
}

test "a full disk is said on the first screen, and leaves the old save" with scenarios {
  on_a_machine(() => {
    first = Run.new("cat")
    won = first.win("CAT DOG")
    first.quit()

    set_disk_fault(:full)
    second = Run.new("cat")
    expect second.shows("can't save") and second.press("n").contains("Turns 0,")
    second.quit()
    set_disk_fault(:ok)
    expect Run.new("cat").screen() == won
  })
}

test "a slow disk isn't taken for a failing one" with scenarios {
  on_a_machine(() => {
    first = Run.new("frog")
    set_disk_fault(:slow(3s))
    first.press("h")
    wait(20s)
    expect first.shows("Hints 1") and not first.shows("can't save")
    set_disk_fault(:ok)
    first.process.signal(:kill)
    expect first.process.wait_for_exit(5s) is not none and Run.new("frog").shows("Hints 1")
  })
}

test "a save that fails during play is said once, and is tried again" with scenarios {
  on_a_machine(() => {
    first = Run.new("frog")
    set_disk_fault(:full)
    screen = first.press("h")
    expect screen.contains("can't save") and screen.contains("Hint:")
    wait(5s)
    expect first.shows("can't save") and not first.press("u").contains("can't save")

    set_disk_fault(:ok)
    first.quit()
    expect Run.new("frog").shows("Hints 1")
  })
}

test "a save that fails after one that worked is said again" with scenarios {
  on_a_machine(() => {
    run = Run.new()
    put_folder_in_place_of_save()
    expect run.press(up).contains(cant_save)
    put_save_back()
    expect not run.press(down).contains(cant_save)
    put_folder_in_place_of_save()
    expect run.press(up).contains(cant_save)

    put_save_back()
    expect run.quit() == "" and read_list(Run.new().frame())[0].marked == [1]
  })
}

test "the player is told whenever saving stops, however the disk comes and goes" with scenarios {
  set_time_limit(120s)
  on_a_machine(() => {
    run = Run.new()
    var was_failing = false
    for at in 0..4 {
      is_failing = each(false, true)
      if is_failing and not was_failing { put_folder_in_place_of_save() }
      if was_failing and not is_failing { put_save_back() }
      screen = run.press(if at % 2 == 0 { up } else { down })
      expect screen.contains(cant_save) == (is_failing and not was_failing)
      expect screen.contains("Not saving") == is_failing
      was_failing = is_failing
    }

    expect run.quit() == if was_failing { unsaved_line } else { "" }
  })
}

test "Ctrl-C says that the last save failed, unless the screen was showing that" with scenarios {
  on_a_machine(() => {
    run = Run.new("ox")
    put_folder_in_place_of_save(frog_save)
    is_shown = each(false, true)
    if is_shown { expect run.press(up).contains("Not saving") }
    expect run.interrupt() == if is_shown { "" } else { unsaved_line }
  })
}

// ---- Every kind of trouble

type Mishap = nothing | damaged_save | unreadable_save | full_disk | other_game | deleted_lock

fn cause(mishap: Mishap) {
  match mishap {
    :nothing => {}
    :damaged_save => write_file(built_in_save, "torn")
    :unreadable_save => main_host().edit_disk(disk => disk.denied.push(built_in_save))
    :full_disk => set_disk_fault(:full, optional: true)
    :other_game => _ = Run.new().press(up)
    :deleted_lock => {
      remove_file("{save_folder}/built-in.lock")
      Run.new().press(up)
    }
  }
}

test "whatever goes wrong before or during play, the player is told exactly if a turn is unsaved"
    with scenarios {
  set_time_limit(120s)
  on_a_machine(() => {
    cause(each(Mishap.all))
    run = Run.new()
    cause(each(Mishap.all))
    run.press(right)
    is_told = run.press("x").contains("Not saving")
    printed = run.quit()

    is_saved = saved_progress() is some(saved) and saved.levels[0].turns.size == 1
    expect is_told != is_saved and printed == if is_saved { "" } else { unsaved_line }
  })
}

test "no kill, power cut or failing disk spoils a save, or takes stars away" with scenarios {
  set_time_limit(120s)
  on_a_machine(() => {
    first = Run.new("cat")
    first.win("CAT DOG")
    first.quit()

    simulate(() => {
      run = Run { process: start_command("cat", has_terminal: true) }
      for keys in ["", "r", "h", "q"] { run.press(keys) }
      expect run.process.wait_for_exit(1m) is not none
    })

    last = Run.new("cat")
    expect last.shows("Stars 3 of 3") and not last.shows("save")
  })
}
