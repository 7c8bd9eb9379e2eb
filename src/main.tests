// These tests run the real main on a fake terminal. Time is simulated, so waiting takes no time.
import sockets { FakeSignals }
import system { FakeLog, FakeStdin, FakeStdout }
import unix { FakeTerminal }
import ./helpers { disk_with_home, env_with_home, rhymes, save_folder, up }
import ./screen { frame_after }

with Env = env_with_home(),
  Fs, Disk, FileInfo, FileControl = disk_with_home(),
  Log = FakeLog.new(),
  Signals = FakeSignals.new(),
  Stdin = FakeStdin { input: [], stays_open: true },
  Stdout, Console = FakeStdout.new(),
  Terminal = FakeTerminal.new()

// What a terminal showed just before the program left its full screen.
fn last_screen() -> Text {
  (drawn, _) = Stdout.out.cut_bytes("\x1b[?1049l")
  frame_after(drawn).text()
}

test "q quits, and the terminal is put back" {
  // If the q were lost, the program would rightly keep running.
  run_as_written()
  Stdin.after(1s, "+")
  Stdin.after(2s, "q")
  expect main() == 0 and Terminal.mode is :normal
  expect last_screen().contains("Level 2 of 12")
}

test "Ctrl-C isn't a success" {
  run_as_written()
  Stdin.after(1s, "\x03")
  expect main() == 130
}

test "the terminal is put back after SIGTERM" {
  run_as_written()  // If the signal were lost, the program would rightly keep running.
  Signals.after(1s, :term)
  _ = main()
  expect Terminal.mode is :normal and Signals.exit_signal == :term
}

test "it says so if there's no terminal" {
  Terminal.attached = false
  expect main() == 1 and Log.lines == [input_refusal]
}

test "the rings are bands of color only if the terminal has the colors" {
  run_as_written()
  has_colors = each(true, false)
  Env.vars["TERM"] = "xterm-256color"
  if each(false, true) { Env.vars["COLORTERM"] = "truecolor" }
  if not has_colors { Env.vars["NO_COLOR"] = "1" }
  Stdin.after(1s, "q")
  expect main() == 0
  expect last_screen().contains("▀") == has_colors and last_screen().contains("●") != has_colors
}

fn pass_word_file(bytes: [u8]) {
  Env.arguments = ["words.txt"]
  Fs.files["words.txt"] = copy bytes
}

test "a word file takes the place of the built-in words" {
  run_as_written()
  pass_word_file("Zürich\nlondon\nlisbon\n")
  Stdin.after(1s, "hhhhhh")
  Stdin.after(2s, "q")
  expect main() == 0
  screen = last_screen()
  expect screen.lines().any(line => line.trim_end().ends_with("Level 1 of 1"))
  expect ["Z Ü R I C H ✓", "L O N D O N ✓", "L I S B O N ✓"].all(word => screen.contains(word))
}

test "a word file that makes no puzzle is refused before the screen is taken" {
  run_as_written()
  pass_word_file(each("", "cat bird", "cat bat hat", "to be or"))
  expect main() == 1 and Log.lines.any(line => line.contains("can't make a puzzle"))
  expect Stdout.out.is_empty()
}

test "it says so if the word file is missing" {
  run_as_written()
  Env.arguments = ["lost.txt"]
  expect main() == 1 and Log.lines.any(line => line.contains(`can't read "lost.txt"`))
}

test "each run with no saved progress deals its own puzzles" {
  run_as_written()
  var screens = Set<Text>()
  for _ in 0..2 {
    Stdout.out.clear()
    Fs.files.retain((path, _) => not path.ends_with(".save"))
    Stdin.after(1s, "q")
    expect main() == 0
    screens.add(last_screen())
  }

  expect screens.size == 2
}

test "a second word file is refused, and not ignored" {
  run_as_written()
  pass_word_file("cat dog hen pig")
  Env.arguments = ["words.txt", "words.txt"]
  expect main() == 2 and Stdout.out.is_empty()
}

const utf16_refusal = "rings: the word file is UTF-16, and must be saved as UTF-8."

test "a UTF-16 file is refused as that, in either byte order" {
  run_as_written()
  is_big_endian = each(false, true)
  Env.arguments = ["words.txt"]
  Fs.files["words.txt"] = "\u{feff}cat dog hen pig".char_list().flat_map(char => {
    unit = u16(Int(char))
    concat([if is_big_endian { unit.be_bytes() } else { unit.le_bytes() }])
  })

  expect main() == 1 and Log.lines == [utf16_refusal] and Stdout.out.is_empty()
}

test "a file is called UTF-16 exactly when it begins with one of the marks" (rest: List<u8>) {
  run_as_written()
  choices: List<u8> = [0xff, 0xfe, 0xef, 0, ' ']
  start = [each(choices), each(choices)]

  // Text in UTF-16 can have bytes that look like words, and a mark's bytes can turn up later on.
  Env.arguments = ["words.txt"]
  Fs.files["words.txt"] = concat([start, [0xff, 0xfe, 0xff], rest, " bird fish frog goat"])
  Stdin.after(1s, "q")
  is_utf16 = start == [0xff, 0xfe] or start == [0xfe, 0xff]
  expect main() == if is_utf16 { 1 } else { 0 }
  expect if is_utf16 { Log.lines == [utf16_refusal] } else { not Log.lines.has(utf16_refusal) }
}

const input_refusal =
  "rings: the keys come from standard input, so it must be a terminal. Words belong in a file."

test "words that are piped in are refused, since the keys come from standard input" {
  run_as_written()
  Terminal.has_piped_input = true
  Stdin.input = copy "cat dog hen pig".bytes
  Stdin.stays_open = false
  Fs.files["/dev/stdin"] = Stdin.input
  if each(true, false) { Env.arguments = ["/dev/stdin"] }
  expect main() == 1 and Log.lines == [input_refusal] and Stdout.out.is_empty()
}

test "a game that can't start names the first thing that's wrong: the words, the input, the output" {
  run_as_written()
  Terminal.attached = each(true, false)
  Terminal.has_piped_input = each(false, true)
  Terminal.has_piped_output = each(false, true)
  Fs.files["good.txt"] = copy "cat dog hen pig".bytes
  Fs.files["few.txt"] = copy "cat bird".bytes
  Fs.files["wide.txt"] = [0xff, 0xfe, 'a', 0]
  file = each("", "good.txt", "few.txt", "wide.txt", "lost.txt")
  if file != "" { Env.arguments = [file] }

  Stdin.after(1s, "q")
  problem: Str? = match file {
    "few.txt" => "can't make a puzzle"
    "wide.txt" => utf16_refusal
    "lost.txt" => "can't read"
    _ if Terminal.has_piped_input or not Terminal.attached => input_refusal
    _ if Terminal.has_piped_output => "can't use the terminal"
    else => none
  }

  expect main() == if problem is none { 0 } else { 1 }
  if problem is some(words) { expect Log.lines.size == 1 and Log.lines[0].contains(words) }

  // A refused run saves nothing.
  expect Fs.is_folder(save_folder) == (problem is none)
}

// Runs the game on a word file, and types these keys.
fn play(file: [u8], keys: Str) -> u8 {
  run_as_written()
  pass_word_file(file)
  Stdin.after(1s, keys)
  Stdin.after(2s, "q")
  main()
}

const spelling_list = "frog bird fish\ndon't ox\nchocolate FROG\n"

test "entries that are left out are counted on the first screen, and listed after q" {
  (keys, message) = each(
    ("", "Left out 3 of 7 entries. They're listed when you quit."),
    (up, "Turn the rings until every spoke spells a word, from the center outward."),
  )

  expect play(spelling_list, keys) == 0 and last_screen().lines()[22].trim() == message
  expect Log.lines == [
    "rings: line 2: left out don't (not all letters)",
    "rings: line 2: left out ox (too short)",
    "rings: line 3: left out chocolate (too long)",
  ]
}

test "a Latin-1 file plays without its accented words, and says that they aren't UTF-8" {
  file = "café mère noël chat lune".char_list().map(char => u8(Int(char)))
  expect play(file, "hhhh") == 0
  expect ["C H A T ✓", "L U N E ✓"].all(word => last_screen().contains(word))
  expect Log.lines == [
    `rings: line 1: left out caf\xe9 (not UTF-8)`,
    `rings: line 1: left out m\xe8re (not UTF-8)`,
    `rings: line 1: left out no\xebl (not UTF-8)`,
  ]

  Stdout.out.clear()
  expect play(file, "") == 0 and last_screen().contains("Left out 3 of 5 entries.")
}

test "a refused file lists its first 20 entries that were left out, with no raw escapes" {
  expect play("ca\x1bt\n".repeat(25), "") == 1 and Stdout.out.is_empty()
  expect Log.lines.size == 22 and Log.lines[0].contains("can't make a puzzle")
  for line in 1..=20 {
    expect Log.lines[line] == "rings: line {line}: " + `left out ca\u{1b}t (not all letters)`
  }

  expect Log.lines[21] == "rings: left out 5 more"
}

test "a rude word in the file plays like any other, and nothing is said if nothing is left out" {
  is_won = each(false, true)
  expect play("tit hen owl jay", if is_won { "hhhhhh" } else { "" }) == 0
  expect last_screen().count("✓") == if is_won { 4 } else { 0 }
  expect last_screen().contains("T I T ✓") == is_won
  expect not last_screen().contains("Left out") and Log.lines.is_empty()
}

test "Chinese, Japanese and Arabic commas separate words" {
  file =
    each("苹果树，香蕉皮，西瓜汁，葡萄干", "りんご、みかん、ぶどう、いちご", "قمر، شمس، بحر، جبل")
  expect play(file, "") == 0 and Log.lines.is_empty()
  expect last_screen().contains("Level 1 of 1") and last_screen().contains("Words 0 of 4")
  expect WordFile.from_bytes(file).dictionary.of_length(3).size == 4
}

test "a list has the same progress, whichever commas it has" {
  expect play("frog bird", "hh") == 0
  Stdout.out.clear()
  expect play("frog，bird､ox", "") == 0 and last_screen().contains("Stars 1 of 3")
  expect last_screen().contains("Left out 1 of 3 entries.")
}

// An entry, and how it's listed if it's left out.
table Sample     | bytes: List<u8>                          | listed: Str {
  shortest       | concat(["cat"])                          | ""
  longest        | concat(["ELEPHANT"])                     | ""
  accented       | concat(["e\u{301}le\u{300}ves\u{301}e"]) | ""
  short          | concat(["ox"])                           | "ox (too short)"
  short_accented | concat(["e\u{301}e\u{301}"])             | "e\u{301}e\u{301} (too short)"
  long           | concat(["elephants"])                    | "elephants (too long)"
  huge           | concat(["é".repeat(2000)])               | "éééééééééééééééééééééééééééééé… (too long)"
  short_number   | concat(["1."])                           | "1. (not all letters)"
  long_hyphen    | concat(["merry-go-round"])               | "merry-go-round (not all letters)"
  replacement    | concat(["caf\u{fffd}"])                  | "caf\u{fffd} (not all letters)"
  color          | concat(["\x1b[31m\u{9b}\x00"])           | `\u{1b}[31m\u{9b}\u{0} (not all letters)`
  unseen         | concat(["a\u{202e}b\u{200b}\u{3164}"])   | `a\u{202e}b\u{200b}\u{3164} (not all letters)`
  bad_byte       | concat([[0xa0]])                         | `\xa0 (not UTF-8)`
  cut_off        | concat(["can't-read", [0xe2, 0x80]])     | `can't-read\xe2\x80 (not UTF-8)`
}

table Gap    | text: Str  | lines: Int {
  space      | " "        | 0
  comma      | ",\t"      | 0
  wide_comma | "\u{ff0c}" | 0
  list_comma | "\u{3001}" | 0
  half_comma | "\u{ff64}" | 0
  arabic     | "\u{60c}"  | 0
  wide_space | "\u{3000}" | 0
  mark       | "\u{feff}" | 0
  line       | "\n"       | 1
  blank_line | "\r\n\r\n" | 2
}

test "every entry is counted, and is listed if it can't be played" (drawn: List<(Gap, Sample)>) {
  var file = copy "bird fish frog goat".bytes, line = 1, entries = 4, listed = List<Text>()
  for _ in 0..each(1, 20, 21) {
    for (gap, sample) in drawn {
      file += concat([gap.text, sample.bytes])
      line += gap.lines
      entries += 1
      if sample.listed != "" { listed.push("rings: line {line}: left out {sample.listed}") }
    }
  }

  expect play(file, "") == 0
  expect last_screen().contains("Left out {listed.size} of {entries} entries.") == (listed.size > 0)
  more: List<Text> = if listed.size > 20 { ["rings: left out {listed.size - 20} more"] } else { [] }
  expect Log.lines == listed.first_items(20) + more
}

test "exactly 20 entries are listed with no count of more, and 21 with one" {
  count = each(20, 21)
  expect play("bird fish frog goat" + " ox".repeat(count), "") == 0 and Log.lines.size == count
  expect Log.lines.has("rings: left out 1 more") == (count == 21)
}

test "Ctrl-C lists nothing" {
  expect play(spelling_list, "\x03") == 130 and Log.lines.is_empty()
}

test "if the last save is the first to fail, that's said on standard error" {
  run_as_written()
  Stdin.after(2s, "q")
  (code, _) = tasks.all(main, () => {
    _ = tasks.sleep(1s)
    Fs.free_bytes = 0
  })

  expect code == 0 and Log.lines == ["rings: can't save your progress."]
}

test "a list that the dealer is seldom lucky with isn't refused once it has progress" {
  set_time_limit(120s)

  // Every scramble is solved unless it has DOG, which 500 tries often miss among so many.
  file = "DOG " + rhymes(9000, "AT")
  run_as_written()
  pass_word_file(file)
  var has_played = false
  for _ in 0..20 {
    Stdin.input = copy "q".bytes
    is_played = main() == 0
    expect is_played or not has_played
    has_played = is_played
  }

  expect has_played
}
