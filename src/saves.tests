import ./helpers { disk_with_home, env_with_home, new_game, save_folder, words_of }
import ./progress { SavedLevel }

with Env = env_with_home(), Fs, Disk, FileInfo, FileControl = disk_with_home()

const cat_dog = Dictionary.parse("cat dog")

fn path_of(ending: Str) -> Text { "{save_folder}/{name_for(cat_dog)}.{ending}" }

fn open_cat_dog() -> Opened { open(Frozen.of(cat_dog)) }

fn open_slot() -> Slot {
  Opened { access: :granted(slot), .. } = open_cat_dog() else panic("it can't save")
  slot
}

// Wins by a hint, saves, and lets the lock go.
fn save_a_win() -> ignorable Progress {
  var game = new_game(cat_dog)
  game.take_hint()
  var slot = open_slot()
  slot.save(Progress.of(game))
  Progress.of(game)
}

// This is none if it has a slot.
fn Opened.trouble(self) -> Trouble? {
  if @access is :refused(trouble) { trouble } else { none }
}

fn Opened.progress(self) -> Progress? { @game.map(game => Progress.of(game)) }

test "there's no game at first, and then the one that was saved" {
  expect open_cat_dog() is Opened { access: :granted(_), game: none, was_damaged: false }
  saved = save_a_win()
  opened = open_cat_dog()
  expect opened.progress() == saved and opened.trouble() is none and not opened.was_damaged
}

test "a list is known by its playable words alone" {
  expect name_for(Dictionary.parse(each("dog cat", "DOG, cat, cat, ox"))) == name_for(cat_dog)
  others = ["cat dog", "cat dog hen", "cat hen", "cot dag", "cats dog", "cat dóg", "catdog"]
  expect Set.of(others.map(list => name_for(Dictionary.parse(list)))).size == others.size

  built_in = Dictionary.built_in()
  copied = Dictionary.parse(built_in.words.map(word => spell(word)).join(" "))
  expect name_for(copied) != name_for(built_in)
}

test "a list's name never changes, or its players would lose their progress" {
  expect name_for(cat_dog) == "words-4df3f9dac562c87e"
  expect name_for(Dictionary.built_in()) == "built-in"
}

test "each damaged save is set aside under a name of its own" {
  foreign = new_game(Dictionary.parse("hen pig"))
  damaged: List<List<u8>> = [[], [1, 2, 3, 4, 5], Progress.of(foreign).to_file()]
  for file in damaged {
    Fs.files[path_of("save")] = file
    opened = open_cat_dog()
    expect opened.was_damaged and opened.game is none and opened.trouble() is none
  }

  for at, file in damaged { expect Fs.files[path_of("damaged-{at + 1}")] == file }
  expect open_cat_dog() is Opened { access: :granted(_), was_damaged: false, .. }
}

test "a damaged save that can't be set aside is never written over" {
  Fs.files[path_of("save")] = [1]
  Fs.denied = [path_of("damaged-1")]
  opened = open_cat_dog()
  expect opened.was_damaged and opened.trouble() == :cant_save
  expect Fs.files[path_of("save")] == [1]
}

test "a save that can't be read is never written over" {
  saved = save_a_win()
  Fs.denied = [path_of("save")]
  opened = open_cat_dog()
  expect opened.trouble() == :cant_read and not opened.was_damaged
  Fs.denied = []
  expect open_cat_dog().progress() == saved
}

test "a save that can only be read still opens" {
  saved = save_a_win()
  Fs.denied = [path_of("lock")]
  opened = open_cat_dog()
  expect opened.trouble() == :cant_save and not opened.was_damaged and opened.progress() == saved
}

test "with no home, or a file in place of the folder, nothing is saved and nothing is made" {
  match each(0..4) {
    0 => _ = Env.vars.swap_remove("HOME")
    1 => Env.vars["HOME"] = ""
    2 => Env.vars["HOME"] = "/home/nobody"
    else => Fs.files[save_folder] = [1]
  }

  before = Fs.files
  opened = open_cat_dog()
  expect opened.trouble() == :cant_save and not opened.was_damaged
  expect Fs.files == before and not Fs.is_folder("/home/nobody")
}

test "a second game with the same words gets the progress, but no slot" {
  saved = save_a_win()
  first = open_cat_dog()
  second = open_cat_dog()
  expect second.trouble() == :in_use and not second.was_damaged and second.progress() == saved
  expect open(Frozen.of(Dictionary.parse("hen pig"))).trouble() is none

  // It doesn't even set a damaged save aside.
  Fs.files[path_of("save")] = [1]
  third = open_cat_dog()
  expect third.was_damaged and third.trouble() == :in_use and Fs.files[path_of("save")] == [1]
  expect first.trouble() is none
}

fn progress_with(hints: Int) -> Progress {
  level = SavedLevel {
    words: words_of("CAT DOG"),
    dealt: [1, 0, 0],
    turns: [],
    selected: 0,
    hints,
    shows_hint: false,
    best: 0,
  }

  Progress { level: 0, levels: [level] }
}

// Starts a game as a player would who takes the lock for a leftover.
fn slot_by_force() -> Slot {
  io.remove("{folder_path()}/{name_for(cat_dog)}.lock")
  open_slot()
}

fn Slot.saves(edit self, hints: Int) -> Bool {
  @save(progress_with(hints)) catch _ { return false }
  true
}

type Step = start | save(u8) | remove_save

// What has happened to the save since a game last read or wrote it.
type Standing = current | behind | stopped

test "a game saves until it finds that another has, and never after that" (steps: List<Step>) {
  run_as_written()
  var slots: List<Slot> = [slot_by_force(), slot_by_force()]
  var standings: List<Standing> = [:current, :current], saved: Progress? = none
  for number, step in steps {
    match step {
      :start => {
        slots.push(slot_by_force())
        standings.push(:current)
      }
      :save(choice) => {
        game = choice % slots.size
        if standings[game] is :behind and saved is not none { standings[game] = :stopped }
        expect slots[game].saves(hints: number) == (standings[game] is not :stopped)
        if standings[game] is not :stopped {
          saved = progress_with(hints: number)
          for edit standing in standings {
            if standing is :current { standing = :behind }
          }

          standings[game] = :current
        }
      }
      :remove_save => {
        _ = Fs.files.swap_remove(path_of("save"))
        saved = none
      }
    }

    expect peek(Frozen.of(cat_dog)).map(game => Progress.of(game)) == saved
  }
}

test "another game's save is left alone, even if it only takes back this one's last change" {
  run_as_written()
  var slot = open_slot()
  expect slot.saves(hints: 1) and slot.saves(hints: 2)
  var other = slot_by_force()
  expect other.saves(hints: 1)
  expect slot.save(progress_with(hints: 2)) fails :overtaken
}

test "a save that failed at any step isn't taken for another game's" {
  run_as_written()
  var slot = open_slot()
  expect slot.saves(hints: 1)
  for hints in [2, 3] {
    Fs.failing_changes = [each(0..8)]
    _ = slot.saves(hints)
  }

  Fs.failing_changes = []
  expect slot.saves(hints: 4) and open_cat_dog().progress() == progress_with(hints: 4)
}

test "a game goes on saving if its save is damaged, or another game only opened it" {
  run_as_written()
  var slot = open_slot()
  expect slot.saves(hints: 1)
  if each(true, false) {
    Fs.files[path_of("save")] = [1]
  } else {
    var other = slot_by_force()
    expect other.saves(hints: 1)
  }

  expect slot.saves(hints: 2) and open_cat_dog().progress() == progress_with(hints: 2)
}

test "a save fails while another is stuck halfway or the folder is moved, and works afterward" {
  run_as_written()
  var slot = open_slot()
  stuck = io.lock("{folder_path()}/")
  expect slot.save(progress_with(hints: 1)) fails :cant_save
  _ = take stuck

  io.rename(folder_path(), "/home/ann/moved")
  expect slot.save(progress_with(hints: 1)) fails :cant_save
  io.rename("/home/ann/moved", folder_path())
  expect slot.saves(hints: 1)
}
