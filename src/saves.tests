import ./helpers { disk_with_home, env_with_home, save_folder }

with Env = env_with_home(), Fs, Disk, FileInfo, FileControl = disk_with_home()

const cat_dog = Dictionary.parse("cat dog")

fn path_of(ending: Str) -> Text { "{save_folder}/{name_for(cat_dog)}.{ending}" }

fn open_cat_dog() -> Opened { open(Frozen.of(cat_dog)) }

// Wins by a hint, saves, and lets the lock go.
fn save_a_win() -> ignorable Progress {
  var game = Game.new(Frozen.of(cat_dog), seed: 1) else panic("nothing was dealt")
  game.take_hint()
  opened = open_cat_dog()
  slot = opened.slot else panic("it can't save")
  slot.save(Progress.of(game))
  Progress.of(game)
}

fn Opened.progress(self) -> Progress? { @game.map(game => Progress.of(game)) }

test "there's no game at first, and then the one that was saved" {
  expect open_cat_dog() is Opened { game: none, troubles: [], .. }
  saved = save_a_win()
  opened = open_cat_dog()
  expect opened.progress() == saved and opened.slot is not none and opened.troubles.is_empty()
}

test "a list is known by its playable words alone" {
  expect name_for(Dictionary.parse(each("dog cat", "DOG, cat, cat, ox"))) == name_for(cat_dog)
  others = ["cat dog", "cat dog hen", "cat hen", "cot dag", "cats dog", "cat dóg", "catdog"]
  expect Set.of(others.map(list => name_for(Dictionary.parse(list)))).size == others.size

  built_in = Dictionary.built_in()
  copied = Dictionary.parse(built_in.words.map(word => spell(word)).join(" "))
  expect name_for(copied) != name_for(built_in)
}

test "a list's name never changes, or its players would lose their progress" {
  expect name_for(cat_dog) == "words-4df3f9dac562c87e"
  expect name_for(Dictionary.built_in()) == "built-in"
}

test "each damaged save is set aside under a name of its own" {
  foreign =
    Game.new(Frozen.of(Dictionary.parse("hen pig")), seed: 1) else panic("nothing was dealt")
  damaged: List<List<u8>> = [[], [1, 2, 3, 4, 5], Progress.of(foreign).to_file()]
  for file in damaged {
    Fs.files[path_of("save")] = file
    opened = open_cat_dog()
    expect opened.troubles == [:damaged] and opened.game is none and opened.slot is not none
  }

  for at, file in damaged { expect Fs.files[path_of("damaged-{at + 1}")] == file }
  expect open_cat_dog().troubles.is_empty()
}

test "a damaged save that can't be set aside is never written over" {
  Fs.files[path_of("save")] = [1]
  Fs.denied = [path_of("damaged-1")]
  opened = open_cat_dog()
  expect opened.troubles == [:damaged, :cant_save] and opened.slot is none
  expect Fs.files[path_of("save")] == [1]
}

test "a save that can't be read is never written over" {
  saved = save_a_win()
  Fs.denied = [path_of("save")]
  opened = open_cat_dog()
  expect opened.troubles == [:cant_read] and opened.slot is none
  Fs.denied = []
  expect open_cat_dog().progress() == saved
}

test "a save that can only be read still opens" {
  saved = save_a_win()
  Fs.denied = [path_of("lock")]
  opened = open_cat_dog()
  expect opened.troubles == [:cant_save] and opened.slot is none and opened.progress() == saved
}

test "with no home, or a file in place of the folder, nothing is saved and nothing is made" {
  match each(0..4) {
    0 => _ = Env.vars.swap_remove("HOME")
    1 => Env.vars["HOME"] = ""
    2 => Env.vars["HOME"] = "/home/nobody"
    else => Fs.files[save_folder] = [1]
  }

  before = Fs.files
  opened = open_cat_dog()
  expect opened.troubles == [:cant_save] and opened.slot is none
  expect Fs.files == before and not Fs.is_folder("/home/nobody")
}

test "a second game with the same words gets the progress, but no slot" {
  saved = save_a_win()
  first = open_cat_dog()
  second = open_cat_dog()
  expect second.troubles == [:in_use] and second.slot is none and second.progress() == saved
  expect open(Frozen.of(Dictionary.parse("hen pig"))).slot is not none

  // It doesn't even set a damaged save aside.
  Fs.files[path_of("save")] = [1]
  expect open_cat_dog().troubles == [:damaged, :in_use] and Fs.files[path_of("save")] == [1]
  expect first.slot is not none
}
