// The folder where progress is kept. Each word list has a save there, and a lock beside it.
import file_details
import io
import settings
import xxh
import ./dictionary { Dictionary, spell }
import ./game { Game }
import ./progress { Progress }

// Why progress isn't being saved. None of these stops play.
pub table Trouble | message: Str {
  cant_read       | "This game can't read your progress, so it can't save either."
  cant_save       | "This game can't save your progress."
  in_use          | "Another game is running with these words, so this one won't save."
  overtaken       | "Another game has saved newer progress, so this one won't save."
}

pub const damage_warning = "Your save was damaged, so you're starting afresh."

// Another game may be suspended halfway through a save, and then it won't finish.
const max_wait = 1s

// The right to write one list's save. The player can delete the lock, so the right lasts until this
// is dropped or another game has saved.
pub type Slot {
  name: Text,
  _lock: io.File,
  // What the save last held, and what this game last tried to write. A failure may leave either.
  last_known: Progress? = none,
  last_tried: Progress? = none,
  is_overtaken: Bool = false,
}

// Whether this run may save.
pub type Access = granted(Slot) | refused(Trouble)

// There's only a game if a sound one was saved.
pub data Opened { access: Access, game: Game? = none, was_damaged: Bool = false }

pub fn open(words: Frozen<Dictionary>) -> Opened {
  name = name_for(words.value)
  folder = made_folder() catch _ { return Opened { access: :refused(:cant_save) } }

  // The lock comes first, or another game could save and quit between the two.
  var access = take_lock(folder, name)
  game = load(folder, name, words) catch e {
    return match e {
      io.Error(_) => Opened { access: :refused(:cant_read) }
      Damaged(_) => Opened { access: clear_damage(folder, access), was_damaged: true }
    }
  }

  if edit access is :granted(slot) { slot.last_known = game.map(saved => Progress.of(saved)) }
  Opened { access, game }
}

fn take_lock(folder: io.Folder, name: Str) -> Access {
  file = locked(folder, name) catch e {
    return :refused(if e.reason is :busy { :in_use } else { :cant_save })
  }

  :granted(Slot { name, _lock: file })
}

// Only a run that may save sets a damaged save aside. If it can't, it loses that right, so that the
// file is never written over.
fn clear_damage(folder: io.Folder, take access: Access) -> Access {
  if access is :granted(slot) {
    set_aside(folder, slot.name) catch _ { return :refused(:cant_save) }
  }

  access
}

// The saved game, if there's a sound one. This changes nothing, and takes no lock.
pub fn peek(words: Frozen<Dictionary>) -> Game? {
  load(io.Folder.open_to_read(folder_path()), name_for(words.value), words) catch _ { none }
}

// Fails with a Trouble.
pub fn Slot.save(edit self, progress: Progress) {
  if @is_overtaken { fail Trouble.overtaken }
  @write(progress) catch e {
    @is_overtaken = e is Overtaken(_)
    fail if @is_overtaken { Trouble.overtaken } else { Trouble.cant_save }
  }
}

// The save holds progress that this game neither read nor wrote.
type Overtaken {}

fn Slot.write(edit self, progress: Progress) {
  // The folder is opened afresh, since the next run won't look in one that has been moved. Its lock
  // keeps other games from saving between the read and the write, and isn't a file to delete.
  folder = io.Folder.open_to_edit(folder_path())
  _turn = folder.lock(wait: max_wait)

  found = read_progress(folder, @name) catch Damaged(_) { none }
  if found is not none and found != @last_known and found != @last_tried { fail Overtaken {} }

  (@last_known, @last_tried) = (found, progress)
  folder.save("{@name}.save", progress.to_file())
  @last_known = progress
}

// A sum doesn't depend on the order of the words, and is much quicker than sorting a million.
fn name_for(words: Dictionary) -> Text {
  if words.is_built_in { return "built-in" }
  var sum: u64 = 0
  for word in words.words { sum = sum +% xxh.xxh64(spell(word)) }
  "words-{sum.hex(16)}"
}

fn folder_path() -> Path {
  settings.path("HOME/.spinning-letter-rings") else fail settings.invalid("HOME", "it isn't set")
}

// This fails if the home directory is missing, rather than make one.
fn made_folder() -> io.Folder {
  path = folder_path()
  file_details.make_folder(path, 0o700) catch io.Error { reason: :exists, .. } {}
  io.Folder.open_to_edit(path)
}

fn locked(folder: io.Folder, name: Str) -> io.File {
  file = folder.open_to_write("{name}.lock", durable: false)
  file.lock(wait: 0s)
  file
}

type Damaged {}

// Returns none if nothing has been saved.
fn read_progress(folder: io.Folder, name: Str) -> Progress? {
  file = folder.read("{name}.save") catch io.Error { reason: :missing, .. } { return none }
  saved = Progress.from_file(file) else fail Damaged {}
  saved
}

fn load(folder: io.Folder, name: Str, words: Frozen<Dictionary>) -> Game? {
  saved = try read_progress(folder, name)
  game = saved.resume(words, Random.below(Int.max_value())) else fail Damaged {}
  game
}

fn set_aside(folder: io.Folder, name: Str) {
  var number = 1
  while folder.exists("{name}.damaged-{number}") { number += 1 }
  folder.rename_new("{name}.save", "{name}.damaged-{number}")
}
