// Saves progress in a task beside the view, so that no key waits for the disk.
import tasks
import ./progress { Progress }
import ./saves { Slot }

// A key that's held down is saved this often, and not at every repeat.
const pause = 100ms

// What the view and that task tell each other.
pub shared port Outbox = Mail { post, collect, note_failure, has_warning, take_warning }

type Health = working | failed | warned

pub type Mail {
  latest: Progress,
  is_due: Bool = false,
  health: Health = :working,
  posted: tasks.Notify,
  // This wakes the view when there's a warning for it.
  failed: tasks.Notify,
}

pub fn Mail.new(take latest: Progress, posted: tasks.Notify, failed: tasks.Notify) -> Mail {
  Mail { latest, posted, failed }
}

fn Mail.post(edit self, take progress: Progress) {
  if progress == @latest { return }
  @latest = progress
  @is_due = true
  @posted.wake_all()
}

fn Mail.collect(edit self) -> Progress? {
  if replace(edit @is_due, false) { @latest } else { none }
}

fn Mail.note_failure(edit self) {
  if @health is :working { @health = :failed }
  @failed.wake_all()
}

fn Mail.has_warning(self) -> Bool { @health is :failed }

// Returns true just once, after the first failure.
fn Mail.take_warning(edit self) -> Bool {
  is_new = @has_warning()
  if is_new { @health = :warned }
  is_new
}

// Returns whether it worked. A save that a signal or q catches halfway is allowed to finish.
pub fn save(slot: Slot, progress: Progress) -> ignorable Bool {
  as_cleanup(() => slot.save(progress)) catch _ {
    Outbox.note_failure()
    return false
  }

  true
}

// Saves whatever is posted, until it's canceled.
pub fn keep_saving(slot: Slot, posted: tasks.Notify) {
  while posted.wait_for_item(() => Outbox.collect()) is :ok(progress) {
    save(slot, progress)
    if tasks.sleep(pause) is not :woke { return }
  }
}
