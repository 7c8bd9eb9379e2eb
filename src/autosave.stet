// Saves progress in a task beside the view, so that no key waits for the disk.
import tasks
import ./progress { Progress }
import ./saves { Slot, Trouble }

// A key that's held down is saved this often, and not at every repeat.
const pause = 100ms

// What the view and that task tell each other.
pub shared port Outbox = Mail { post, collect, note_trouble, last_trouble }

pub type Mail {
  latest: Progress,
  is_due: Bool = false,
  // Why the last save failed, if it did.
  trouble: Trouble? = none,
  posted: tasks.Notify,
  // This wakes the view when the trouble changes.
  noted: tasks.Notify,
}

// This begins from a save that has been tried, and how it went.
pub fn Mail.new(
  take latest: Progress,
  trouble: Trouble?,
  posted: tasks.Notify,
  noted: tasks.Notify,
) -> Mail {
  Mail { latest, trouble, posted, noted }
}

fn Mail.post(edit self, take progress: Progress) {
  if progress == @latest { return }
  @latest = progress
  @is_due = true
  @posted.wake_all()
}

fn Mail.collect(edit self) -> Progress? {
  if replace(edit @is_due, false) { @latest } else { none }
}

fn Mail.note_trouble(edit self, trouble: Trouble?) {
  if replace(edit @trouble, trouble) != trouble { @noted.wake_all() }
}

fn Mail.last_trouble(self) -> Trouble? { @trouble }

// Returns why it failed, if it did. A save that a signal or q catches halfway is allowed to finish.
pub fn save(edit slot: Slot, progress: Progress) -> Trouble? {
  as_cleanup(() => slot.save(progress)) catch trouble { return trouble }
  none
}

// Saves whatever is posted, until it's canceled.
pub fn keep_saving(edit slot: Slot, posted: tasks.Notify) {
  while posted.wait_for_item(() => Outbox.collect()) is :ok(progress) {
    trouble = save(edit slot, progress)
    Outbox.note_trouble(trouble)
    if tasks.sleep(pause) is not :woke { return }
  }
}
