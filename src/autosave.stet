// Saves progress in a task beside the view, so that no key waits for the disk.
import tasks
import ./progress { Progress }
import ./saves { Slot, Trouble }

// A key that's held down is saved this often, and not at every repeat.
const pause = 100ms

// What the view and that task tell each other.
pub shared port Outbox = Mail { post, collect, note_trouble, last_trouble }

pub type Mail {
  latest: Progress,
  is_due: Bool = false,
  // Why the last save failed, if it did.
  trouble: Trouble? = none,
  posted: tasks.Notify,
  // This wakes the view when the trouble changes.
  noted: tasks.Notify,
}

pub fn Mail.new(take latest: Progress, posted: tasks.Notify, noted: tasks.Notify) -> Mail {
  Mail { latest, posted, noted }
}

fn Mail.post(edit self, take progress: Progress) {
  if progress == @latest { return }
  @latest = progress
  @is_due = true
  @posted.wake_all()
}

fn Mail.collect(edit self) -> Progress? {
  if replace(edit @is_due, false) { @latest } else { none }
}

fn Mail.note_trouble(edit self, trouble: Trouble?) {
  if replace(edit @trouble, trouble) != trouble { @noted.wake_all() }
}

fn Mail.last_trouble(self) -> Trouble? { @trouble }

// Returns whether it worked. A save that a signal or q catches halfway is allowed to finish.
pub fn save(edit slot: Slot, progress: Progress) -> ignorable Bool {
  as_cleanup(() => slot.save(progress)) catch trouble {
    Outbox.note_trouble(trouble)
    return false
  }

  Outbox.note_trouble(none)
  true
}

// Saves whatever is posted, until it's canceled.
pub fn keep_saving(edit slot: Slot, posted: tasks.Notify) {
  while posted.wait_for_item(() => Outbox.collect()) is :ok(progress) {
    save(edit slot, progress)
    if tasks.sleep(pause) is not :woke { return }
  }
}
