// Changes the marks, so that those in force are the ones that a restart would find.
import semaphore
import tasks
import ./mark_file
import ./marks { Change, Refusal }
import ./sharing { Hub }

// Each save has all of the marks, so one that overlapped another could undo it.
pub shared port Saving = semaphore.Semaphore

// Returns once the change is saved and in force.
pub fn make(change: Change, state: Path?) fails Refusal {
  // What's saved is the marks in force with this change, which takes effect only after that.
  claim before Hub.change_marks(made) {
    made == change
      and last Hub.marks() returned marks
      and last mark_file.save(_, saved) returned _
      and identical(saved, marks.after(change))
  }

  claim Hub.change_marks.calls.size == if succeeds { 1 } else { 0 }

  folder = state else fail :unavailable
  semaphore.with_permit(Saving, () => {
    marks = Hub.marks()
    if marks.refusal_of(change) is some(refusal) { fail refusal }
    mark_file.save(folder, marks.after(change)) catch error {
      Log.line("couldn't save the marks: {error}")

      // A save can fail after it has replaced the file, so put the old marks back.
      _ = Hub.set_needs_save(true)
      as_cleanup(() => save_if_needed(folder))
      fail Refusal.unavailable
    }

    Hub.change_marks(change)
  }) catch tasks.CancelReason(_) {
    fail :unavailable
  }
}

// Ends marks when their time comes, until it's canceled. That never waits for the disk.
pub fn keep_up(state: Path) {
  _ = tasks.all(
    () => {
      // The calendar can jump, so it has to be looked at often.
      while tasks.sleep(250ms) is :woke { Hub.end_marks(Clock.now()) }
    },
    () => {
      while tasks.sleep(1s) is :woke {
        semaphore.with_permit(Saving, () => save_if_needed(state)) catch _ { return }
      }
    },
  )
}

// Nobody is waiting for this save, so if it fails it's just tried again later.
fn save_if_needed(state: Path) {
  if not Hub.set_needs_save(false) { return }
  mark_file.save(state, Hub.marks()) catch _ { _ = Hub.set_needs_save(true) }
}
