// Changes the marks, so that those in force are the ones that a restart would find.
import semaphore
import tasks
import ./mark_file
import ./marks { Change, Refusal }
import ./sharing { Hub }

// Each save has all of the marks, so one that overlapped another could undo it.
pub shared port Saving = semaphore.Semaphore

// Returns once the change is saved and in force.
pub fn make(change: Change, state: Path?) fails Refusal {
  folder = state else fail :unavailable
  semaphore.with_permit(Saving, () => {
    marks = Hub.marks()
    if marks.refusal_of(change) is some(refusal) { fail refusal }
    mark_file.save(folder, marks.after(change)) catch error {
      Log.line("couldn't save the marks: {error}")
      fail Refusal.unavailable
    }

    Hub.change_marks(change)
  }) catch tasks.CancelReason(_) {
    fail :unavailable
  }
}

// Ends marks when their time comes, until it's canceled. The calendar can jump, so this looks
// often.
pub fn end_marks_on_time() {
  while tasks.sleep(250ms) is :woke { Hub.end_marks(Clock.now()) }
}
