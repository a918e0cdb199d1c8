// The file that keeps the marks: a SHA-256 of the rest, and then all of them. The folder is opened
// each time, so that nothing is saved in one that has been moved away.
import bytes { Bytes }
import io
import sha256
import ./marks { Mark, Marks }

const file_name = "marks"
const checksum_size = 32

data Saved { marks: List<Mark> }
Saved is Bytes { is_saved = true }

pub type Damaged { folder: Text }

pub Damaged is Shown {
  fn text(self) -> LogLine { "the marks that are saved in {@folder} are damaged" }
}

// A folder without the file has no marks.
pub fn load(state: Path) -> Marks {
  folder = io.Folder.open_to_read(state)
  contents = folder.read(file_name) catch io.Error { reason: :missing, .. } { return Marks() }
  decode(contents) else fail Damaged { folder: folder.name }
}

// If this returns, the marks outlast a crash. If not, the file has either these or the old ones.
pub fn save(state: Path, marks: Marks) {
  claim if succeeds { io.Folder.save(_, file_name, _, _, true) returned _ }

  io.Folder.open_to_edit(state).save(file_name, encode(marks))
}

fn encode(marks: Marks) -> List<u8> {
  body = bytes.encode(Saved { marks: marks.in_order() })
  concat([sha256.sha256(body), body])
}

fn decode(contents: [u8]) -> Marks? {
  body = try contents.slice(checksum_size, contents.size)
  if not contents.starts_with(sha256.sha256(body)) { return none }

  var marks = Marks()
  for mark in (try bytes.try_decode<Saved>(body)).marks { marks = marks.after(:mark(mark)) }
  marks
}
