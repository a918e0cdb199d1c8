import system { FakeDisk }
import ./helpers { mark_of, marks_of }

with Fs, Disk, FileInfo, FileControl = FakeDisk.new()

test "marks are loaded as they were saved" (until: Moment?, operator: Text, reason: List<u8>) {
  odd = Mark { ..mark_of("::/0", 10_000), until, operator, reason: system.decode_file_name(reason) }
  marks = marks_of([("10.0.0.1/32", 1), ("2001:db8::/64", 30)]).after(:mark(odd))
  io.make_folders("state")
  save("state", marks)
  expect load("state").in_order() == marks.in_order()
}

test "an empty folder has no marks, and a missing one is a failure" {
  expect load("state") fails io.Error { reason: :missing, .. }
  expect save("state", Marks()) fails io.Error { reason: :missing, .. }
  io.make_folders("state")
  expect load("state").in_order().is_empty()
}

test "a file that's cut short, or has any byte changed or added, is damaged" {
  whole = encode(marks_of([("10.0.0.0/8", 2), ("2001:db8::/64", 30)]))
  for at in 0..whole.size {
    for damaged in [
      copy whole[..at],
      concat([whole[..at], [whole[at] ^ 1], whole[at + 1..]]),
      whole + [0],
    ] {
      Fs.files["state/marks"] = damaged
      expect load("state") fails Damaged { .. }
    }
  }
}
