import random
import ./helpers { edition_of, pieces_of }

const mib = 1 << 20

fn History.fetch(edit self, edition: Edition, start: Size, end: Size) {
  for piece in pieces_of(start, end) { @record(edition, piece) }
}

type FileSize = Int where 1 <= it <= 5 * mib

// Each pass cuts the file in different places, and the passes' ranges are shuffled together.
test "a file and its retries, in any ranges and order, are never repetition" (
  size: FileSize,
  cuts: [List<u32>; 3],
  seed: u64,
) {
  edition = edition_of("image", size)
  var spans = List<(Size, Size)>(), rng = random.new(seed), history = History(3)
  for pass in cuts {
    ends = (pass.map(cut => Int(cut) % size) + [0, size]).sorted()
    for i in 1..ends.size { spans.push((ends[i - 1], ends[i])) }
  }

  rng.shuffle(edit spans)
  for (start, end) in spans { history.fetch(edition, start, end) }
  expect history.repeated == 0

  // That used all of the allowance, so one more byte from anywhere is repetition.
  at = rng.below(size)
  history.fetch(edition, at, at + 1)
  expect history.repeated == 1
}

test "every fetch after the retries is repetition" {
  retries = each(0, 2)
  edition = edition_of("image", each(1, mib, 2 * mib + 5))
  var history = History(1 + retries)
  for _ in 0..10 { history.fetch(edition, 0, edition.size) }
  expect history.repeated == (9 - retries) * edition.size
}

test "a large file's other parts don't excuse repeating one range" {
  var history = History(3)
  for _ in 0..50 { history.fetch(edition_of("image", 4000 * mib), 0, mib / 2) }
  expect history.repeated == 22 * mib
}

test "other files and new versions are counted apart" {
  var history = History(1)
  for i in 0..10 {
    history.fetch(edition_of("file {i}", 100), 0, 100)
    history.fetch(Edition { name: "index", version: "{i}", size: 100 }, 0, 100)
  }

  expect history.repeated == 0
}

test "counts halve, and in the end are forgotten" {
  var history = History(3)
  for _ in 0..16 { history.fetch(edition_of("image", mib), 0, mib) }
  faded = List.filled_by(9, _ => {
    history.fade()
    history.repeated / mib
  })

  expect faded == [5, 1, 0, 0, 0, 0, 0, 0, 0] and history.counts.is_empty()
}

// Returns what's on record as sent, and the repetition, once the allowance has changed.
fn rejudged(fetches: Int, before: Allowance, after: Allowance) -> (Int, Int) {
  var history = History(before)
  for _ in 0..fetches { history.fetch(edition_of("f", 1000), 0, 1000) }
  history.set_allowance(after)
  (history.counts.value_at(0).sent, history.repeated)
}

test "when the allowance rises, the counts stay and are judged afresh" {
  expect rejudged(8, before: 3, after: 6) == (8000, 2000)
  expect rejudged(8, before: 3, after: 1_010_000) == (8000, 0)
}

test "when it falls, they lose just the bytes between the two allowances" {
  expect rejudged(2, before: 6, after: 3) == (2000, 0)
  expect rejudged(each(3, 5, 6), before: 6, after: 3) == (3000, 0)
  expect rejudged(8, before: 6, after: 3) == (5000, 2000)
}
