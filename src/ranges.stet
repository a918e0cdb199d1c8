// Ranges of a file, the pieces that they're sent in, and the parts that they're counted in.
must only panic explicitly

pub const piece_size = 64 << 10
pub const small_piece_size = 8 << 10
pub const part_size = 16 * piece_size

pub type PieceSize = Int where it == piece_size or it == small_piece_size

// The bytes from `start` up to `end`, which isn't included.
pub data Range { start: Size, end: Size } where start < end

pub fn Range.size(self) -> Size { @end - @start }

// Returns the range that a caller asked for, unless it's empty or isn't all inside the file.
pub fn within(file_size: Size, offset: u64, length: u64) -> Range? {
  claim (result is not none) == (length > 0 and offset + length <= file_size)
  claim if result is some(range) { range.start == offset and range.end == offset + length }

  start = try Size.of(offset)
  size = try Size.of(length)
  if size == 0 or size > file_size - start { return none }
  Range { start, end: start + size }
}

// Returns the range's first piece, and what's left after it. Pieces end at the same places in the
// file, wherever a range starts, so each lies inside one part.
pub fn Range.split_piece(self, size: PieceSize = piece_size) -> (Range, Range?) {
  claim result.0.start == @start and result.0.size() <= size
  claim result.0.start / part_size == (result.0.end - 1) / part_size
  claim match result.1 {
    some(rest) => rest.start == result.0.end and rest.end == @end
    none => result.0.end == @end
  }

  cut = @start - @start % size + size
  if cut >= @end { return (self, none) }
  (Range { start: @start, end: cut }, Range { start: cut, end: @end })
}

// Returns the part that holds the byte at `offset`. A file's last part may be short.
pub fn part_around(offset: Size, file_size: Size) -> Range {
  require offset < file_size
  claim result.start == offset / part_size * part_size
  claim result.end == min(result.start + part_size, file_size)

  start = offset - offset % part_size
  Range { start, end: min(start + part_size, file_size) }
}

expect within(10, 3, 7) == Range { start: 3, end: 10 }
expect within(10, each(4, 10, u64.max_value()), 7) is none
expect within(10, 3, each(0, 8, u64.max_value())) is none

expect Range { start: 5, end: 65_536 }.split_piece() == (Range { start: 5, end: 65_536 }, none)
expect Range { start: 5, end: 65_537 }.split_piece().1 == Range { start: 65_536, end: 65_537 }
