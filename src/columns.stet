// A *column* has a number for each record of a batch, and a *row* is the eight of them that make a
// vector. A loop takes all of its last row, so the spare lanes there have to be in range too.

pub const lanes = 8

// A batch this small stays in the nearest cache from its first stage to its last.
pub const max_batch = 512

pub type Count = Int where 0 <= it <= max_batch
pub type Column = [Size; max_batch]
pub type WordColumn = [u64; max_batch]
pub type Row = [Size; lanes]

pub inline fn rows_for(count: Count) -> Size { (count + lanes - 1) / lanes }

pub inline fn row_at(column: Column, first: Size) -> Row {
  require first + lanes <= max_batch

  var row: Row = [0; lanes]
  for k in 0..lanes { row[k] = column[first + k] }
  row
}

// Loads from eight positions by one instruction, or panics if any is beyond `last`.
pub inline fn gather<T: Plain>(
  positions: Row,
  last: Size,
  edit into: [T; lanes],
  load: fn(Size) -> T,
) {
  var outside: u8 = 0
  for k in 0..lanes {
    outside |= if positions[k] > last { u8(1) << k } else { 0 }
  }

  if outside != 0 { panic("a position is out of range") }

  // After that test, `min` changes nothing. But without it the compiler tests each lane again.
  for k in 0..lanes { into[k] = load(min(positions[k], last)) }
}
