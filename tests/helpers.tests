// Small helpers that several files of tests share. The scripts have theirs in test/helpers.stet.

import stargrid { BadSave, Capacity, Found, GridFile, Range, Star }

// One step down, no step or one step up.
pub type Unit = Int where -1 <= it <= 1

pub fn star(id: Int, color: F64, brightness: F64) -> Star { Star { id, color, brightness } }

pub fn range(low: F64, high: F64) -> Range { Range { low, high } }

pub fn between(a: F64, b: F64) -> Range { range(min(a, b), max(a, b)) }

// Returns the float that's nearest to digits / 10^places. It's parsed, so that it doesn't depend on
// the package's own arithmetic.
pub fn decimal(digits: Int, places: Int) -> F64 {
  "{digits}e-{places}".to_float() else panic("it's a number")
}

// Stars 0 to count - 1, all at (1, 5).
pub fn crowd(count: Size) -> List<Star> { List.filled_by(count, id => star(id, 1.0, 5.0)) }

pub fn file_of(capacity: Capacity, stars: [Star]) -> GridFile {
  var file = GridFile.new(capacity)
  for one in stars { expect file.insert(one) }
  file
}

pub fn reopened(file: GridFile) -> GridFile { GridFile.open(file.save()) }

pub fn open_refusal(bytes: [u8]) -> BadSave? {
  _ = GridFile.open(bytes) catch reason { return reason }
  none
}

pub fn ids(found: Found) -> List<Int> { found.stars.map(one => one.id).sorted() }

// Comparing these tells minus zero from zero, which comparing stars doesn't.
pub fn bits(one: Star) -> (Int, u64, u64) { (one.id, one.color.bits(), one.brightness.bits()) }

pub fn sorted_bits(stars: [Star]) -> List<(Int, u64, u64)> { stars.map(bits).sorted() }
