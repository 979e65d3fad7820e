// Finds the largest of many sizes that will do, without trying them all.

// The packer sometimes fits a larger part where it failed with a smaller one, so a search only ends
// once this many in a row have failed. A very large part is slow to pack, and gains little by it.
fn look_ahead(last: Int) -> Int {
  if last < 2000 { 24 } else { 2 }
}

// Returns the last number in `0..count` that passes, or none. It halves the range as if all that
// pass came first, and then looks further. So it may miss one that comes after many failures.
pub fn last_passing(count: Size, passes: fn(Size) -> Bool) -> Size? {
  if count == 0 { return none }
  if passes(count - 1) { return count - 1 }

  var last = -1, failed = count - 1
  while failed - last > 1 {
    middle = (last + failed) / 2
    if passes(middle) { last = middle } else { failed = middle }
  }

  var next = failed + 1
  while next < count - 1 and next <= last + look_ahead(last) {
    if passes(next) { last = next }
    next += 1
  }

  Size.of(last)
}
