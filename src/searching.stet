// Finds the largest of many sizes that will do, without trying them all.

// The packer sometimes fits a larger part where it failed with a smaller one, so a search only ends
// once this many in a row have failed.
const look_ahead = 24

// Returns the last number in `0..count` that passes, or none. It halves the range as if all that
// pass came first, and then looks further. So it may miss one that comes after many failures.
pub fn last_passing(count: Size, passes: fn(Size) -> Bool) -> Size? {
  var last = -1, failed: Int = count
  while failed - last > 1 {
    middle = (last + failed) / 2
    if passes(middle) { last = middle } else { failed = middle }
  }

  var next = failed + 1
  while next < count and next <= last + look_ahead {
    if passes(next) { last = next }
    next += 1
  }

  Size.of(last)
}
