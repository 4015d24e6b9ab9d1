// Tells whether something grows in a straight line.

// True if the size grows by the same amount from `step` to twice that as it does from there to
// three times that.
pub fn is_linear(step: Size, size_at: fn(Size) -> Int) -> Bool {
  [first, second, third] = [1, 2, 3].map(times => size_at(times * step)) else never
  first < second and third - second == second - first
}
