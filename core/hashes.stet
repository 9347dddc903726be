// Hashes of sums. Like a monomial's hash, these only guide the search. A sum is given by its size,
// and a function that returns an addend's monomial's hash and its number.

import ./monomial { scramble }
import ./numbers { Scalar }

// Any leading 1 is left out, so the search takes 1 + x + y to be free if x + y is. `shape` is the
// whole sum's `of_shape`, if that's known.
pub inline fn of_sum(size: Size, shape: u64?, addend: fn(Size) -> (u64, Scalar)) -> u64 {
  var ones = 0
  while ones < size and addend(ones) == (0, Scalar { magnitude: numbers.one, is_negative: false }) {
    ones += 1
  }

  if ones == size { return 0 }

  (last_hash, last) = addend(size - 1)
  whole = shape else of_shape(size, size, addend)
  (whole -% of_shape(ones, size, addend)) +% scramble(last_hash +% u64(last.is_negative))
}

// Adds up a hash for each of the first few addends, of how it differs from the last. Dividing the
// sum by a monomial or by -1 doesn't change that, and nor does dropping earlier addends.
pub inline fn of_shape(count: Size, size: Size, addend: fn(Size) -> (u64, Scalar)) -> u64 {
  (last_hash, last) = addend(size - 1)
  var total: u64 = 0
  for at in 0..count {
    (hash, scalar) = addend(at)
    number = 2 * u64(scalar.magnitude) + u64(scalar.is_negative != last.is_negative)
    total = total +% scramble((hash -% last_hash) +% ((u64(size - at) <<% 33) | number))
  }

  total
}
