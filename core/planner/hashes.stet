// Hashes of monomials and sums. They only guide the search, so a collision can't make a plan wrong.

import ../mixer { scramble }
import ../monomial { Power }
import ./numbers { Scalar }

pub fn of_power(power: Power) -> u64 { u64(power.exponent) *% scramble(u64(power.variable) + 1) }

// A product's hash is the sum of its factors' hashes.
pub fn of_monomial(powers: [Power]) -> u64 {
  var total: u64 = 0
  for power in powers { total = total +% of_power(power) }
  total
}

// A sum is given by its size, and a function that returns an addend's monomial's hash and its
// number. `shape` is the whole sum's `of_shape`, if that's known.
pub inline fn of_sum(size: Size, shape: u64?, addend: fn(Size) -> (u64, Scalar)) -> u64 {
  // Any constants, and the addend after them, are chained as in tests/plain/sums.tests. Some sums
  // collide that way, such as 1 + x + y and x + y, so hashing them otherwise would change plans.
  var head: u64 = 0, head_size = 0
  for at in 0..size {
    (hash, scalar) = addend(at)
    head = scramble(head +% hash) +% (2 * u64(scalar.magnitude) + u64(scalar.is_negative))
    head_size = at + 1
    if hash != 0 { break }
  }

  if head_size == size { return head }

  (last_hash, last) = addend(size - 1)
  tail = (shape else of_shape(size, size, addend)) -% of_shape(head_size, size, addend)
  scramble(head) +% tail +% scramble(last_hash +% u64(last.is_negative))
}

// Adds up a hash for each of the first few addends, of how it differs from the last. Dividing the
// sum by a monomial or by -1 doesn't change that, and nor does dropping earlier addends.
pub inline fn of_shape(count: Size, size: Size, addend: fn(Size) -> (u64, Scalar)) -> u64 {
  (last_hash, last) = addend(size - 1)
  var total: u64 = 0
  for at in 0..count {
    (hash, scalar) = addend(at)
    number = 2 * u64(scalar.magnitude) + u64(scalar.is_negative != last.is_negative)
    total = total +% scramble((hash -% last_hash) +% ((u64(size - at) <<% 33) | number))
  }

  total
}
