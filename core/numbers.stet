// Gives each distinct coefficient an id, so that the planner can compare and hash plain integers
// whatever the user's type is.

import ./coefficient { Coefficient, split_sign }

pub type NumberId = Size

pub const one: NumberId = 0

// A number's sign is kept beside its id, so that 3 and -3 are seen to have a factor in common.
pub data Scalar { is_negative: Bool, magnitude: NumberId }

pub type Numbers<T: Coefficient> { values: List<T>, ids: Map<T.Identity, NumberId> }

pub fn Numbers.new() -> Numbers<T> {
  Numbers { values: [T.one()], ids: Map.of_pairs([(T.one().identity(), one)]) }
}

pub fn Numbers.value(self, id: NumberId) -> T { @values[id] }

pub fn Numbers.scalar(edit self, number: T) -> Scalar {
  (is_negative, value) = split_sign(number)
  magnitude = @ids.get_or_insert(value.identity(), @values.size)
  if magnitude == @values.size { @values.push(value) }
  Scalar { is_negative, magnitude }
}

// Returns none if the divisor isn't known to go into the number exactly.
pub fn quotient(number: Scalar, divisor: Scalar) -> Scalar? {
  is_negative = number.is_negative != divisor.is_negative
  if divisor.magnitude == one { return Scalar { is_negative, magnitude: number.magnitude } }
  if divisor.magnitude == number.magnitude { Scalar { is_negative, magnitude: one } } else { none }
}
