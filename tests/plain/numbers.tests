// Gives each distinct coefficient an id, so that the planner can compare and hash plain integers
// whatever the user's type is.

import /core/coefficient { Coefficient, is_one, split_sign }

pub type NumberId = Size

pub const one: NumberId = 0

// A number's sign is kept beside its id, so that 3 and -3 are seen to have a factor in common.
pub data Scalar { is_negative: Bool, magnitude: NumberId }

pub type Numbers<T: Coefficient> { values: List<T>, ids: Map<T.Identity, NumberId> }

pub fn Numbers.new() -> Numbers<T> {
  Numbers { values: [T.one()], ids: Map.of_pairs([(T.one().identity(), one)]) }
}

pub fn Numbers.value(self, id: NumberId) -> T { @values[id] }

pub fn Numbers.scalar(edit self, number: T) -> Scalar {
  (is_negative, value) = split_sign(number)
  magnitude = @ids.get_or_insert(value.identity(), @values.size)
  if magnitude == @values.size { @values.push(value) }
  Scalar { is_negative, magnitude }
}

pub fn Numbers.common_factor(edit self, a: NumberId, b: NumberId) -> NumberId {
  if a == b { a } else { @scalar(@values[a].common_factor(@values[b])).magnitude }
}

// Returns none if the divisor isn't known to go into the number exactly.
pub fn Numbers.quotient(edit self, number: Scalar, divisor: Scalar) -> Scalar? {
  is_negative = number.is_negative != divisor.is_negative
  if divisor.magnitude == one { return Scalar { is_negative, magnitude: number.magnitude } }
  if divisor.magnitude == number.magnitude { return Scalar { is_negative, magnitude: one } }

  exact = @scalar(try @values[number.magnitude].exact_quotient(@values[divisor.magnitude]))
  Scalar { is_negative: is_negative != exact.is_negative, magnitude: exact.magnitude }
}

// Identifies the ratio a : b. It makes no new ids, since most ratios are only seen once.
pub fn Numbers.ratio(self, a: NumberId, b: NumberId) -> (T.Identity, T.Identity) {
  if a == b { return (@values[one].identity(), @values[one].identity()) }

  factor = @values[a].common_factor(@values[b])
  if not is_one(factor)
      and @values[a].exact_quotient(factor) is some(left)
      and @values[b].exact_quotient(factor) is some(right) {
    return (left.identity(), right.identity())
  }

  (@values[a].identity(), @values[b].identity())
}
