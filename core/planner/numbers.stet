// Gives each distinct coefficient an id, so that the planner can compare and hash plain integers
// whatever the user's type is.

import ../coefficient { Coefficient, is_one, split_sign }

pub type NumberId = u32

pub const one: NumberId = 0

// A number's sign is kept beside its id, so that 3 and -3 are seen to have a factor in common.
pub data Scalar { magnitude: NumberId, is_negative: Bool }

pub type RatioId = Size

// A ratio that was worked out lately. A pair of ids can only be remembered in one place.
data RecentRatio { a: NumberId = one, b: NumberId = one, ratio: RatioId = 0 }

const recent_count = 1024

pub type Numbers<T: Coefficient> {
  values: List<T>,
  ids: Map<T.Identity, NumberId>,
  ratios: Map<(T.Identity, T.Identity), RatioId> = Map(),
  recent: List<RecentRatio> = [],
}

pub fn Numbers.new() -> Numbers<T> {
  Numbers { values: [T.one()], ids: Map.of_pairs([(T.one().identity(), one)]) }
}

pub fn Numbers.value(self, id: NumberId) -> T { @values[id] }

pub fn Numbers.scalar(edit self, number: T) -> Scalar {
  (is_negative, value) = split_sign(number)
  magnitude = @ids.get_or_insert(value.identity(), u32(@values.size))
  if magnitude == @values.size { @values.push(value) }
  Scalar { is_negative, magnitude }
}

pub fn Numbers.common_factor(edit self, a: NumberId, b: NumberId) -> NumberId {
  if a == b { a } else { @scalar(@value(a).common_factor(@value(b))).magnitude }
}

// A number that can't even be divided by itself or by 1, as most floats can't, has no factors.
pub fn Numbers.has_factors(self, id: NumberId) -> Bool {
  value = @value(id)
  value.exact_quotient(value) is not none or value.exact_quotient(@value(one)) is not none
}

// Returns none if the divisor isn't known to go into the number exactly.
pub fn Numbers.quotient(edit self, number: Scalar, divisor: Scalar) -> Scalar? {
  is_negative = number.is_negative != divisor.is_negative
  if divisor.magnitude == one { return Scalar { is_negative, magnitude: number.magnitude } }
  if divisor.magnitude == number.magnitude { return Scalar { is_negative, magnitude: one } }

  exact = @scalar(try @value(number.magnitude).exact_quotient(@value(divisor.magnitude)))
  Scalar { is_negative: is_negative != exact.is_negative, magnitude: exact.magnitude }
}

// Call this before each batch of ratios. Their ids can only be compared within a batch, since most
// ratios are only seen once, and would pile up.
pub fn Numbers.start_ratios(edit self) {
  if 0 < @ratios.size <= recent_count { return }

  @ratios.clear()
  @ratios[(T.one().identity(), T.one().identity())] = 0
  @recent = List.filled(recent_count, RecentRatio {})
}

// Identifies the ratio a : b.
pub inline fn Numbers.ratio(edit self, a: NumberId, b: NumberId) -> RatioId {
  place = (33 * Int(a) + b) % recent_count
  if @recent[place].a != a or @recent[place].b != b {
    ratio = @work_out_ratio(a, b)
    @recent[place] = RecentRatio { a, b, ratio }
  }

  @recent[place].ratio
}

fn Numbers.work_out_ratio(edit self, a: NumberId, b: NumberId) -> RatioId {
  if a == b {
    0
  } else {
    @ratios.get_or_insert(lowest_terms(@value(a), @value(b)), @ratios.size)
  }
}

fn lowest_terms<T: Coefficient>(a: T, b: T) -> (T.Identity, T.Identity) {
  factor = a.common_factor(b)
  if not is_one(factor)
      and a.exact_quotient(factor) is some(left)
      and b.exact_quotient(factor) is some(right) {
    return (left.identity(), right.identity())
  }

  (a.identity(), b.identity())
}
