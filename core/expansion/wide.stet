// A coefficient while a plan is being multiplied out. Terms that cancel later can be larger than
// any that are left, so a whole number that outgrows its type carries on as a big integer.

import big
import ../claims/algebra { is_whole, whole }
import ../coefficient { Coefficient, checked_opposite, checked_product }

// The sign is kept apart for as long as it can be, since the least Int can't be negated.
pub type Wide<T: Owned> = own(T) | opposite(T) | large(big.Integer)

// Exact arithmetic gives none where the type's own is known to round or overflow.
pub type Arithmetic = exact | ordinary

pub spec fn Wide.value<T: Coefficient>(self) -> Int {
  match self {
    :own(number) => whole(number)
    :opposite(number) => -whole(number)
    :large(integer) => integer.value()
  }
}

pub fn Wide.is_zero<T: Coefficient>(self) -> Bool {
  claim if result and is_whole<T>() { @value() == 0 }

  match self {
    :own(number) | :opposite(number) => coefficient.is_zero(number)
    :large(integer) => integer.is_zero()
  }
}

pub fn Wide.negated<T: Coefficient>(take self) -> Wide<T> {
  claim result.value() == -(old self).value()

  match take self {
    :own(number) => :opposite(number)
    :opposite(number) => :own(number)
    :large(integer) => :large(integer.neg())
  }
}

pub fn Wide.plus<T: Coefficient>(self, other: Wide<T>, arithmetic: Arithmetic) -> Wide<T>? {
  claim if result is some(sum) and is_whole<T>() { sum.value() == @value() + other.value() }

  if @narrowed(arithmetic) is some(a) and other.narrowed(arithmetic) is some(b) {
    if arithmetic == :ordinary { return :own(a.plus(b)) }
    if a.exact_sum(b) is some(sum) { return :own(sum) }
  }

  :large((try @to_big_integer()).add(try other.to_big_integer()))
}

pub fn Wide.times<T: Coefficient>(self, factor: T, arithmetic: Arithmetic) -> Wide<T>? {
  claim if result is some(product) and is_whole<T>() { product.value() == @value() * whole(factor) }

  if self is :own(number) | :opposite(number) {
    found = if arithmetic == :exact {
      checked_product(number, factor)
    } else {
      number.times(factor)
    }

    if found is some(product) {
      return if self is :own(_) { :own(product) } else { :opposite(product) }
    }
  }

  :large((try @to_big_integer()).mul(try factor.to_big_integer()))
}

pub fn Wide.narrowed<T: Coefficient>(self, arithmetic: Arithmetic) -> T? {
  claim if result is some(number) and is_whole<T>() { whole(number) == @value() }

  match self {
    :own(number) => number
    :opposite(number) if arithmetic == :exact => checked_opposite(number)
    :opposite(number) => T.zero().minus(number)
    :large(integer) => T.from_big_integer(integer)
  }
}

fn Wide.to_big_integer<T: Coefficient>(self) -> big.Integer? {
  claim if result is some(integer) and is_whole<T>() { integer.value() == @value() }

  match self {
    :own(number) => number.to_big_integer()
    :opposite(number) => (try number.to_big_integer()).neg()
    :large(integer) => integer
  }
}
