// What a plan's steps work out, in the words that the claims use. None of this is built.

import ../coefficient { Ring }
import ../steps { Step }

// A value as the claims see it. Whole numbers are exact, floats round as they do in code, and
// nothing is known about a user's own type.
pub spec type Number = whole(Int) | double(F64) | single(F32) | unknown

pub spec fn Number.plus(self, other: Number) -> Number {
  opaque

  match (self, other) {
    (:whole(a), :whole(b)) => :whole(a + b)
    (:double(a), :double(b)) => :double(a + b)
    (:single(a), :single(b)) => :single(a + b)
    else => :unknown
  }
}

pub spec fn Number.minus(self, other: Number) -> Number {
  opaque

  match (self, other) {
    (:whole(a), :whole(b)) => :whole(a - b)
    (:double(a), :double(b)) => :double(a - b)
    (:single(a), :single(b)) => :single(a - b)
    else => :unknown
  }
}

pub spec fn Number.times(self, other: Number) -> Number {
  opaque

  match (self, other) {
    (:whole(a), :whole(b)) => :whole(a * b)
    (:double(a), :double(b)) => :double(a * b)
    (:single(a), :single(b)) => :single(a * b)
    else => :unknown
  }
}

// This subtracts from 0, so a float's 0 stays positive.
pub spec fn Number.negated(self) -> Number {
  opaque

  match self {
    :whole(a) => :whole(-a)
    :double(a) => :double(0.0 - a)
    :single(a) => :single(0.0 - a)
    :unknown => :unknown
  }
}

pub spec fn Number.as_whole(self) -> Int {
  if self is :whole(value) { value } else { 0 }
}

pub spec fn Number.as_double(self) -> F64 {
  if self is :double(value) { value } else { 0.0 }
}

pub spec data Inputs { constants: List<Number>, point: List<Number> }

pub spec fn inputs_of<T: Ring>(constants: [T], point: [T]) -> Inputs {
  Inputs {
    constants: constants.map(each => each.number()),
    point: point.map(each => each.number()),
  }
}

pub spec fn Inputs.are_doubles(self) -> Bool {
  (every each in @constants { each is :double(_) }) and every each in @point { each is :double(_) }
}

// What taking the steps in order leaves in a slot.
pub spec fn value_of(steps: [Step], inputs: Inputs, slot: Int) -> Number {
  decreases slot

  if not 0 <= slot < steps.size { return :unknown }
  match steps[slot] {
    :variable(index) => inputs.point.get(index) else :unknown
    :constant(index) => inputs.constants.get(index) else :unknown
    :add(a, b) if a < slot and b < slot =>
      value_of(steps, inputs, a).plus(value_of(steps, inputs, b))
    :subtract(a, b) if a < slot and b < slot =>
      value_of(steps, inputs, a).minus(value_of(steps, inputs, b))
    :multiply(a, b) if a < slot and b < slot =>
      value_of(steps, inputs, a).times(value_of(steps, inputs, b))
    :negate(a) if a < slot => value_of(steps, inputs, a).negated()
    else => :unknown
  }
}

// One of several lists of the same size that lie end to end.
pub spec fn nth<T: Ring>(items: [T], size: Int, number: Int) -> [T] {
  start = number * size
  if 0 <= start <= start + size <= items.size { items[start..start + size] } else { [] }
}
