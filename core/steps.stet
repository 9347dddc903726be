// A plan is a list of simple steps. This module has the plan itself, and how to count and run it.

import ./coefficient { Ring }

// A step's position in its plan, by which later steps and the outputs refer to its value.
pub type Slot = Size

pub type Step =
  | variable(Size)
  | constant(Size)  // This is a position in the plan's constants.
  | add(Slot, Slot)
  | subtract(Slot, Slot)
  | multiply(Slot, Slot)
  | negate(Slot)

// A subtraction counts as an addition, and a change of sign isn't counted.
pub data Counts { multiplications: Int, additions: Int }

// Fewer multiplications win, and additions break a tie.
Counts is Ordered

Counts is Shown {
  fn text(self) -> Text {
    "{@multiplications.with_noun("multiplication")} and {@additions.with_noun("addition")}"
  }
}

pub type Plan<T: Owned> {
  pub readonly variable_count: Size,
  pub readonly constants: List<T>,
  pub readonly steps: List<Step>,
  pub readonly outputs: List<Slot>,  // There's one for each polynomial, in the order given.
  pub readonly before: Counts,       // This is what evaluating the terms one by one would take.
}

pub data WrongValueCount { expected: Int, given: Size }

WrongValueCount is Shown {
  fn text(self) -> Text {
    "the plan needs {@expected.with_noun("value")}, but was given {@given}"
  }
}

pub fn new_plan<T: Owned>(
  variable_count: Size,
  take constants: List<T>,
  take steps: List<Step>,
  take outputs: List<Slot>,
  before: Counts,
) -> Plan<T> {
  Plan { variable_count, constants, steps, outputs, before }
}

// Returns what evaluating the plan once takes.
pub fn Plan.after(self) -> Counts {
  Counts {
    multiplications: @steps.count(step => step is :multiply(_, _)),
    additions: @steps.count(step => step is :add(_, _) | :subtract(_, _)),
  }
}

// Returns each polynomial's value at a point, which has a value for each variable.
pub fn Plan.evaluate<T: Ring>(self, point: [T]) -> List<T> fails WrongValueCount {
  if point.size != @variable_count {
    fail WrongValueCount { expected: @variable_count, given: point.size }
  }

  var values = List.filled(@steps.size, T.zero())
  for slot, step in @steps {
    values[slot] = match step {
      :variable(index) => point[index]
      :constant(index) => @constants[index]
      :add(a, b) => values[a].plus(values[b])
      :subtract(a, b) => values[a].minus(values[b])
      :multiply(a, b) => values[a].times(values[b])
      :negate(a) => T.zero().minus(values[a])
    }
  }

  @outputs.map(slot => values[slot])
}

// Returns the same plan with each constant converted, so that it can be evaluated in another type.
pub fn Plan.map<T: Owned, U: Owned, E>(self, convert: fn(T) -> U fails E) -> Plan<U> fails E {
  new_plan(@variable_count, @constants.map(convert), @steps, @outputs, @before)
}
