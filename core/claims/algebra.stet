// What terms and plans come to in exact whole numbers, in the words that the claims use. Two
// polynomials that agree at every point have the same coefficients. None of this is built.

part proofs/algebra

import ../coefficient { Coefficient, Ring, is_same }
import ../monomial { Power }
import ../steps { Plan, Step }
import ../terms { Term }
import ./meaning { inputs_of, value_of }

// Whether the type's values are whole numbers, as those of Int and big.Integer are.
pub spec fn is_whole<T: Coefficient>() -> Bool {
  (every a: T { a.number() is :whole(_) }) and every a: T, b: T {
    if is_same(a, b) { whole(a) == whole(b) }
  }
}

pub spec fn whole<T: Ring>(value: T) -> Int { value.number().as_whole() }

// A whole number of any size for each variable.
pub spec data Point { values: List<Int> }

pub spec fn Point.of<T: Ring>(values: [T]) -> Point {
  Point { values: values.map(each => whole(each)) }
}

pub spec fn Point.power(self, variable: Int, exponent: Int) -> Int {
  decreases exponent

  if exponent <= 0 {
    1
  } else {
    @power(variable, exponent - 1) * (@values.get(variable) else 0)
  }
}

pub spec fn Point.monomial(self, exponents: [u32]) -> Int {
  opaque

  exponent = exponents.last() else return 1
  @monomial(exponents[..exponents.size - 1]) * @power(exponents.size - 1, exponent)
}

pub spec fn Point.polynomial<T: Ring>(self, terms: [Term<T>]) -> Int {
  terms.sum(term => whole(term.coefficient) * @monomial(term.exponents))
}

pub spec fn Point.powers(self, powers: [Power]) -> Int {
  opaque

  last = powers.last() else return 1
  @powers(powers[..powers.size - 1]) * @power(last.variable, last.exponent)
}

// What the steps leave in a slot.
pub spec fn Point.step<T: Ring>(self, steps: [Step], constants: [T], slot: Int) -> Int {
  decreases slot

  if not 0 <= slot < steps.size { return 0 }
  match steps[slot] {
    :variable(index) => @values.get(index) else 0
    :constant(index) if index < constants.size => whole(constants[index])
    :add(a, b) if a < slot and b < slot => @step(steps, constants, a) + @step(steps, constants, b)
    :subtract(a, b) if a < slot and b < slot =>
      @step(steps, constants, a) - @step(steps, constants, b)
    :multiply(a, b) if a < slot and b < slot =>
      @step(steps, constants, a) * @step(steps, constants, b)
    :negate(a) if a < slot => -@step(steps, constants, a)
    else => 0
  }
}

pub spec fn value_in<T: Ring>(plan: Plan<T>, point: Point, slot: Int) -> Int {
  point.step(plan.steps, plan.constants, slot)
}

// Whether each output is the same polynomial as the one in its place in the list.
pub spec fn is_plan_of<T: Ring>(plan: Plan<T>, polynomials: [List<Term<T>>]) -> Bool {
  plan.outputs.size == polynomials.size and every at, slot in plan.outputs {
    every point: Point {
      point.step(plan.steps, plan.constants, slot) == point.polynomial(polynomials[at])
    }
  }
}
