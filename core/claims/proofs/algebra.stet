part of algebra

pub proof fn Point.powers_add(self, variable: Int, a: Int, b: Int) {
  require a >= 0, b >= 0
  decreases b
  claim @power(variable, a + b) == @power(variable, a) * @power(variable, b)

  if b > 0 { @powers_add(variable, a, b - 1) }
}

pub proof fn Point.monomial_is_one(self, exponents: [u32]) {
  require every exponent in exponents { exponent == 0 }
  claim @monomial(exponents) == 1

  if exponents.size > 0 { @monomial_is_one(exponents[..exponents.size - 1]) }
}

// Raising one exponent multiplies a monomial by a power.
pub proof fn Point.monomial_is_raised(self, before: [u32], after: [u32], power: Power) {
  require power.variable < before.size, after.size == before.size
  require every at, exponent in after {
    exponent == before[at] + (if at == power.variable { Int(power.exponent) } else { 0 })
  }

  decreases before.size
  claim @monomial(after) == @monomial(before) * @power(power.variable, power.exponent)

  last = before.size - 1
  if last == power.variable {
    @powers_add(last, before[last], power.exponent)
  } else {
    @monomial_is_raised(before[..last], after[..last], power)
  }
}

pub proof fn Point.powers_grow(self, powers: [Power], next: Power) {
  claim @powers(powers + [next]) == @powers(powers) * @power(next.variable, next.exponent)
}

pub proof fn Point.powers_up_to(self, powers: [Power], at: Int) {
  require 0 <= at < powers.size
  claim @powers(powers[..at + 1])
    == @powers(powers[..at]) * @power(powers[at].variable, powers[at].exponent)
}

// Taking the steps in order is exact, in a type of whole numbers.
pub proof fn steps_are_exact<T: Coefficient>(plan: Plan<T>, point: [T], slot: Int) {
  require is_whole<T>(), point.size == plan.variable_count, 0 <= slot < plan.steps.size
  decreases slot
  claim identical(
    value_of(plan.steps, inputs_of(plan.constants, point), slot),
    :whole(Point.of(point).step(plan.steps, plan.constants, slot)),
  )

  if plan.steps[slot] is :negate(a) { steps_are_exact(plan, point, a) }
  if plan.steps[slot] is :add(a, b) | :subtract(a, b) | :multiply(a, b) {
    steps_are_exact(plan, point, a)
    steps_are_exact(plan, point, b)
  }
}
