// Tries the rules for offered sums on formulas that are built from some of them.

import big
import horner { Coefficient, Ring, Term }
import random
import /fixtures/formulas { Polynomial }
import /fixtures/arithmetic { converted, each_converted }
import ./keeping_rules { expect_kept }
import ./models { exact_residue, fraction, is_tidy, mod7, residue, stepwise, value_in }

data Sample { variable_count: Size, outputs: List<Polynomial>, sums: List<Polynomial>, seed: Int }

fn sample(seed: Int) -> Sample {
  var rng = random.new(seed)
  count = rng.between(2, 4)
  sums = List.filled_by(rng.between(1, 3), _ => {
    constant = Term(rng.below(3) / 2, List.filled(count, u32(0)))
    sum = formulas.random_terms(edit rng, count, rng.between(2, 3), 2) + [constant]
    if rng.below(3) == 0 { sum } else { converted(sum, number => number.sign()) }
  })

  outputs = List.filled_by(rng.between(1, 3), _ => {
    var terms = formulas.random_terms(edit rng, count, rng.below(3), 3)
    for _ in 0..rng.between(1, 2) {
      var product = formulas.random_terms(edit rng, count, 1, 2)
      for _ in 0..rng.between(1, 3) {
        product = arithmetic.product(product, sums[rng.below(sums.size)])
      }

      terms += product
    }

    terms
  })

  Sample { variable_count: count, outputs, sums, seed }
}

// `scale` converts the outputs' coefficients, and `convert` the sums'. `exact` goes from there to a
// type that doesn't round, so that values can be compared without the package's expander.
fn Sample.expect_rules<T: Coefficient + Equal, U: Ring + Equal>(
  self,
  scale: fn(Int) -> T,
  convert: fn(Int) -> T,
  exact: fn(T) -> U,
) {
  var rng = random.new(@seed)
  var outputs = each_converted(@outputs, scale)
  var sums = each_converted(@sums, convert)
  plan = horner.plan_with_sums(@variable_count, outputs, sums)
  without = horner.plan(@variable_count, outputs)
  expect plan.after() < without.after() or plan == without
  expect plan.before == without.before
  expect is_tidy(plan.map(_ => 0))
  expect horner.expand(plan) == outputs.map(terms => horner.collect(terms))

  point = List.filled_by(@variable_count, _ => exact(convert(rng.below(30_000))))
  expect stepwise(plan.map(exact), point)
    == outputs.map(terms => value_in(converted(terms, exact), point))

  expect_kept(plan, point, @seed, exact)

  sums.push(sums[0])
  rng.shuffle(edit sums)
  for edit terms in sums { rng.shuffle(edit terms) }
  for edit terms in outputs { rng.shuffle(edit terms) }
  expect horner.plan_with_sums(@variable_count, outputs, sums) == plan
}

test "the rules hold for integers, up to those that overflow" (seed: Int, choice: u8) {
  scale = [1, 1 << 55, 1 << 59, 1 << 62][choice % 4]
  sample(seed).expect_rules(number => number.saturating_mul(scale), number => number, residue)
}

test "the rules hold at the highest exponents" (seed: Int) {
  var drawn = sample(seed)
  highest = drawn.outputs.flatten().map(term => term.exponents[0]).max() else 0
  for edit terms in drawn.outputs {
    for edit term in terms { term.exponents[0] += 0xffff_ffff - highest }
  }

  drawn.expect_rules(number => number, number => number, residue)
}

test "the rules hold for floats, whether or not they were rounded" (seed: Int, a: u8, b: u8) {
  scale = [1.0, 0.1, 0.375, 1e15 + 1.0, 1e300, 5e-324][a % 6]
  sum_scale = [1.0, 1.0, 0.5, 0.1][b % 4]
  sample(seed).expect_rules(n => F64(n) * scale, n => F64(n) * sum_scale, exact_residue)
}

test "the rules hold for 32-bit floats" (seed: Int, choice: u8) {
  scale = F32([1.0, 0.1, 0.375, 1_048_577.0][choice % 4])
  sample(seed).expect_rules(n => F32(n) * scale, n => F32(n), x => exact_residue(F64(x)))
}

test "the rules hold in other exact types" (seed: Int) {
  match seed.floor_mod(3) {
    0 => sample(seed).expect_rules(big.Integer.from_int, big.Integer.from_int, number => number)
    1 => sample(seed).expect_rules(mod7, mod7, number => number)
    else => sample(seed).expect_rules(fraction, fraction, number => number)
  }
}

// A user's type that rounds, and doesn't say so.
data Measured { value: F64 }

fn measured(number: Int) -> Measured { Measured { value: F64(number) } }

Measured is Ring, Coefficient {
  fn zero() -> Measured { measured(0) }
  fn one() -> Measured { measured(1) }
  fn plus(self, other: Measured) -> Measured { Measured { value: @value + other.value } }
  fn minus(self, other: Measured) -> Measured { Measured { value: @value - other.value } }
  fn times(self, other: Measured) -> Measured { Measured { value: @value * other.value } }
  fn identity(self) -> u64 { @value.identity() }
}

test "the rules hold in a user's type that rounds" (seed: Int, choice: u8) {
  scale = Measured { value: [1.0, 0.1, 1e15 + 1.0][choice % 3] }
  sample(seed).expect_rules(n => measured(n).times(scale), measured, x => exact_residue(x.value))
}

// A user's type that panics if it overflows, and only says which of its sums would.
data Bounded { value: Int }

fn bounded(value: Int) -> Bounded { Bounded { value } }

Bounded is Ring, Coefficient {
  fn zero() -> Bounded { bounded(0) }
  fn one() -> Bounded { bounded(1) }
  fn plus(self, other: Bounded) -> Bounded { bounded(@value + other.value) }
  fn minus(self, other: Bounded) -> Bounded { bounded(@value - other.value) }
  fn times(self, other: Bounded) -> Bounded { bounded(@value * other.value) }
  fn identity(self) -> Int { @value }
  fn exact_sum(self, other: Bounded) -> Bounded? { bounded(try @value.checked_add(other.value)) }
}

test "the rules hold in a user's type that overflows" (seed: Int, choice: u8) {
  scale = [1 << 55, 1 << 59, 1 << 62][choice % 3]
  sample(seed).expect_rules(n => bounded(n.saturating_mul(scale)), bounded, x => residue(x.value))
}

// The first has the least number in a division, and the second a large one times a power of x + 1.
test "a user's type isn't made to overflow by negating or multiplying" {
  sample(each(1, 765_831_485_092_479))
    .expect_rules(n => bounded(n.saturating_mul(1 << 59)), bounded, x => residue(x.value))
}

fn recurrence(seed: Int) -> Sample {
  (formula, sums) = formulas.any_recurrence(seed, 9)
  Sample { variable_count: formula.variable_count, outputs: formula.outputs, sums, seed }
}

// The scales take the later steps past what the type can hold exactly.
test "the rules hold for sums that are built from one another" (seed: Int, choice: u8) {
  drawn = recurrence(seed)
  match choice % 7 {
    0 => drawn.expect_rules(n => n, n => n, residue)
    1 => drawn.expect_rules(n => n.saturating_mul(1 << 59), n => n, residue)
    2 => drawn.expect_rules(n => F64(n) * 0.1, n => F64(n), exact_residue)
    3 => drawn.expect_rules(n => F32(n * 1_048_577), n => F32(n), x => exact_residue(F64(x)))
    4 => drawn.expect_rules(mod7, mod7, number => number)
    5 => drawn.expect_rules(
      n => Measured { value: F64(n) * 0.1 },
      measured,
      x => exact_residue(x.value),
    )
    else =>
      drawn.expect_rules(n => bounded(n.saturating_mul(1 << 62)), bounded, x => residue(x.value))
  }
}

fn with_two_more_variables(lists: [Polynomial]) -> List<Polynomial> {
  lists.map(terms => terms.map(term => Term(term.coefficient, term.exponents + [0, 0])))
}

// The longer the list of outputs, the less budget each has to spare.
test "sums in other variables never change a plan, however many there are" (seed: Int) {
  var rng = random.new(seed)
  drawn = sample(seed)
  count = drawn.variable_count + 2
  outputs = with_two_more_variables(drawn.outputs) + List.filled(rng.below(300), Polynomial())
  own = with_two_more_variables(drawn.sums)
  others = List.filled_by(rng.below(400), _ => {
    formulas.random_terms(edit rng, 2, rng.between(2, 3), 9).map(term => {
      Term(term.coefficient, List.filled(drawn.variable_count, u32(0)) + term.exponents)
    })
  })

  expect horner.plan_with_sums(count, outputs, own + others)
    == horner.plan_with_sums(count, outputs, own)
}
