// The evaluators rearrange a plan's steps, but have to give the same bits as taking them in order.

import horner { Plan, Ring, Term }
import random
import system { FakeLog }
import ./models { residue, stepwise }
import ./samples

const odd_floats = [0.0, -0.0, 1.0, -1.0, 5e-324, -1e308, 1.0 / 0.0, 0.0 / 0.0]

// A point has only ordinary numbers, or only zeros and ones, which cancel often, or any of the odd.
fn any_point(edit rng: random.Rng, size: Size) -> List<F64> {
  kinds = [0, 2, 4, odd_floats.size][rng.below(4)]
  List.filled_by(size, _ => if kinds == 0 { rng.normal() } else { odd_floats[rng.below(kinds)] })
}

fn in_bits(numbers: [F64]) -> List<u64> { numbers.map(number => number.bits()) }

fn expect_same_bits(plan: Plan<F64>, seed: Int) {
  var rng = random.new(seed)
  point_count = [1, 8, 63, 64, 65, 130][rng.below(6)]
  points = List.filled_by(point_count, _ => any_point(edit rng, plan.variable_count))
  expected = in_bits(points.flat_map(point => stepwise(plan, point)))
  expect in_bits(points.flat_map(point => plan.evaluate(point))) == expected
  expect in_bits(plan.evaluate_many(point_count, points.flatten())) == expected
}

test "typical formulas evaluate to the same bits as their steps" {
  formula = samples.typical(each(0..samples.typical_count))
  expect_same_bits(horner.plan(formula.variable_count, formula.in_floats(0.3)), 1)
}

test "generated formulas evaluate to the same bits as their steps" (seed: Int) {
  formula = samples.any_formula(seed)
  plan = horner.plan(formula.variable_count, formula.outputs)
  expect_same_bits(plan.map(number => F64(number) / 7.0), seed)
  expect_same_bits(plan.map(number => odd_floats[number.floor_mod(odd_floats.size)]), seed)
}

test "F32 batches give what their steps do" (seed: Int, point_count: u8) {
  formula = samples.any_formula(seed)
  plan = horner.plan(formula.variable_count, formula.outputs).map(number => F32(number))
  var rng = random.new(seed)
  points = List.filled_by(point_count * plan.variable_count, _ => F32(rng.float()))
  expect plan.evaluate_many(point_count, points)
    == points.chunks(plan.variable_count).list().flat_map(point => stepwise(plan, point))
}

test "float batches can have no variables, unused ones or no outputs" {
  expect horner.plan(0, [[Term(0.5, [])], []]).evaluate_many(70, []) == [0.5, 0.0].repeat(70)
  expect horner.plan<F64>(1, []).evaluate_many(70, List.filled(70, 1.0)).is_empty()

  last = Term(1.0, List.filled_by(20, at => u32(at == 19)))
  expect horner.plan(20, [[last]]).evaluate_many(70, List.filled_by(1400, at => F64(at)))
    == List.filled_by(70, at => F64(20 * at + 19))
}

test "a batch that's shared among cores keeps its order" {
  formula = samples.typical(1)
  plan = horner.plan(formula.variable_count, formula.in_floats(1.0))
  var rng = random.new(1)
  points = List.filled_by(each(1024, 1025, 1500), _ => any_point(edit rng, plan.variable_count))
  expect in_bits(plan.evaluate_many(points.size, points.flatten()))
    == in_bits(points.flat_map(point => stepwise(plan, point)))
}

test "a user's type evaluates many points as its steps do" (seed: Int, point_count: u8) {
  formula = samples.any_formula(seed)
  plan = horner.plan(formula.variable_count, formula.outputs).map(residue)
  var rng = random.new(seed)
  points = List.filled_by(point_count * plan.variable_count, _ => residue(rng.below(1 << 30)))
  expect plan.evaluate_many(point_count, points)
    == points.chunks(plan.variable_count).list().flat_map(point => stepwise(plan, point))
}

// This is (x - 2⁴⁰)(y - 2⁴⁰), which overflows at 0.
test "a short block isn't padded with a point that overflows" {
  terms: List<Term<Int>> = [Term(1, [1, 1]), Term(-3, [1, 0]), Term(-3, [0, 1]), Term(9, [0, 0])]
  plan = horner.plan(2, [terms]).map(_ => 1 << 40)
  expect plan.evaluate_many(9, List.filled(18, (1 << 40) + 2)) == List.filled(9, 4)
}

// Its arithmetic uses a port, so it wouldn't compile if every type's batches used threads.
data Logged { value: Int }

Logged is Ring {
  fn zero() -> Logged { Logged { value: 0 } }

  fn plus(self, other: Logged) -> Logged {
    Log.line("adding")
    Logged { value: @value + other.value }
  }

  fn minus(self, other: Logged) -> Logged {
    Log.line("adding")
    Logged { value: @value - other.value }
  }

  fn times(self, other: Logged) -> Logged {
    Log.line("multiplying")
    Logged { value: @value * other.value }
  }
}

test "a type's arithmetic can have effects" with Log = FakeLog.new() {
  plan = horner.plan(1, [[Term(3, [2])]]).map(value => Logged { value })
  results = plan.evaluate_many(64, List.filled_by(64, value => Logged { value }))
  expect results.map(result => result.value) == List.filled_by(64, x => 3 * x * x)
}

test "both evaluators do just the work that's counted" (seed: Int) with Log = FakeLog.new() {
  formula = samples.any_formula(seed)
  plan = horner.plan(formula.variable_count, formula.outputs).map(_ => Logged { value: 0 })
  point = List.filled(plan.variable_count, Logged { value: 0 })
  _ = plan.evaluate(point)
  _ = plan.evaluate_many(33, point.repeat(33))

  // A change of sign isn't counted, but is done by subtracting from 0.
  negations = plan.steps.count(step => step is :negate(_))
  expect Log.lines.count(line => line == "multiplying") == 34 * plan.after().multiplications
  expect Log.lines.count(line => line == "adding") == 34 * (plan.after().additions + negations)
}

test "a converted plan equals the one made in that type, and other constants make it unequal" {
  formula = samples.typical(1)
  plan = horner.plan(formula.variable_count, formula.outputs)
  expect plan.map(number => F64(number))
    == horner.plan(formula.variable_count, formula.in_floats(1.0))
  expect Set.of([plan, plan.map(number => number), plan.map(number => number + 1)]).size == 2
}
