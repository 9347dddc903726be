// Checks in a built program, with real vectors and threads, that both evaluators give the same bits
// as taking the steps in order. It prints a digest of each plan and its values, so that builds can
// be compared too. The argument is the most cores that it may use.

import cores
import horner { Plan, Ring }
import random
import /fixtures/formulas

const odd_floats = [0.0, -0.0, 1.0, -1.0, 5e-324, 1e-45, -1e308, 1.0 / 0.0, 0.0 / 0.0]

// These are on both sides of a tile, a block, and the size at which a batch is shared.
const point_counts = [1, 7, 8, 33, 64, 65, 700, 5003]

data Disagreement { formula: Text, point_count: Size }

Disagreement is Shown {
  fn text(self) -> Text { "{@formula} differs from its steps at {@point_count} points" }
}

fn stepwise<T: Ring>(plan: Plan<T>, point: [T]) -> List<T> {
  var values = List<T>()
  for step in plan.steps {
    values.push(match step {
      :variable(index) => point[index]
      :constant(index) => plan.constants[index]
      :add(a, b) => values[a].plus(values[b])
      :subtract(a, b) => values[a].minus(values[b])
      :multiply(a, b) => values[a].times(values[b])
      :negate(a) => T.zero().minus(values[a])
    })
  }

  plan.outputs.map(slot => values[slot])
}

fn digest(numbers: [u64]) -> u64 {
  var total: u64 = 0
  for number in numbers {
    total = (total.rotate_left(7) ^ number) *% 0x9e37_79b9_7f4a_7c15
  }

  total
}

// Returns a digest of the values, or none if the evaluators don't agree with the steps.
fn agreed<T: Ring>(plan: Plan<T>, points: [List<T>], bits: fn(T) -> u64) -> u64? {
  expected = points.flat_map(point => stepwise(plan, point)).map(bits)
  if points.flat_map(point => plan.evaluate(point)).map(bits) != expected { return none }
  if plan.evaluate_many(points.size, points.flatten()).map(bits) != expected { return none }
  digest(expected)
}

fn main() {
  if Env.args().first()?.to_int() is some(count) { cores.at_most(count) }

  var rng = random.new(0)
  for formula in [
    formulas.robot_arm_and_jacobian(6),
    formulas.with_derivatives(formulas.bezier_patch(), 2),
    formulas.determinant_and_adjugate(4),
    formulas.hidden_products(20, 8),
    formulas.scattered(12, 400, 8),
    formulas.scattered(40, 300, 20),
    formulas.series(100),
    formulas.all_but_one(70),
  ] {
    plan = horner.plan(formula.variable_count, formula.in_floats(0.25))
    listing = plan.listing(List.filled_by(plan.variable_count, at => "x{at}").map(name => name[..]))
    var digests = [digest(listing.bytes.map(byte => u64(byte)))].list()
    for point_count in point_counts {
      // A point has only ordinary numbers, or only zeros and ones, or any of the odd.
      points = List.filled_by(point_count, _ => {
        kinds = [0, 4, odd_floats.size][rng.below(3)]
        List.filled_by(plan.variable_count, _ => {
          if kinds == 0 { 2.0 * rng.float() - 1.0 } else { odd_floats[rng.below(kinds)] }
        })
      })

      for found in [
        agreed(plan, points, x => x.bits()),
        agreed(
          plan.map(x => F32(x)),
          points.map(point => point.map(x => F32(x))),
          x => u64(x.bits()),
        ),
      ] {
        digests.push(found else fail Disagreement { formula: formula.name, point_count })
      }
    }

    Console.print("{formula.name}: {digest(digests).hex(16)}")
  }
}
