// Prints what planning saves on some typical formulas, and how long planning and evaluating take.
// With the argument "large", the formulas have thousands of terms.

import horner
import random
import /fixtures/formulas { Formula }

const point_count = 100_000

fn typical() -> List<Formula> {
  [
    formulas.determinant(6),
    formulas.robot_arm(7),
    formulas.bezier_patch(),
    formulas.fitted(4, 8),
    formulas.fitted(1, 500),
    formulas.hidden_products(20, 8),
    formulas.scattered(12, 600, 8),
    formulas.scattered(100, 600, 3),
    formulas.scattered(2, 600, 1000),
  ]
}

fn large() -> List<Formula> {
  [
    formulas.determinant(7),
    formulas.robot_arm(12),
    formulas.fitted(6, 10),
    formulas.fitted(1, 3000),
    formulas.hidden_products(60, 80),
    formulas.scattered(20, 10_000, 10),
    formulas.scattered(500, 5000, 3),
    formulas.scattered(2, 3000, 5000),
    formulas.all_but_one(500),
  ]
}

fn report(formula: Formula) {
  polynomials = formula.in_floats(1.0)
  start = Clock.monotonic()
  plan = horner.plan(formula.variable_count, polynomials)
  planning = Clock.monotonic() - start

  Console.print(
    "{formula.name}: {formula.outputs.sum(terms => terms.size)} terms, planned in {planning.ms()} ms"
  )
  Console.print("  {plan.before} become {plan.after()}")
  time_evaluation(plan)
}

fn time_evaluation(plan: horner.Plan<F64>) {
  var rng = random.new(0), total = 0.0
  points = List.filled_by(point_count * plan.variable_count, _ => 0.9 + rng.float() / 10.0)

  start = Clock.monotonic()
  for point in points.chunks(plan.variable_count) { total += plan.evaluate(point)[0] }
  middle = Clock.monotonic()
  results = plan.evaluate_many(point_count, points)
  end = Clock.monotonic()

  // Using the results keeps the compiler from dropping the work.
  if total != results.chunks(plan.outputs.size).map(outputs => outputs[0]).sum() {
    panic("the evaluators disagree")
  }

  (singly, together) = (nanoseconds_each(middle - start), nanoseconds_each(end - middle))
  Console.print("  a point takes {singly} ns by itself, or {together} ns among many")
}

fn nanoseconds_each(time: Duration) -> Int { time.micros() * 1000 / point_count }

fn main() {
  for formula in if Env.args().any(word => word == "large") { large() } else { typical() } {
    report(formula)
  }
}
