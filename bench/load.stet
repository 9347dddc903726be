// The load that the package is tuned for. Formulas of hundreds of terms are planned once and
// evaluated at millions of points, and a few of thousands of terms are only planned.
//
// The argument is how many times to repeat it all. Times go to the log and answers to the standard
// output, so that `stet profile` can check that two builds agree.

import horner { Plan }
import random
import /fixtures/formulas { Formula, with_derivatives, with_measured_coefficients }

const batch_size = 4000
const single_points = 1_000_000
const batched_points = 4_000_000

// This makes measured coefficients into fractions that use all of a float's digits.
const measured = 1e-12

fn planned(formula: Formula, scale: F64) -> Plan<F64> {
  polynomials = formula.in_floats(scale)
  start = Clock.monotonic()
  plan = horner.plan(formula.variable_count, polynomials)
  time = Clock.monotonic() - start

  Log.line("{formula.name}: {polynomials.sum(terms => terms.size)} terms in {time.micros()} us")
  Console.print("{formula.name}: {plan.before} become {plan.after()}")
  plan
}

fn evaluate_at_many_points(plan: Plan<F64>) {
  var rng = random.new(0), total = 0.0
  points = List.filled_by(batch_size * plan.variable_count, _ => 2.0 * rng.float() - 1.0)

  start = Clock.monotonic()
  for _ in 0..single_points / batch_size {
    for point in points.chunks(plan.variable_count) {
      values = plan.evaluate(point)
      total += values[0] + values[values.size - 1]
    }
  }

  middle = Clock.monotonic()
  for batch in 0..batched_points / batch_size {
    values = plan.evaluate_many(batch_size, points)
    total += values[batch] + values[values.size - 1 - batch]
  }

  end = Clock.monotonic()
  Log.line("  {(middle - start).ms()} ms one at a time, and {(end - middle).ms()} ms in batches")
  Console.print("  its values add up to {total}")
}

fn run_once() {
  for (formula, scale) in [
    (formulas.robot_arm_and_jacobian(6), 1.0),
    (with_derivatives(formulas.bezier_patch(), 2), 1.0),
    (formulas.determinant_and_adjugate(4), 1.0),
    (with_derivatives(with_measured_coefficients(formulas.fitted(2, 8)), 2), measured),
    (with_derivatives(with_measured_coefficients(formulas.fitted(3, 8)), 3), measured),
    (formulas.hidden_products(20, 8), 0.25),
    (formulas.scattered(12, 1200, 8), 0.5),
  ] {
    evaluate_at_many_points(planned(formula, scale))
  }

  _ = planned(with_measured_coefficients(formulas.fitted(6, 10)), measured)
  _ = planned(with_measured_coefficients(formulas.scattered(20, 10_000, 10)), measured)
  _ = planned(formulas.scattered(20, 5000, 10), 1.0)
  _ = planned(with_measured_coefficients(formulas.series(5000)), measured)
}

fn main() {
  rounds = Env.args().first()?.to_int() else 3
  for _ in 0..rounds { run_once() }
}
