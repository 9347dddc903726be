// Keeps some outputs of large plans, for test/keeping.sh to time.

import horner { Term }
import /fixtures/formulas { Formula }

fn keep(formula: Formula, positions: [Int]) {
  plan = horner.plan(formula.variable_count, formula.outputs)
  start = Clock.monotonic()
  kept = horner.keep_outputs(plan, positions)
  time = Clock.monotonic() - start
  if kept.after() > min(plan.after(), kept.before) { panic("the kept plan costs too much") }

  Console.print("{formula.name}: {plan.after()} become {kept.after()}, in {time.ms()} ms")
}

// Each power is worked out from the one before, so a few of them are better planned again.
fn powers(count: Size) -> Formula {
  outputs = List.filled_by(count, at => List.filled(1, Term(1, [u32(2 * at + 1)])))
  Formula { name: "{count} powers", variable_count: 1, outputs }
}

fn main() {
  keep(formulas.robot_arm_and_jacobian(7), [0, 1, 2])
  keep(formulas.determinant_and_adjugate(6), List.filled_by(36, at => at + 1))
  keep(
    formulas.with_derivatives(formulas.fitted(4, 14), 4),
    List.filled_by(1_000_000, at => at % 3),
  )
  keep(formulas.series(20_000), [0])
  keep(powers(20_000), List.filled_by(10_000, at => 2 * at))
  keep(powers(20_000), List.filled_by(200, at => 100 * at))
}
