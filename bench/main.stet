// Prints what planning saves on some typical formulas, and how long it takes. With the argument
// "large", the formulas have thousands of terms.

import horner
import ./formulas { Formula }

fn typical() -> List<Formula> {
  [
    formulas.determinant(6),
    formulas.robot_arm(7),
    formulas.bezier_patch(),
    formulas.fitted(4, 8),
    formulas.fitted(1, 500),
    formulas.hidden_products(20, 8),
    formulas.scattered(12, 600, 8),
    formulas.scattered(100, 600, 3),
    formulas.scattered(2, 600, 1000),
  ]
}

fn large() -> List<Formula> {
  [
    formulas.determinant(7),
    formulas.robot_arm(12),
    formulas.fitted(6, 10),
    formulas.fitted(1, 3000),
    formulas.hidden_products(60, 80),
    formulas.scattered(20, 10_000, 10),
    formulas.scattered(500, 5000, 3),
    formulas.scattered(2, 3000, 5000),
  ]
}

fn report(formula: Formula) {
  start = Clock.monotonic()
  plan = horner.plan(formula.variable_count, formula.outputs)
  planning = Clock.monotonic() - start

  Console.print(
    "{formula.name}: {formula.outputs.sum(terms => terms.size)} terms, planned in {planning.ms()} ms"
  )
  Console.print("  {plan.before} become {plan.after()}")
}

fn main() {
  for formula in if Env.args().any(word => word == "large") { large() } else { typical() } {
    report(formula)
  }
}
