// Plans two polynomials in x, y and z, shows the steps, and evaluates them.

import horner { Term }

fn main() {
  plan = horner.plan(3, [
    // 10x³y + 14x³z + 15y³ + 21y²z
    [Term(10.0, [3, 1, 0]), Term(14.0, [3, 0, 1]), Term(15.0, [0, 3, 0]), Term(21.0, [0, 2, 1])],
    // x⁵ - x²y² + 0.5
    [Term(1.0, [5, 0, 0]), Term(-1.0, [2, 2, 0]), Term(0.5, [0, 0, 0])],
  ])

  Console.print(plan.listing(["x", "y", "z"]))
  Console.print("before: {plan.before}")
  Console.print("after: {plan.after()}")
  Console.print("at (1, 2, 3): {plan.evaluate([1.0, 2.0, 3.0])}")
}
