// Plans and expands one formula that has a power in it, or is offered sums. The argument names it.

import horner { Term }
import random
import unix { Process }
import /fixtures/formulas { Formula, Polynomial, sum_of_variables }
import /fixtures/arithmetic { converted, power }

const max_megabytes = 500

data Usage {}

Usage is Shown {
  fn text(self) -> Text { "usage: sums NAME, with a name from test/sums.sh" }
}

fn single(terms: Polynomial) -> Formula {
  Formula { name: "one output", variable_count: terms[0].exponents.size, outputs: [terms] }
}

// These are nearly all no use, which is what takes longest to find out.
fn with_a_dozen_sums(take formula: Formula) -> (Formula, List<Polynomial>) {
  var rng = random.new(1)
  sums = List.filled_by(12, at => {
    terms = formulas.random_terms(edit rng, formula.variable_count, 2 + at % 3, 1 + at % 2)
    converted(terms, number => number.sign())
  })

  (formula, sums)
}

fn named(name: Str) -> (Formula, List<Polynomial>) {
  match name {
    "sixtieth" => (single(power(sum_of_variables(2), 60)), [])
    "long-square" => (single(power(sum_of_variables(40), 2)), [])
    "1000-squares-in-xy" => {
      outputs = List.filled_by(1000, at => power([Term(1, [1, 0]), Term(at + 1, [0, 1])], 2))
      (Formula { name, variable_count: 2, outputs }, [])
    }
    "20000-squares-in-x" => (formulas.squares(20_000), [])
    "fourth-powers" => formulas.fourth_powers(300)
    "springs" => formulas.springs(200)
    "billions" =>
      (single([Term(1, [4_000_000_000, 0]), Term(1, [0, 4_000_000_000])]), [sum_of_variables(2)])
    "in-sphere" => (formulas.in_sphere(3), formulas.differences(3))
    "power" => with_a_dozen_sums(single(power(sum_of_variables(4), 12)))
    "determinant" => with_a_dozen_sums(formulas.determinant(6))
    "robot" => with_a_dozen_sums(formulas.robot_arm_and_jacobian(7))
    "fit" => with_a_dozen_sums(formulas.with_derivatives(formulas.fitted(3, 8), 3))
    "products" => with_a_dozen_sums(formulas.hidden_products(20, 8))
    "high-degree" => with_a_dozen_sums(formulas.scattered(2, 600, 1000))
    "long-terms" => with_a_dozen_sums(formulas.all_but_one(200))
    else => fail Usage {}
  }
}

fn main() {
  [name] = Env.args() else fail Usage {}
  (formula, sums) = named("{name}")
  start = Clock.monotonic()
  plan = horner.plan_with_sums(formula.variable_count, formula.outputs, sums)
  if horner.expand(plan) != formula.outputs.map(terms => horner.collect(terms)) {
    panic("the plan doesn't expand to its terms")
  }

  time = Clock.monotonic() - start
  :ok(_, _, peak_bytes) = Process.resource_usage() else panic("the memory can't be measured")
  megabytes = peak_bytes / 1_000_000
  Console.print("{name}: {plan.after()}, in {time.ms()} ms and {megabytes} MB")
  if megabytes > max_megabytes { panic("that's too much memory") }
}
