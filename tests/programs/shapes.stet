// Plans a formula of 4,000 terms, in the shape that the arguments give, for test/shapes.sh to time.

import horner { Term }
import random

const term_count = 4000

data Usage {}

Usage is Shown {
  fn text(self) -> Text { "usage: shapes scattered|products VARIABLES DEGREE" }
}

// Each term has up to three of the variables, and a coefficient of 1.
fn scattered(variable_count: Size, degree: Int) -> List<Term<F64>> {
  var rng = random.new(1)
  List.filled_by(term_count, _ => {
    var exponents = List.filled(variable_count, u32(0))
    first = rng.below(variable_count)
    for at in first..first + 3 { exponents[at % variable_count] = u32(rng.below(degree + 1)) }
    Term(1.0, exponents)
  })
}

// A weighted sum of products such as (a - b)(c - d), which take the variables in turn.
fn products(variable_count: Size, degree: Int) -> List<Term<F64>> {
  var rng = random.new(1), terms = List<Term<F64>>()
  for first in 0..term_count by 4 {
    weight = rng.normal()
    powers = List.filled_by(4, _ => u32(rng.between(1, degree)))
    for (left, right, sign) in [(0, 2, 1.0), (0, 3, -1.0), (1, 2, -1.0), (1, 3, 1.0)] {
      var exponents = List.filled(variable_count, u32(0))
      for at in [left, right] { exponents[(first + at) % variable_count] += powers[at] }
      terms.push(Term(sign * weight, exponents))
    }
  }

  terms
}

fn main() {
  [kind, variables, highest] = Env.args() else fail Usage {}
  variable_count = Size.of(variables.to_int() else fail Usage {}) else fail Usage {}
  degree = highest.to_int() else fail Usage {}
  terms = if kind == "products" {
    products(variable_count, degree)
  } else {
    scattered(variable_count, degree)
  }

  plan = horner.plan(variable_count, [terms])
  Console.print("{plan.before} become {plan.after()}")
}
