// Generated formulas, which vary in everything that the planner and the evaluators look at.

import horner { Coefficient, Term }
import random
import /fixtures/formulas { Formula, Polynomial }
import /fixtures/arithmetic
import ./written { expand_each }

pub fn any_formula(seed: Int) -> Formula {
  var rng = random.new(seed)
  variable_count = [1, 2, 3, 5, 12, 20, 70][rng.below(7)]
  var outputs = List<Polynomial>()
  for _ in 0..rng.between(1, 4) {
    var terms = any_polynomial(edit rng, variable_count)

    // Outputs often share brackets.
    if rng.below(3) == 0 and outputs.last() is some(last) {
      terms += arithmetic.product(last, formulas.random_terms(edit rng, variable_count, 1, 2))
    }

    outputs.push(terms)
  }

  Formula { name: "sample {seed}", variable_count, outputs }
}

fn any_polynomial(edit rng: random.Rng, variable_count: Size) -> Polynomial {
  degree = [2, 4, 9, 40][rng.below(4)]
  var terms = formulas.random_terms(edit rng, variable_count, rng.below(25), degree)
  for _ in 0..rng.below(3) {
    terms += arithmetic.product(
      bracket(edit rng, variable_count),
      bracket(edit rng, variable_count),
    )
  }

  match rng.below(4) {
    0 => for edit term in terms { term.coefficient = term.coefficient.sign() }
    1 => for edit term in terms { term.coefficient = rng.between(-999, 999) }
    else => {}
  }

  terms
}

fn bracket(edit rng: random.Rng, variable_count: Size) -> Polynomial {
  var terms = formulas.random_terms(edit rng, variable_count, rng.between(1, 4), 3)
  terms.push(Term(rng.between(-1, 2), List.filled(variable_count, u32(0))))
  terms
}

// Formulas like those that users have.
pub const typical_count = 8

pub fn typical(number: Int) -> Formula {
  match number {
    0 => formulas.robot_arm_and_jacobian(6)
    1 => formulas.with_derivatives(formulas.bezier_patch(), 2)
    2 => formulas.determinant_and_adjugate(4)
    3 => formulas.with_derivatives(formulas.with_measured_coefficients(formulas.fitted(3, 8)), 3)
    4 => formulas.hidden_products(20, 4)
    5 => formulas.scattered(12, 400, 8)
    6 => formulas.scattered(1, 100, 300)
    else => formulas.all_but_one(70)
  }
}

pub const lens_variables = "xyabcpq"
pub const squared_radius = "(xx + yy)"

// Where a lens moves the point (x, y) to.
pub fn lens_distortion<T: Coefficient>(convert: fn(Int) -> T) -> List<List<Term<T>>> {
  r = squared_radius
  g = "(1 + a{r} + b{r}^2 + c{r}^3)"
  outputs: List<Text> = ["x{g} + 2pxy + q({r} + 2xx)", "y{g} + 2qxy + p({r} + 2yy)"]
  expand_each(lens_variables, outputs, convert)
}
