// Expanded formulas of the kinds that the package is meant for.

import horner { Term }
import random

pub type Polynomial = List<Term<Int>>
pub data Formula { name: Text, variable_count: Size, outputs: List<Polynomial> }

fn constant(variable_count: Size, number: Int) -> Polynomial {
  [Term(number, List.filled(variable_count, u32(0)))]
}

fn variable(variable_count: Size, index: Int) -> Polynomial {
  [Term(1, List.filled_by(variable_count, at => u32(Int(at == index))))]
}

pub fn product(left: Polynomial, right: Polynomial) -> Polynomial {
  horner.collect(left.flat_map(a => right.map(b => {
    exponents = List.filled_by(a.exponents.size, at => a.exponents[at] + b.exponents[at])
    Term(a.coefficient * b.coefficient, exponents)
  })))
}

pub fn power(sum: Polynomial, exponent: Int) -> Polynomial {
  var terms = copy sum
  for _ in 1..exponent { terms = product(terms, sum) }
  terms
}

pub fn sum_of_variables(variable_count: Size) -> Polynomial {
  List.filled_by(variable_count, index => variable(variable_count, index)).flatten()
}

fn scaled(terms: Polynomial, factor: Int) -> Polynomial {
  terms.map(term => Term(term.coefficient * factor, term.exponents))
}

fn derivative(terms: Polynomial, index: Int) -> Polynomial {
  var derived = terms.filter(term => term.exponents[index] > 0)
  for edit term in derived {
    term.coefficient *= term.exponents[index]
    term.exponents[index] -= 1
  }

  derived
}

// Adds an output for each derivative by one of the first few variables.
pub fn with_derivatives(formula: Formula, count: Size) -> Formula {
  derived = formula.outputs.flat_map(terms => List.filled_by(count, at => derivative(terms, at)))
  Formula { ..formula, name: "{formula.name}, and derivatives", outputs: formula.outputs + derived }
}

pub fn determinant(size: Int) -> Formula {
  all = List.filled_by(size, at => at)
  outputs: List<Polynomial> = [minor(size, all, all)]
  Formula { name: "{size}x{size} determinant", variable_count: size * size, outputs }
}

pub fn determinant_and_adjugate(size: Int) -> Formula {
  all = List.filled_by(size, at => at)
  var formula = determinant(size)
  formula.name += " and adjugate"
  for column in all {
    for row in all {
      terms = minor(size, all.filter(at => at != row), all.filter(at => at != column))
      formula.outputs.push(scaled(terms, if (row + column) % 2 == 0 { 1 } else { -1 }))
    }
  }

  formula
}

// allow(deep-input): it goes one level deeper for each column.
fn minor(size: Int, rows: [Int], columns: [Int]) -> Polynomial {
  decreases columns.size

  if columns.is_empty() { return constant(size * size, 1) }

  var terms = Polynomial()
  for at, column in columns {
    entry = variable(size * size, rows[0] * size + column)
    rest = minor(size, rows[1..], columns[..at] + columns[at + 1..])
    terms += scaled(product(entry, rest), if at % 2 == 0 { 1 } else { -1 })
  }

  terms
}

// Each of some points less the last one, an axis at a time.
pub fn differences(dimensions: Size) -> List<Polynomial> {
  (count, last) = (dimensions * (dimensions + 2), dimensions * (dimensions + 1))
  List.filled_by(last, at => difference(count, at, last + at % dimensions))
}

// Whether the last point is inside the circle or the sphere through the others. Each row of this
// determinant has a point's differences, and then the sum of their squares.
pub fn in_sphere(dimensions: Size) -> Formula {
  count = dimensions * (dimensions + 2)
  entries = differences(dimensions)
    .chunks(dimensions)
    .list()
    .flat_map(row => { row + [row.flat_map(each => product(each, each))] })

  terms = determinant(dimensions + 1).outputs[0].flat_map(term => {
    var expanded = constant(count, term.coefficient)
    for at, entry in entries {
      if term.exponents[at] > 0 { expanded = product(expanded, entry) }
    }

    expanded
  })

  Formula {
    name: "in-sphere test in {dimensions}D",
    variable_count: count,
    outputs: [horner.collect(terms)],
  }
}

// The position and orientation of an arm's hand. Each joint has a cosine, a sine and a length, and
// is at right angles to the one before.
pub fn robot_arm(joints: Int) -> Formula {
  count = 3 * joints
  var outputs = List<Polynomial>()
  for axis in 0..3 {
    var x = constant(count, Int(axis == 0)), y = constant(count, Int(axis == 1))
    var z = constant(count, Int(axis == 2)), position = Polynomial()
    for joint in 0..joints {
      (cos, sin) = (variable(count, 3 * joint), variable(count, 3 * joint + 1))
      across = product(x, sin) + scaled(product(y, cos), -1)
      x = product(x, cos) + product(y, sin)
      y = replace(edit z, across)
      position += product(x, variable(count, 3 * joint + 2))
    }

    outputs.extend([x, y, z, position])
  }

  Formula { name: "{joints}-joint robot arm", variable_count: count, outputs }
}

// The same, and how the position moves as each joint turns.
pub fn robot_arm_and_jacobian(joints: Int) -> Formula {
  var formula = robot_arm(joints)
  formula.name += " and Jacobian"
  for axis in 0..3 {
    position = formula.outputs[4 * axis + 3]
    for joint in 0..joints {
      (cos, sin) = (3 * joint, 3 * joint + 1)
      by_sin = product(derivative(position, sin), variable(3 * joints, cos))
      by_cos = product(derivative(position, cos), variable(3 * joints, sin))
      formula.outputs.push(by_sin + scaled(by_cos, -1))
    }
  }

  formula
}

// A bicubic Bézier patch, in u, v and its 16 control points.
pub fn bezier_patch() -> Formula {
  var terms = Polynomial()
  for at in 0..16 {
    weight = product(bernstein(0, at / 4), bernstein(1, at % 4))
    terms += product(weight, variable(18, 2 + at))
  }

  Formula { name: "Bézier patch", variable_count: 18, outputs: [terms] }
}

fn bernstein(parameter: Int, index: Int) -> Polynomial {
  t = variable(18, parameter)
  var terms = constant(18, if index is 0 | 3 { 1 } else { 3 })
  for _ in 0..index { terms = product(terms, t) }
  for _ in index..3 { terms = product(terms, constant(18, 1) + scaled(t, -1)) }
  terms
}

// Every term up to a degree, with unrelated coefficients, as a least-squares fit has.
pub fn fitted(variable_count: Size, degree: Int) -> Formula {
  var rng = random.new(1), linear = constant(variable_count, 1), terms = copy linear
  for index in 0..variable_count { linear += variable(variable_count, index) }
  for _ in 0..degree {
    terms = product(terms, linear).map(term => Term(1, term.exponents))
  }

  for edit term in terms { term.coefficient = rng.between(2, 1 << 40) }
  Formula { name: "degree {degree} fit in {variable_count}", variable_count, outputs: [terms] }
}

// The same in one variable, which is much quicker to make.
pub fn series(term_count: Size) -> Formula {
  var rng = random.new(4)
  terms = List.filled_by(term_count, at => Term(rng.between(2, 1 << 40), [u32(at)]))
  Formula { name: "series of {term_count}", variable_count: 1, outputs: [terms] }
}

// Gives each term an unrelated coefficient, of either sign.
pub fn with_measured_coefficients(formula: Formula) -> Formula {
  var rng = random.new(5)
  outputs = formula.outputs.map(terms => terms.map(term => {
    Term(rng.between(2, 1 << 40) * (2 * rng.below(2) - 1), term.exponents)
  }))

  Formula { ..formula, outputs }
}

pub fn Formula.in_floats(self, scale: F64) -> List<List<Term<F64>>> {
  @outputs.map(terms => terms.map(term => Term(F64(term.coefficient) * scale, term.exponents)))
}

pub fn random_terms(
  edit rng: random.Rng,
  variable_count: Size,
  term_count: Size,
  degree: Int,
) -> Polynomial {
  horner.collect(List.filled_by(term_count, _ => {
    var exponents = List.filled(variable_count, u32(0))
    for _ in 0..rng.between(1, degree) { exponents[rng.below(variable_count)] += 1 }
    Term(rng.between(1, 9) * (2 * rng.below(2) - 1), exponents)
  }))
}

pub fn scattered(variable_count: Size, term_count: Size, degree: Int) -> Formula {
  var rng = random.new(2)
  outputs: List<Polynomial> = [random_terms(edit rng, variable_count, term_count, degree)]
  Formula { name: "random, degree {degree} in {variable_count}", variable_count, outputs }
}

// A sum of products, each of three brackets of four terms.
pub fn hidden_products(variable_count: Size, count: Int) -> Formula {
  var rng = random.new(3), terms = Polynomial()
  for _ in 0..count {
    var expanded = constant(variable_count, 1)
    for _ in 0..3 {
      expanded = product(expanded, random_terms(edit rng, variable_count, 4, 2))
    }

    terms += expanded
  }

  Formula { name: "{count} hidden products", variable_count, outputs: [horner.collect(terms)] }
}

// Each term has all of the variables but one, as the derivative of a long product does.
pub fn all_but_one(variable_count: Size) -> Formula {
  terms = List.filled_by(variable_count, missing => {
    Term(1, List.filled_by(variable_count, at => u32(at != missing)))
  })

  Formula { name: "all but one of {variable_count}", variable_count, outputs: [terms] }
}

// Returns each p(k) = m₁p(k - 1) + m₂p(k - 2) + … + the kth input, where the m's are the
// multipliers.
pub fn recurrence(multipliers: [Polynomial], inputs: [Polynomial]) -> List<Polynomial> {
  var steps = List<Polynomial>()
  for input in inputs {
    var terms = copy input
    for back, multiplier in multipliers.first_items(steps.size) {
      terms += product(multiplier, steps[steps.size - 1 - back])
    }

    steps.push(horner.collect(terms))
  }

  steps
}

// The same, where the multipliers are numbers, and each input is a variable of its own.
pub fn linear_recurrence(weights: [Int], step_count: Size) -> List<Polynomial> {
  inputs = List.filled_by(step_count, at => variable(step_count, at))
  recurrence(weights.map(weight => constant(step_count, weight)), inputs)
}

// A drawn recurrence, with its steps and multipliers to offer. Each step uses the one before and an
// earlier one, times a number, a variable or a bracket. Fifty of them fit in an Int.
pub fn any_recurrence(seed: Int, step_count: Size) -> (Formula, List<Polynomial>) {
  var rng = random.new(seed)
  count = step_count + 1
  (x, one) = (variable(count, step_count), constant(count, 1))
  choices = [one, scaled(one, -1), x, scaled(one, 2), x + one, x + scaled(one, -1)]
  skipped = List.filled(rng.below(2), Polynomial())
  multipliers = [choices[rng.below(6)]] + skipped + [choices[rng.below(3)]]
  has_own_inputs = rng.below(3) > 0 or not multipliers.any(terms => terms.has(x[0]))
  inputs = List.filled_by(step_count, at => if has_own_inputs { variable(count, at) } else { one })

  steps = recurrence(multipliers, inputs)
  outputs = steps.last_items([2, step_count][rng.below(2)])
  (Formula { name: "recurrence {seed}", variable_count: count, outputs }, steps + multipliers)
}

// The outputs (a₁ - b₁)⁴ + 1, (a₂ - b₂)⁴ + 1, …, and their differences.
pub fn fourth_powers(output_count: Size) -> (Formula, List<Polynomial>) {
  count = 2 * output_count
  sums = List.filled_by(output_count, at => difference(count, 2 * at, 2 * at + 1))
  outputs = sums.map(sum => power(sum, 4) + constant(count, 1))
  (Formula { name: "{output_count} fourth powers", variable_count: count, outputs }, sums)
}

// The force on each mass in a chain of springs, and how far each spring is stretched.
pub fn springs(mass_count: Size) -> (Formula, List<Polynomial>) {
  count = mass_count + 2
  sums = List.filled_by(mass_count + 1, at => difference(count, at + 1, at))
  tensions = sums.map(sum => power(sum, 3) + sum)
  outputs =
    List.filled_by(mass_count, at => horner.collect(tensions[at + 1] + scaled(tensions[at], -1)))
  (Formula { name: "{mass_count} masses", variable_count: count, outputs }, sums)
}

fn difference(variable_count: Size, first: Int, second: Int) -> Polynomial {
  variable(variable_count, first) + scaled(variable(variable_count, second), -1)
}

// The outputs (x - 1)², (x - 2)², ….
pub fn squares(output_count: Size) -> Formula {
  outputs = List.filled_by(output_count, at => power(variable(1, 0) + constant(1, -at - 1), 2))
  Formula { name: "{output_count} squares", variable_count: 1, outputs }
}
