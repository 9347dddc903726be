import ../steps { Counts, Draft, Step, new_plan }
import ./comparison { expands_to }

// This is -(x - 3)(x + 3), written by hand.
fn difference_of_squares() -> Plan<Int> {
  steps: List<Step> = [
    :variable(0),
    :constant(0),
    :subtract(0, 1),
    :add(0, 1),
    :multiply(2, 3),
    :negate(4),
  ]

  new_plan(
    1,
    Draft { constants: [3], steps, outputs: [5] },
    Counts { multiplications: 1, additions: 1 },
  )
}

test "brackets are multiplied out, and terms that cancel are dropped" {
  expect expand(difference_of_squares()) == [[Term(9, [0]), Term(-1, [2])]]
}

test "the check refuses any other polynomial" {
  plan = difference_of_squares()
  expect expands_to(plan, [[Term(-1, [2]), Term(9, [0])]])
  expect not expands_to(plan, [[Term(1, [2]), Term(9, [0])]])
  expect not expands_to(plan, [[Term(-1, [3]), Term(9, [0])]])
  expect not expands_to(plan, [[Term(9, [0])]])
  expect not expands_to(plan, [[Term(-1, [2]), Term(9, [0]), Term(1, [3])]])
  expect not expands_to(plan, [[Term(-1, [2]), Term(9, [0])], []])
  expect not expands_to(plan, [])
}

// This is the first constant times a power of a series in x, which has the other constants.
fn power_of_series<T: Coefficient>(constants: [T], exponent: Int) -> Plan<T> {
  var all: List<Step> = [:variable(0), :constant(1)]
  for index in 2..constants.size {
    all.extend([:multiply(0, all.size - 1), :constant(index), :add(all.size, all.size + 1)])
  }

  series = all.size - 1
  for _ in 1..exponent { all.push(:multiply(series, all.size - 1)) }
  all.extend([:constant(0), :multiply(all.size - 1, all.size)])
  draft = Draft { constants, steps: all, outputs: [all.size - 1] }
  new_plan(1, draft, Counts { multiplications: 0, additions: 0 })
}

fn coefficients<T: Coefficient>(plan: Plan<T>) -> List<T> {
  expand(plan)[0].map(term => term.coefficient)
}

test "a high power is multiplied out without listing every path" {
  binomials = coefficients(power_of_series([1, 1, 1], 60))
  expect binomials.size == 61
  expect binomials[30] == 118_264_581_564_861_424
}

test "a product can be too large for the type, if it partly cancels" {
  large = (1 << 60) + 1
  expect coefficients(power_of_series([large, -1, 3, 1], 2)) == [1, 6, 7, -6, 1].map(n => n * large)

  // 4097² needs 25 bits.
  expect coefficients(power_of_series<F32>([1.0, -100.0, 4097.0, 100.0], 2))[2] == 16_765_409.0
}

test "a plan that rounds can be expanded, but doesn't pass the check" {
  (numbers, exponent) = each(([0.1, 1.0, 1.0], 3), ([0.1, 3.0, 1.0], 1), ([1.0, 1.0, 1.0], 60))
  plan = power_of_series(numbers, exponent)
  expect coefficients(plan).size == exponent + 1
  expect not expands_to(plan, expand(plan))
}
