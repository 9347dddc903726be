// Polynomials whose best form is known, and how close the planner comes.

import horner { Counts }
import /fixtures/formulas
import /fixtures/arithmetic { converted }
import ./models { fraction }
import ./written { expand, expand_each }

const letters = "abcdefghijklmnopqrstuvwxyz"

// Returns the plan's multiplications and additions.
fn cost(outputs: [Text]) -> (Int, Int) {
  plan = horner.plan(letters.size, expand_each(letters, outputs, number => number))
  (plan.after().multiplications, plan.after().additions)
}

test "one variable gets Horner's rule" {
  expect cost(["2 + 3x + 5xx + 7xxx + 11xxxx"]) == (4, 4)
  expect cost(["2 + 3xx + 5xxxx + 7xxxxxx"]) == (4, 3)
}

test "common factors are pulled out" {
  expect cost(["abx + aby + abz"]) == (2, 2)
  expect cost(["5x - 5y + 5z + 2w"]) == (2, 3)
  expect cost(["xy + xxyy + xxxyyy"]) == (3, 2)
}

// Each term is expanded by itself, or the like ones would be added up before the planner saw them.
test "like terms are collected first" {
  terms = ["2xy", "3xy", "ab", "-ab"].flat_map(term => expand(letters, term))
  expect horner.plan(26, [terms]).after() == Counts { multiplications: 2, additions: 0 }
}

test "outputs share a bracket, whatever its sign" {
  expect cost(["xab - xcd", "ycd - yab"]) == (4, 1)
}

test "a sign is absorbed by a subtraction where there is one" {
  plan = horner.plan(26, [expand(letters, each("xa - xb", "xb - xa"))])
  expect not plan.steps.any(step => step is :negate(_))
}

test "outputs share a chain of powers" {
  expect cost(["xx", "xxx", "xxxxx", "xxxxxxxx", "xxxxxxxxxxxxx"]) == (5, 0)
}

test "a coefficient goes before the variables if that saves more" {
  expect cost(["3ax + 3bx + 3cy + 3dy + 5e"]) == (4, 4)
}

test "a variable is preferred if it leaves a bracket that's already needed" {
  expect cost(["ua + ub", "ax + bx + ay"]) == (3, 2)
  expect cost(["ux + uy", "ax + bx + ay"]) == (3, 2)
}

test "a bracketed sum is pulled out" {
  expect cost(["ax + ay + bx + by"]) == (1, 2)
  expect cost(["ax - ay + az - bx + by - bz + cx - cy + cz + w"]) == (1, 5)
  expect cost(["ax + ay + bx + by + 3cu + 3cv + 5du + 5dv"]) == (4, 5)
  expect cost(["1 + a + b + ab + c + ac + bc + abc"]) == (2, 3)
}

test "terms that nearly make a product are left alone" {
  expect cost(["ax + ay + bx - by"]) == (2, 3)
}

// Working out each minor once takes n(2^(n - 1) - 1) multiplications.
test "a determinant's minors are shared" {
  formula = formulas.determinant(5)
  expect horner.plan(formula.variable_count, formula.outputs).after().multiplications == 5 * 15
}

test "brackets are found through their multiples" {
  // These are (2a + 3b)(5x + 7y), (6a + 10b)(x + y) and (2a + 4b + 3c)(x - 2y).
  expect cost(["10ax + 14ay + 15bx + 21by"]) == (5, 2)
  expect cost(["6ax + 6ay + 10bx + 10by"]) == (3, 2)
  expect cost(["2ax - 4ay + 4bx - 8by + 3cx - 6cy"]) == (5, 3)
}

test "float brackets are only found where the product is exact" {
  terms = expand(letters, "10ax + 14ay + 15bx + 21by")
  eighths = converted(terms, number => F32(number) / 8.0)
  expect horner.plan(26, [eighths]).after() == Counts { multiplications: 5, additions: 2 }

  hundredths = converted(terms, number => F64(number) / 100.0)
  expect horner.plan(26, [hundredths]).after() == Counts { multiplications: 6, additions: 3 }
}

test "a float is only split into factors if it's a multiple of 1/256" {
  (divisor, multiplications, additions, value) =
    each((256.0, 5, 2, 1.34375), (512.0, 6, 3, 0.671875))
  plan = horner.plan(4, expand_each("abxy", ["10ax + 14ay + 15bx + 21by"], n => F64(n) / divisor))
  expect plan.after() == Counts { multiplications, additions }
  expect plan.evaluate([1.0, 2.0, 3.0, 4.0]) == [value]
}

test "long products share their tails" {
  formula = formulas.all_but_one(40)
  expect horner.plan(40, formula.outputs).after().multiplications == 2 * (40 - 2)
}

test "a user's type that can divide gets its brackets found too" {
  terms = converted(expand(letters, "10ax + 14ay + 15bx + 21by"), fraction)

  // Division lets one bracket have a coefficient of 1, which is free.
  expect horner.plan(26, [terms]).after() == Counts { multiplications: 4, additions: 2 }
}

// Written as products, these would take about 150 multiplications. Horner's rule alone takes 609.
test "products are recovered from hundreds of terms" {
  formula = formulas.hidden_products(20, 8)
  expect horner.plan(formula.variable_count, formula.outputs).after().multiplications <= 140
}

// Written as products, these would take about 1,000 multiplications.
test "products are recovered from thousands of terms" {
  set_time_limit(120s)
  formula = formulas.hidden_products(60, 62)
  expect horner.plan(formula.variable_count, formula.outputs).after().multiplications <= 1000
}
