import big

test "like terms are added up, and zeros are left out" {
  terms = [Term(2, [1, 0]), Term(0, [0, 0]), Term(4, [0, 1]), Term(3, [1, 0]), Term(-4, [0, 1])]
  expect collect(terms) == [Term(5, [1, 0])]
}

test "floats are only added if nothing is rounded" {
  expect collect([Term(0.25, [1]), Term(0.5, [1])]) == [Term(0.75, [1])]
  expect collect([Term(0.2, [1]), Term(0.1, [1])]) == [Term(0.1, [1]), Term(0.2, [1])]
  expect collect([Term(1e30, [1]), Term(1.0, [1])]) == [Term(1.0, [1]), Term(1e30, [1])]
  expect collect([Term(1e308, [1]), Term(1e308, [1])]).size == 2
  expect collect([Term(F32(1e9), [1]), Term(F32(1), [1])]).size == 2
  expect collect([Term(-0.0, [1])]).is_empty()
}

test "integers are only added if the sum fits" {
  largest = Int.max_value()
  expect collect([Term(largest, [1]), Term(1, [1])]) == [Term(1, [1]), Term(largest, [1])]

  wide = big.Integer.from_int(largest)
  expect collect([Term(wide, [1]), Term(wide, [1])]) == [Term(wide.mul_int(2), [1])]
}

test "collecting ignores the order, and a second time changes nothing" (drawn: [(F64, Bool)]) {
  terms = drawn.map(((number, has_x)) => Term(number, [if has_x { 1 } else { 0 }]))
  once = collect(terms)
  for again in [collect(terms.reversed()), collect(once)] {
    expect again.map(term => (term.coefficient.bits(), term.exponents))
      == once.map(term => (term.coefficient.bits(), term.exponents))
  }
}

// Adding 0 to a NaN isn't exact, so a zero that stayed in would keep these two apart.
test "a zero doesn't affect whether like terms are added" {
  nan = 0.0 / 0.0
  expect collect([Term(0.0, [1]), Term(nan, [1]), Term(nan, [1])]).size == 1
}

test "like terms are added up if their total is exact, even where a part of it isn't" {
  expect collect([0.1, -0.1, 0.7, -0.7].map(number => Term(number, [1]))).is_empty()
  expect collect([1e16, -1e16, 1.0].map(number => Term(number, [1]))) == [Term(1.0, [1])]

  least = Int.min_value()
  expect collect([5, -1, least].map(number => Term(number, [1]))) == [Term(least + 4, [1])]
}
