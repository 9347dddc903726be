// Examples of the package's calls, as a user sees them.

import big
import horner { Counts, Term, WrongExponentCount, WrongValueCount }

test "a plan evaluates each polynomial" {
  plan = horner.plan(2, [[Term(3, [2, 1]), Term(-1, [0, 1]), Term(7, [0, 0])], [Term(-1, [1, 0])]])
  expect plan.evaluate([2, 5]) == [62, -2]
  expect plan.map(number => F64(number)).evaluate([0.5, 2.0]) == [6.5, -0.5]
}

test "the count before is of squaring, with 1, -1 and 0 free" {
  terms: List<Term<Int>> = [
    Term(5, [7, 2]),
    Term(-1, [8, 0]),
    Term(1, [1, 1]),
    Term(9, [0, 0]),
    Term(0, [5, 5]),
  ]
  expect horner.plan(2, [terms, []]).before == Counts { multiplications: 7 + 3 + 1, additions: 3 }
}

test "a polynomial that's listed twice is worked out once" {
  terms: List<Term<Int>> = [Term(3, [2, 1]), Term(1, [0, 1])]
  plan = horner.plan(2, [terms, terms])
  expect plan.before == Counts { multiplications: 6, additions: 2 }
  expect plan.after() == Counts { multiplications: 3, additions: 1 }
  expect plan.outputs[0] == plan.outputs[1]
  expect plan.evaluate([2, 5]) == [65, 65]
}

test "constants and empty polynomials take no work" {
  plan = horner.plan(0, [[], [Term(1, [])], [Term(-4, [])], [Term(0, [])]])
  expect plan.evaluate([]) == [0, 1, -4, 0]
  expect "{plan.after()}" == "0 multiplications and 0 additions"
  expect horner.plan<Int>(3, []).evaluate([1, 2, 3]).is_empty()
}

test "variables that no term has take no room" {
  expect horner.expand(horner.plan<F64>(1 << 55, [[]])) == [[]]
}

test "x + x isn't made into a multiplication" {
  expect horner.plan(1, [[Term(1, [1]), Term(1, [1])]]).after().multiplications == 0
}

test "a term or a point of the wrong size is refused" {
  for exponents in [List.filled(1, u32(1)), List.filled(3, u32(1))] {
    expect horner.plan(2, [
      [],
      [Term(1, [0, 0]), Term(1, [0, 1]), Term(1, exponents)],
    ]) fails WrongExponentCount { polynomial: 1, term: 2 }
  }

  plan = horner.plan(2, [[Term(1, [1, 0])]])
  expect plan.evaluate([1]) fails WrongValueCount { expected: 2, given: 1 }
  expect plan.evaluate([1, 2, 3]) fails WrongValueCount { expected: 2, given: 3 }
  expect plan.evaluate_many(2, [1, 2, 3]) fails WrongValueCount { expected: 4, given: 3 }
  expect plan.evaluate_many(1, [1, 2, 3]) fails WrongValueCount { expected: 2, given: 3 }
}

test "a failure says how many values are needed" {
  plan = horner.plan(2, [[Term(1, [1, 1])]])
  expect plan.evaluate_many(0, []).is_empty()
  expect plan.evaluate_many(0, [1]) fails WrongValueCount { expected: 0, given: 1 }
  expect plan.evaluate_many(3, [1, 2, 3, 4, 5]) fails WrongValueCount { expected: 6, given: 5 }

  expect "{WrongValueCount { expected: 0, given: 1 }}" == "the plan was given 1 value, but needs 0"
  expect "{WrongValueCount { expected: 6, given: 5 }}" == "the plan was given 5 values, but needs 6"
}

test "a failure says which term is the wrong size, even if it's 0" {
  second: List<Term<Int>> = [Term(1, [1, 0]), Term(1, [0, 1]), Term(each(0, 1), [1])]
  expect horner.plan(2, [[Term(1, [1, 1])], second]) fails WrongExponentCount {
    polynomial: 1,
    term: 2,
  }

  expect "{WrongExponentCount { polynomial: 1, term: 2 }}"
    == "term 2 of polynomial 1 doesn't have one exponent for each variable"
}

test "many points can be evaluated in a type that owns memory, or with no variables" {
  plan = horner.plan(1, [[Term(1, [70]), Term(-1, [0])]]).map(big.Integer.from_int)
  points = List.filled_by(40, big.Integer.from_int)
  expect plan.evaluate_many(40, points) == points.map(x => x.pow(70).sub_int(1))
  expect horner.plan(0, [[Term(7, [])]]).evaluate_many(40, []) == List.filled(40, 7)
}

test "a listing shows a negation, and outputs that need no steps" {
  plan = horner.plan(1, [[Term(-1, [1])], [Term(1, [1])], []])
  expect plan.listing(["x"]) == "t0 = -x\nout0 = t0\nout1 = x\nout2 = 0"
}

test "a listing's own names don't clash with the variables'" {
  plan = horner.plan(2, [[Term(1, [2, 1])], [Term(1, [1, 0])]])
  expect plan.listing(["t0", "t1"]) == "t_0 = t0 * t0\nt_1 = t_0 * t1\nout0 = t_1\nout1 = t0"
  expect plan.listing(["out0", "y"]) == "t0 = out0 * out0\nt1 = t0 * y\nout_0 = t1\nout_1 = out0"
}

test "a listing puts brackets around a constant or a name that has several parts" {
  plan = horner.plan(1, [[Term(3, [1])]])
  expect plan.map(n => "{n} + 2i").listing(["z"]) == "t0 = z * (3 + 2i)\nout0 = t0"
  expect plan.listing(["1 - u"]) == "t0 = (1 - u) * 3\nout0 = t0"
}

test "a listing needs no brackets around a plain name or number" {
  name = each("θ₁", "q[2]", "p.x", "cos(a)", "weight1", "t")
  expect horner.plan(1, [[Term(1e-30, [1])]]).listing([name]) == "t0 = {name} * 1e-30\nout0 = t0"
}
