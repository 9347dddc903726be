import /tests/written { expand }
import ../terms { Term }
import ./helpers { listed }

// The sum is called s, and is led by its term in x.
fn rewritten(formula: Str, sum: Str, method: Method, limit: Int = 10_000) -> List<Term<Int>>? {
  leads = divisors(sparse.collect(expand("xyzs", sum)), 3)
  var budget = limit
  found =
    try rewrite(sparse.collect(expand("xyzs", formula)), leads[leads.size - 1], method, edit budget)
  terms.collect(listed(found, 4))
}

test "each method divides more of a polynomial than the one before" {
  formula = "(x + y)^3 + z(x + y)^2 + zyy + x"
  expect rewritten(formula, "x + y", :without_remainder)
    == expand("xyzs", "sss + z(x + y)^2 + zyy + x")
  expect rewritten(formula, "x + y", :where_smaller) == expand("xyzs", "sss + zss + zyy + x")
  expect rewritten(formula, "x + y", :everywhere) == expand("xyzs", "sss + zss + zyy + s - y")
}

test "a part is left alone if it needs a fraction, overflows or takes too long" {
  part = each("x + y", "{1 << 62}x", "zx^100")
  sum = if part == "zx^100" { "x - y" } else { "2x - 5y" }
  expect rewritten("({sum})^2 + {part}", sum, :everywhere) == expand("xyzs", "ss + {part}")
}

test "there's no result once the budget has run out" {
  expect rewritten("(x + y)^20", "x + y", :everywhere, limit: 100) is none
}

test "a term can't lead if dividing by it might never end" {
  leads = divisors(sparse.collect(expand("xy", "1 + 2xx + 3xy + 4yy")), 2)
  expect leads.map(divisor => divisor.lead.coefficient) == [4, 2]
}
