// A listing is read as people and compilers would read it, and has to come to what its plan does.

import horner { Ring }
import random
import ./models { Residue, residue }
import ./samples

// What a name or a constant can be written as. These use the symbols below, so each has a value.
const texts = [
  "x", "t0", "t1", "t12", "t_0", "t__1", "out0", "out1", "out_0", "θ", "7", "-7", "-x", "1 - x",
  "x+θ", "2 * t1", "(t2)", "(x)-(θ)", "3 + 2 * t3",
]

const symbols = ["x", "θ", "t0", "t1", "t2", "t3", "t12", "t_0", "t__1", "out0", "out1", "out_0"]

type Values = Map<Text, Residue>

// Works out a formula with the usual precedence. It reads the tokens from the last in the list.
type Reader { tokens: List<Text>, values: read Values }

fn value_of(formula: Str, values: Values) -> Residue {
  expect not formula.contains("--")  // That's a decrement in C, and a comment in Lua.

  var spaced: Text = formula
  for sign in ["+", "-", "*", "(", ")"] { spaced = spaced.replace(sign, " {sign} ") }

  var reader = Reader { tokens: spaced.words().map(word => "{word}").reversed(), values }
  value = reader.sum()
  expect reader.tokens.is_empty()
  value
}

fn Reader.skips(edit self, token: Str) -> Bool {
  if not (@tokens.last() is some(next) and next == token) { return false }
  @tokens.pop()
  true
}

fn Reader.sum(edit self) -> Residue {
  var total = @product()
  loop {
    if @skips("+") {
      total = total.plus(@product())
    } else if @skips("-") {
      total = total.minus(@product())
    } else {
      return total
    }
  }
}

fn Reader.product(edit self) -> Residue {
  var product = @factor()
  while @skips("*") { product = product.times(@factor()) }
  product
}

fn Reader.factor(edit self) -> Residue {
  if @skips("-") { return residue(0).minus(@factor()) }
  if @skips("(") {
    inside = @sum()
    expect @skips(")")
    return inside
  }

  token = @tokens.pop() else panic("the formula ends too soon")
  if token.to_int() is some(number) { residue(number) } else { @values[token] }
}

test "a listing gives its plan's values, however its names and constants are written" (seed: Int) {
  var rng = random.new(seed)
  var values: Values = Map.of(symbols, symbol => ("{symbol}", residue(rng.below(1 << 30))))
  chosen = List.filled_by(rng.between(1, 5), _ => texts[rng.below(texts.size)])

  formula = samples.any_formula(seed)
  names = List.filled_by(formula.variable_count, _ => chosen[rng.below(chosen.size)])
  plan = horner.plan(formula.variable_count, formula.outputs)
    .map(number => "{texts[number.floor_mod(texts.size)]}")
  point = names.map(name => value_of(name, values))
  expected = plan.map(constant => value_of(constant, values)).evaluate(point)

  var assigned = List<Residue>()
  for line in plan.listing(names).lines() {
    (name, right) = line.cut_text(" = ")
    value = value_of(right else panic("a line is an assignment"), values)
    values[name] = value
    assigned.push(value)
  }

  expect assigned.last_items(expected.size) == expected
}
