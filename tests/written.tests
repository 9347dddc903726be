// Expands formulas that are written out, such as "5z(2x - 3y)^4 + 1".

import big { Integer }
import horner { Coefficient, Term }
import /fixtures/arithmetic { converted, times_power }

type Reader { variables: Str, rest: Str }

// Each letter of `variables` is a variable.
pub fn expand(variables: Str, formula: Str) -> List<Term<Int>> {
  converted(
    expand_big(variables, formula),
    number => number.to_int() else panic("{formula} overflows"),
  )
}

pub fn expand_big(variables: Str, formula: Str) -> List<Term<Integer>> {
  unspaced = formula.replace(" ", "")
  var reader = Reader { variables, rest: unspaced }
  reader.sum()
}

pub fn expand_each<T: Coefficient>(
  variables: Str,
  formulas: [Text],
  convert: fn(Int) -> T,
) -> List<List<Term<T>>> {
  formulas.map(formula => converted(expand(variables, formula), convert))
}

// allow(may-not-terminate): it goes one level deeper for each bracket.
fn Reader.sum(edit self) -> List<Term<Integer>> {
  var terms = List<Term<Integer>>()
  while not @rest.is_empty() and not @skip(")") {
    _ = @skip("+")
    sign = if @skip("-") { -1 } else { 1 }
    var addend = @term(sign, none)
    while not @rest.is_empty() and not "+-)".has(@rest[0]) {
      base = @factor()
      addend = times_power(addend, base, if @skip("^") { @number() } else { 1 })
    }

    terms += addend
  }

  horner.collect(terms)
}

fn Reader.factor(edit self) -> List<Term<Integer>> {
  if @skip("(") { return @sum() }
  if @rest[0].is_digit() {
    number = @number()
    return @term(number, none)
  }

  variable = @variables.bytes.find(@rest[0]) else panic("{@rest} doesn't start with a variable")
  @rest = @rest[1..]
  @term(1, variable)
}

fn Reader.term(self, number: Int, variable: Size?) -> List<Term<Integer>> {
  [Term(Integer.from_int(number), List.filled_by(@variables.size, at => u32(variable == at)))]
}

fn Reader.number(edit self) -> Int {
  end = @rest.bytes.find_where(byte => not byte.is_digit()) else @rest.size
  number = @rest[..end].to_int() else panic("{@rest} doesn't start with a number")
  @rest = @rest[end..]
  number
}

fn Reader.skip(edit self, prefix: Str) -> Bool {
  @rest = @rest.strip_prefix(prefix) else return false
  true
}
