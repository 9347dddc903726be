// Plans with the sums that expanding hid.

import big
import ./choices
import ./coefficient { Coefficient }
import ./forms { Forms }
import ./monomial { Power }
import ./roots { Root }
import ./sparse { Polynomial, SparseTerm }
import ./steps { Counts, Draft }
import ./terms { Term }

// Returns a plan that uses sums and expands to exactly the polynomials, if one beats the cost.
pub fn plan<T: Coefficient>(
  variable_count: Size,
  polynomials: [List<Term<T>>],
  cost_to_beat: Counts,
) -> Draft<T>? {
  var forms = Forms<T> { variable_count, output_count: polynomials.size, rows: [] }
  for polynomial in polynomials { forms.rows.push([sparse.collect(polynomial)]) }
  add_powers(edit forms)
  choices.cheapest(forms, polynomials, cost_to_beat)
}

// Adds forms for each output that's one term times a power of a sum.
fn add_powers<T: Coefficient>(edit forms: Forms<T>) {
  var variables = Map<Polynomial<big.Integer>, u32>()
  for row in 0..forms.output_count {
    found = root_of(forms.rows[row][0]) else continue
    for root in found.variants() {
      sum = sparse.convert(root.sum, number => T.from_big_integer(number)) else continue
      number = T.from_big_integer(root.factor.coefficient) else continue
      variable = variables.get_or_insert_by(root.sum, () => forms.add_sum(sum))
      powers = root.factor.powers + [Power { variable, exponent: root.exponent }]
      forms.rows[row].push([SparseTerm { coefficient: number, powers }])
    }
  }
}

fn root_of<T: Coefficient>(polynomial: Polynomial<T>) -> Root? {
  if polynomial.size.any_below(at => sparse.has_like_term(polynomial, at)) { return none }
  roots.find(try sparse.convert(polynomial, number => number.to_big_integer()))
}
