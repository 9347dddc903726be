// Plans with the sums that expanding hid.

import big
import ./choices
import ./coefficient { Coefficient }
import ./forms { Forms }
import ./monomial { Power }
import ./offered { Options }
import ./roots { Root }
import ./sparse { Polynomial, SparseTerm }
import ./steps { Counts, Draft }
import ./terms { Term }

// However short an output is, its search with offered sums gets an equal share of this budget.
const shared_budget = 300_000

// Returns a plan that uses powers of sums or the offered sums, if it finds one that beats the cost.
pub fn plan<T: Coefficient>(
  variable_count: Size,
  polynomials: [List<Term<T>>],
  sums: [List<Term<T>>],
  cost_to_beat: Counts,
) -> Draft<T>? {
  var forms = Forms<T> { variable_count, output_count: polynomials.size, rows: [] }
  for polynomial in polynomials { forms.rows.push([sparse.collect(polynomial)]) }
  options = add_sums(edit forms, sums)
  if forms.offered_count == 0 and not sums.is_empty() { return none }

  add_powers(edit forms)
  if forms.offered_count > 0 { add_divided_forms(edit forms, options) }

  choices.cheapest(forms, polynomials, cost_to_beat)
}

// Smaller sums go first, so that larger ones can be written with them.
fn add_sums<T: Coefficient>(edit forms: Forms<T>, sums: [List<Term<T>>]) -> Options<T> {
  var usable =
    terms.distinct_sums(sums).map(sum => sparse.collect(sum)).filter(sum => offered.is_usable(sum))
  usable.sort_by(sum => sparse.bulk(sum))
  for sum in usable { _ = forms.add_sum(sum) }
  forms.offered_count = usable.size
  offered.options(usable, forms.variable_count)
}

// Adds forms that use the offered sums, to the outputs and to the sums that any form then has. A
// sum only uses earlier ones, so the last goes first.
fn add_divided_forms<T: Coefficient>(edit forms: Forms<T>, options: Options<T>) {
  var wanted = Set<Size>()
  for row in 0..forms.output_count {
    divide_row(edit forms, row, options, shared_budget / forms.output_count)
    for form in forms.rows[row] { wanted.extend(forms.sums_in(form)) }
  }

  for row in reverse forms.output_count..forms.rows.size {
    if not wanted.has(row) { continue }

    divide_row(edit forms, row, options, 0)
    for form in forms.rows[row] { wanted.extend(forms.sums_in(form)) }
  }
}

fn divide_row<T: Coefficient>(
  edit forms: Forms<T>,
  row: Size,
  options: Options<T>,
  least_budget: Int,
) {
  collected = forms.rows[row][0]
  related = options.related_to(collected)
  usable = related[..related.partition_point(option => forms.may_use(row, option.divisor.variable))]

  // Each method's form has the same position in every row, whether or not that's a power.
  for at, form in take offered.forms_of(collected, usable, least_budget) {
    is_allowed = row < forms.output_count or offered.can_be_checked(form)
    forms.rows[row].insert(1 + at, if is_allowed { form } else { copy collected })
  }
}

// Adds forms for each output that's one term times a power of a sum.
fn add_powers<T: Coefficient>(edit forms: Forms<T>) {
  var variables = Map<Polynomial<big.Integer>, u32>()
  for row in 0..forms.output_count {
    found = root_of(forms.rows[row][0]) else continue
    for root in found.variants() {
      sum = sparse.convert(root.sum, number => T.from_big_integer(number)) else continue
      number = T.from_big_integer(root.factor.coefficient) else continue
      variable = variables.get_or_insert_by(root.sum, () => forms.add_sum(sum))
      powers = root.factor.powers + [Power { variable, exponent: root.exponent }]
      forms.rows[row].push([SparseTerm { coefficient: number, powers }])
    }
  }
}

fn root_of<T: Coefficient>(polynomial: Polynomial<T>) -> Root? {
  if polynomial.size.any_below(at => sparse.has_like_term(polynomial, at)) { return none }
  roots.find(try sparse.convert(polynomial, number => number.to_big_integer()))
}
