// Plans with the sums that expanding hid. Both searches list forms for each output, and then choose
// among those.

import big
import ../coefficient { Coefficient }
import ../monomial { Power }
import ../sparse { Polynomial, SparseTerm }
import ../steps { Counts, Draft }
import ../terms { Term }
import ./choices
import ./division { Method }
import ./forms { Forms, as_collected }
import ./offered { DivisorIndex }
import ./roots { Root }

// However short an output is, its search with offered sums gets an equal share of this budget.
const shared_budget = 300_000

// Returns a plan in which some outputs are powers of sums, if it finds one that beats the cost.
pub fn plan_with_powers<T: Coefficient>(
  variable_count: Size,
  polynomials: [List<Term<T>>],
  cost_to_beat: Counts,
) -> Draft<T>? {
  var forms = Forms(variable_count, polynomials)
  add_powers(edit forms)
  choices.cheapest(forms, polynomials, cost_to_beat, :any_plan)
}

// Returns a plan that uses an offered sum, and perhaps powers too, if it finds one that beats the
// cost.
pub fn plan_with_offered_sums<T: Coefficient>(
  variable_count: Size,
  polynomials: [List<Term<T>>],
  sums: [List<Term<T>>],
  cost_to_beat: Counts,
) -> Draft<T>? {
  var forms = Forms(variable_count, polynomials)
  divisors = try add_offered_sums(edit forms, sums)
  divide_outputs(edit forms, divisors)
  add_powers(edit forms)
  divide_sums(edit forms, divisors)

  // Offering sums mustn't change the plan unless it uses one.
  choices.cheapest(forms, polynomials, cost_to_beat, :plan_with_offered_sum)
}

// Smaller sums go first, so that larger ones can be written with them. This returns none if no sum
// is usable.
fn add_offered_sums<T: Coefficient>(
  edit forms: Forms<T>,
  sums: [List<Term<T>>],
) -> DivisorIndex<T>? {
  var usable =
    terms.distinct_sums(sums).map(sum => sparse.collect(sum)).filter(sum => offered.is_usable(sum))
  if usable.is_empty() { return none }

  usable.sort_by(sum => sparse.bulk(sum))
  for sum in usable { _ = forms.add_sum(:offered_sum, sum) }
  offered.index_divisors(usable, forms.variable_count)
}

fn divide_outputs<T: Coefficient>(edit forms: Forms<T>, divisors: DivisorIndex<T>) {
  for row in 0..forms.output_count {
    for (method, form) in take divided(forms, row, divisors, shared_budget / forms.output_count) {
      forms.add_form(row, :divided(method), form)
    }
  }
}

// Only the sums that some form has are worth dividing. A sum only uses earlier ones, so the last
// goes first.
fn divide_sums<T: Coefficient>(edit forms: Forms<T>, divisors: DivisorIndex<T>) {
  var wanted = Set<Size>()
  for output in forms.rows[..forms.output_count] {
    for form in output.forms { wanted.extend(forms.sums_in(form)) }
  }

  for row in reverse forms.output_count..forms.rows.size {
    if not wanted.has(row) { continue }

    for (method, form) in take divided(forms, row, divisors, 0) {
      if not offered.can_be_checked(form) { continue }

      wanted.extend(forms.sums_in(form))
      forms.add_form(row, :divided(method), form)
    }
  }
}

// Returns the form that each method finds for a row, with the offered sums that the row may use.
fn divided<T: Coefficient>(
  forms: Forms<T>,
  row: Size,
  divisors: DivisorIndex<T>,
  least_budget: Int,
) -> List<(Method, Polynomial<T>)> {
  collected = forms.rows[row].forms[as_collected]
  related = divisors.related_to(collected)
  usable = related[..related.partition_point(each => forms.may_use(row, each.divisor.variable))]
  offered.forms_of(collected, usable, least_budget)
}

// Adds forms for each output that's one term times a power of a sum.
fn add_powers<T: Coefficient>(edit forms: Forms<T>) {
  var variables = Map<Polynomial<big.Integer>, u32>()
  for row in 0..forms.output_count {
    found = root_of(forms.rows[row].forms[as_collected]) else continue
    var variant: Size = 0
    for root in found.variants() {
      sum = sparse.convert(root.sum, number => T.from_big_integer(number)) else continue
      number = T.from_big_integer(root.factor.coefficient) else continue
      variable = variables.get_or_insert_by(root.sum, () => forms.add_sum(:root_of_power, sum))
      powers = root.factor.powers + [Power { variable, exponent: root.exponent }]
      forms.add_form(row, :power(variant), [SparseTerm { coefficient: number, powers }])
      variant += 1
    }
  }
}

fn root_of<T: Coefficient>(polynomial: Polynomial<T>) -> Root? {
  if polynomial.size.any_below(at => sparse.has_like_term(polynomial, at)) { return none }
  roots.find(try sparse.convert(polynomial, number => number.to_big_integer()))
}
