// A form is a way to write a polynomial in which sums may stand as variables. This plans a choice
// of forms, as ordinary steps that work out each sum once.

import ../coefficient { Coefficient }
import ../planner/planner
import ../planner/writer { Signed, Writer }
import ../sparse { Polynomial }
import ../steps { Draft, Slot, Step }
import ../terms { Term }
import ./division { Method }

// How a form was found: by dividing by the offered sums, or as one of the variants of a power.
pub type Way = divided(Method) | power(Size)

// Which of a row's forms is meant.
pub type FormId = Size

// Every row has this form, which is its polynomial with no sums.
pub const as_collected: FormId = 0

// Which form each row takes.
pub type Choice = List<FormId>

pub type Role = output | offered_sum | root_of_power

// The different forms of one polynomial. Several ways can find the same form.
pub type Row<T: Owned> {
  role: Role,
  pub readonly forms: List<Polynomial<T>>,
  found: List<(Way, FormId)> = [],
}

pub fn Row.has_other_forms(self) -> Bool { @forms.size > 1 }

// Returns none if this way found nothing but the polynomial as it was.
pub fn Row.form_found_by(self, way: Way) -> FormId? {
  @found.first_where(((other, _)) => other == way).map(((_, form)) => form)
}

// There's a row for each output and then for each sum. The sums' variables are numbered after the
// real ones, and a sum only uses the sums before it.
pub type Forms<T: Owned> {
  pub readonly variable_count: Size,
  pub readonly output_count: Size,
  pub readonly rows: List<Row<T>>,
  pub readonly ways: Set<Way> = Set(),  // These are in the order that they were first tried.
}

pub fn Forms.new<T: Coefficient>(variable_count: Size, polynomials: [List<Term<T>>]) -> Forms<T> {
  rows = polynomials.map(terms => Row<T> { role: :output, forms: [sparse.collect(terms)] })
  Forms { variable_count, output_count: polynomials.size, rows }
}

// Returns the variable that stands for the sum.
pub fn Forms.add_sum(edit self, role: Role, take sum: Polynomial<T>) -> u32 {
  @rows.push(Row { role, forms: [sum] })
  u32(@variable_count + @rows.size - 1 - @output_count)
}

// A row only holds a form once, so that it isn't planned twice.
pub fn Forms.add_form<T: Coefficient>(edit self, row: Size, way: Way, take form: Polynomial<T>) {
  @ways.add(way)
  edit held = @rows[row]
  id = held.forms.find_where(other => sparse.are_same(form, other)) else held.forms.size
  if id == held.forms.size { held.forms.push(form) }
  if id != as_collected { held.found.push((way, id)) }
}

pub fn Forms.may_use(self, row: Size, variable: u32) -> Bool {
  sum = @row_of(variable) else return true
  row < @output_count or sum < row
}

// Returns the rows of the sums that these outputs need, in order.
pub fn Forms.sums_used(self, choice: Choice, outputs: [Size]) -> List<Size> {
  var used = Set<Size>(), waiting = copy outputs
  while waiting.pop() is some(row) {
    for sum in @sums_in(@rows[row].forms[choice[row]]) {
      if used.add(sum) { waiting.push(sum) }
    }
  }

  used.keys().sorted()
}

pub fn Forms.uses_offered_sum(self, choice: Choice, outputs: [Size]) -> Bool {
  @sums_used(choice, outputs).any(row => @rows[row].role == :offered_sum)
}

// Returns the rows of the sums that a form has, once for each term that has them.
pub fn Forms.sums_in(self, form: Polynomial<T>) -> List<Size> {
  form.flat_map(term => term.powers.filter_map(power => @row_of(power.variable)))
}

fn Forms.row_of(self, variable: u32) -> Size? {
  if variable < @variable_count { none } else { Int(variable) - @variable_count + @output_count }
}

// The sums are planned as outputs too, so that they share powers and brackets with the rest.
pub fn Forms.plan<T: Coefficient>(self, choice: Choice, outputs: [Size]) -> Draft<T> {
  used = @sums_used(choice, outputs)
  polynomials = (used + outputs).map(row => {
    var form = sparse.in_standard_order(@rows[row].forms[choice[row]])
    for edit term in form {
      for edit power in term.powers {
        sum = @row_of(power.variable) else continue
        power.variable = u32(@variable_count + rank_of(sum, used))
      }
    }

    form
  })

  inner: List<Size> = @sums_used(choice, used).map(sum => rank_of(sum, used))
  planner.plan_sparse(polynomials, draft => substitute(draft, @variable_count, used.size, inner))
}

fn rank_of(sum: Size, used: [Size]) -> Size { used.partition_point(other => other < sum) }

// Puts the first few outputs in place of the variables that stand for them, and keeps the others.
// `inner` has the positions of those that other sums use.
fn substitute<T: Coefficient>(
  draft: Draft<T>,
  variable_count: Size,
  sum_count: Size,
  inner: [Size],
) -> Draft<T> {
  // A step has to wait for the last of the sums that it uses.
  var sums_needed = List.filled(draft.steps.size, 0)
  for slot, step in draft.steps {
    if step is :variable(index) { sums_needed[slot] = max(index + 1 - variable_count, 0) }
    step.each_operand(operand => sums_needed[slot] = max(sums_needed[slot], sums_needed[operand]))
  }

  var writer = Writer<T>.new(), written = Map<Slot, Slot>()
  for slot in List<Slot>.filled_by(draft.steps.size, at => at).sorted_by(at => sums_needed[at]) {
    written[slot] = match draft.steps[slot] {
      :variable(index) if index < variable_count => writer.variable(index)
      :variable(index) => written[draft.outputs[index - variable_count]]
      :constant(index) => writer.constant(draft.constants[index])
      :add(a, b) => writer.write(:add(min(written[a], written[b]), max(written[a], written[b])))
      :subtract(a, b) => writer.write(:subtract(written[a], written[b]))
      :multiply(a, b) => writer.multiply(written[a], written[b])
      :negate(a) => writer.write(:negate(written[a]))
    }
  }

  outputs = draft.outputs.map(slot => written[slot])
  results = outputs[sum_count..].map(slot => Signed { slot, is_negative: false })
  Draft { ..writer.finish(results), inner_sums: inner.map(at => outputs[at]) }
}
