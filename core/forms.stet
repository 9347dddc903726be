// A form is a way to write a polynomial in which sums may stand as variables. This plans a choice
// of forms, as ordinary steps that work out each sum once.

import ./coefficient { Coefficient }
import ./nested
import ./one_by_one
import ./sparse { Polynomial }
import ./steps { Draft, Slot, Step }
import ./writer { Signed, Writer }

// There's a row for each output and then for each sum, and its first form has no sums. The sums'
// variables are numbered after the real ones, and a sum only uses the sums before it.
pub data Forms<T: Owned> {
  variable_count: Size,
  output_count: Size,
  offered_count: Size = 0,  // These are the first of the sums.
  rows: List<List<Polynomial<T>>>,
}

// Which form each row takes.
pub type Choice = List<Size>

// Returns the variable that stands for the sum.
pub fn Forms.add_sum(edit self, take sum: Polynomial<T>) -> u32 {
  @rows.push([sum])
  u32(@variable_count + @rows.size - 1 - @output_count)
}

pub fn Forms.may_use(self, row: Size, variable: u32) -> Bool {
  sum = @row_of(variable) else return true
  row < @output_count or sum < row
}

// Returns the rows of the sums that these outputs need, in order.
pub fn Forms.sums_used(self, choice: Choice, outputs: [Size]) -> List<Size> {
  var used = Set<Size>(), waiting = copy outputs
  while waiting.pop() is some(row) {
    for sum in @sums_in(@rows[row][choice[row]]) {
      if used.add(sum) { waiting.push(sum) }
    }
  }

  used.keys().sorted()
}

// Returns the rows of the sums that a form has, once for each term that has them.
pub fn Forms.sums_in(self, form: Polynomial<T>) -> List<Size> {
  form.flat_map(term => term.powers.filter_map(power => @row_of(power.variable)))
}

fn Forms.row_of(self, variable: u32) -> Size? {
  if variable < @variable_count { none } else { Int(variable) - @variable_count + @output_count }
}

// The sums are planned as outputs too, so that they share powers and brackets with the rest.
pub fn Forms.plan<T: Coefficient>(self, choice: Choice, outputs: [Size]) -> Draft<T> {
  used = @sums_used(choice, outputs)
  polynomials = (used + outputs).map(row => {
    var form = sparse.in_standard_order(@rows[row][choice[row]])
    for edit term in form {
      for edit power in term.powers {
        sum = @row_of(power.variable) else continue
        power.variable = u32(@variable_count + rank_of(sum, used))
      }
    }

    form
  })

  inner: List<Size> = @sums_used(choice, used).map(sum => rank_of(sum, used))

  // Factoring can lose. For instance, x¹⁶ + x takes 4 multiplications, and x(x¹⁵ + 1) takes 6.
  steps.cheaper(
    substitute(nested.plan_sparse(polynomials), @variable_count, used.size, inner),
    substitute(one_by_one.plan_sparse(polynomials), @variable_count, used.size, inner),
  )
}

fn rank_of(sum: Size, used: [Size]) -> Size { used.partition_point(other => other < sum) }

// Puts the first few outputs in place of the variables that stand for them, and keeps the others.
// `inner` has the positions of those that other sums use.
fn substitute<T: Coefficient>(
  draft: Draft<T>,
  variable_count: Size,
  sum_count: Size,
  inner: [Size],
) -> Draft<T> {
  // A step has to wait for the last of the sums that it uses.
  var sums_needed = List.filled(draft.steps.size, 0)
  for slot, step in draft.steps {
    if step is :variable(index) { sums_needed[slot] = max(index + 1 - variable_count, 0) }
    step.each_operand(operand => sums_needed[slot] = max(sums_needed[slot], sums_needed[operand]))
  }

  var writer = Writer<T>.new(), written = Map<Slot, Slot>()
  for slot in List<Slot>.filled_by(draft.steps.size, at => at).sorted_by(at => sums_needed[at]) {
    written[slot] = match draft.steps[slot] {
      :variable(index) if index < variable_count => writer.variable(index)
      :variable(index) => written[draft.outputs[index - variable_count]]
      :constant(index) => writer.constant(draft.constants[index])
      :add(a, b) => writer.write(:add(min(written[a], written[b]), max(written[a], written[b])))
      :subtract(a, b) => writer.write(:subtract(written[a], written[b]))
      :multiply(a, b) => writer.multiply(written[a], written[b])
      :negate(a) => writer.write(:negate(written[a]))
    }
  }

  outputs = draft.outputs.map(slot => written[slot])
  results = outputs[sum_count..].map(slot => Signed { slot, is_negative: false })
  Draft { ..writer.finish(results), inner_sums: inner.map(at => outputs[at]) }
}
