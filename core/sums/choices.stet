// Chooses a form for each output and sum, by planning them. Outputs share their work, so a form
// that loses by itself can win among others. No plan is kept unless it expands to exactly its
// polynomials.

import ../coefficient { Coefficient }
import ../expansion/comparison
import ../sparse
import ../steps { Counts, Draft }
import ../terms { Term }
import ./forms { Choice, Forms, as_collected }

// Changes to a single row are tried until they've had this many terms planned.
const term_budget = 3000

// Which plans may be the answer. Any other can still lead the search to one.
pub type Wanted = any_plan | plan_with_offered_sum

type Chooser<T: Coefficient> {
  forms: read Forms<T>,
  outputs: List<Size>,
  polynomials: [List<Term<T>>],
  wanted: Wanted,
  cost_to_beat: Counts,
  best: Draft<T>? = none,
  costs: Map<Choice, Counts?> = Map(),
  budget: Int = term_budget,
}

// Returns the cheapest plan that it finds, if that beats the cost.
pub fn cheapest<T: Coefficient>(
  forms: Forms<T>,
  polynomials: [List<Term<T>>],
  cost_to_beat: Counts,
  wanted: Wanted,
) -> Draft<T>? {
  if not forms.rows[..forms.output_count].any(row => row.has_other_forms()) { return none }

  outputs = List<Size>.filled_by(forms.output_count, row => row)
  var chooser = Chooser { forms, outputs, polynomials, wanted, cost_to_beat }

  // The polynomials as they stand have already been planned.
  chooser.costs[Choice.filled(forms.rows.size, as_collected)] = cost_to_beat
  starts = starting_choices(forms, polynomials)
    .filter_map(choice => { (try chooser.cost_of(choice), choice) })

  // Every start is planned, so the budget is only for improving them.
  chooser.budget = term_budget
  for (cost, choice) in starts.sorted() { chooser.improve(choice, cost) }
  chooser.best
}

// The first start has each output's best form by itself. Forms that were found in the same way tend
// to have work in common, so each of the other starts favors one way.
fn starting_choices<T: Coefficient>(forms: Forms<T>, polynomials: [List<Term<T>>]) -> List<Choice> {
  alone = best_forms_alone(forms, polynomials)
  var starts: List<Choice> = [alone]
  for way in forms.ways {
    starts.push_unique(
      Choice.filled_by(alone.size, row => forms.rows[row].form_found_by(way) else alone[row])
    )
  }

  starts
}

// Gives each output the form that's cheapest if it's planned by itself, with its sums as collected.
fn best_forms_alone<T: Coefficient>(forms: Forms<T>, polynomials: [List<Term<T>>]) -> Choice {
  var choice = Choice.filled(forms.rows.size, as_collected)

  // The other starts try each form of a single output anyway.
  if forms.output_count == 1 { return choice }

  for row in 0..forms.output_count {
    if not forms.rows[row].has_other_forms() { continue }

    var best = as_collected, cost_to_beat: Counts? = none
    for form in 0..forms.rows[row].forms.size {
      choice[row] = form
      draft = forms.plan(choice, [row])
      cost = steps.count(draft.steps)
      if cost_to_beat is some(least) and cost >= least { continue }
      if is_exact(forms, draft, polynomials[row..row + 1]) { (best, cost_to_beat) = (form, cost) }
    }

    choice[row] = best
  }

  choice
}

// Changes one row at a time, for as long as that helps.
fn Chooser.improve(edit self, start: Choice, start_cost: Counts) {
  var choice = copy start, cost = start_cost
  loop {
    cost_before = cost
    for row in @rows_used(choice) {
      for form in 0..@forms.rows[row].forms.size {
        if @budget <= 0 { return }
        if form == choice[row] { continue }

        previous = replace(edit choice[row], form)
        if @cost_of(choice) is some(found) and found < cost {
          cost = found
        } else {
          choice[row] = previous
        }
      }
    }

    if cost == cost_before { return }
  }
}

fn Chooser.rows_used(self, choice: Choice) -> List<Size> {
  @outputs + @forms.sums_used(choice, @outputs)
}

// Plans a choice, unless it has been already. It returns none if the plan is found to be inexact.
fn Chooser.cost_of(edit self, choice: Choice) -> Counts? {
  if @costs.get(choice) is some(known) { return known }

  @budget -= @effort_to_plan(choice)
  cost = @keep_if_best(choice, @forms.plan(choice, @outputs))
  @costs[choice] = cost
  cost
}

fn Chooser.effort_to_plan(self, choice: Choice) -> Int {
  @rows_used(choice).sum(row => {
    @forms.rows[row].forms[choice[row]].sum(term => sparse.effort(term.powers))
  })
}

// Returns the plan's cost, or none if it would be the best but isn't exact. Checking is slow, so no
// other plan is checked.
fn Chooser.keep_if_best(edit self, choice: Choice, take draft: Draft<T>) -> Counts? {
  cost = steps.count(draft.steps)
  if cost >= @cost_to_beat or not @is_wanted(choice) { return cost }
  if not is_exact(@forms, draft, @polynomials) { return none }

  (@best, @cost_to_beat) = (draft, cost)
  cost
}

fn Chooser.is_wanted(self, choice: Choice) -> Bool {
  match @wanted {
    :any_plan => true
    :plan_with_offered_sum => @forms.uses_offered_sum(choice, @outputs)
  }
}

fn is_exact<T: Coefficient>(
  forms: Forms<T>,
  draft: Draft<T>,
  polynomials: [List<Term<T>>],
) -> Bool {
  plan = steps.new_plan(forms.variable_count, draft, steps.count(draft.steps))
  comparison.expands_to(plan, polynomials)
}
