// Chooses a form for each output and sum, by planning them. Outputs share their work, so a form
// that loses by itself can win among others. No plan is kept unless it expands to exactly its
// polynomials.

import ./coefficient { Coefficient }
import ./expansion
import ./forms { Choice, Forms }
import ./sparse
import ./steps { Counts, Draft }
import ./terms { Term }

// Changes to a single row are tried until they've had this many terms planned.
const term_budget = 3000

type Chooser<T: Coefficient> {
  forms: read Forms<T>,
  outputs: List<Size>,
  polynomials: [List<Term<T>>],  // There's one for each of those outputs.
  cost_to_beat: Counts?,
  best: Draft<T>? = none,
  costs: Map<Choice, Counts?> = Map(),
  budget: Int = term_budget,
}

// Returns the cheapest plan that it finds, if that beats the cost.
pub fn cheapest<T: Coefficient>(
  forms: Forms<T>,
  polynomials: [List<Term<T>>],
  cost_to_beat: Counts,
) -> Draft<T>? {
  // Equal forms all go by the position of the first, so that none is planned twice.
  options = forms.rows.map(row => row.map(form => {
    Size(row.find_where(other => sparse.are_same(form, other)) else panic("a form is in its row"))
  }))

  if options[..forms.output_count].all(row => row.all(form => form == 0)) { return none }

  outputs = List<Size>.filled_by(forms.output_count, row => row)
  var chooser = Chooser { forms, outputs, polynomials, cost_to_beat }

  // The polynomials as they stand have already been planned.
  chooser.costs[Choice.filled(options.size, 0)] = cost_to_beat
  starts = starting_choices(forms, options, polynomials)
    .filter_map(choice => { (try chooser.cost_of(choice), choice) })

  chooser.budget = term_budget
  for (cost, choice) in starts.sorted() { chooser.improve(choice, cost, options) }
  chooser.best
}

// Forms in the same position were made in the same way, and so tend to have work in common. The
// first start has each output's best form by itself, and the others each favor one position.
fn starting_choices<T: Coefficient>(
  forms: Forms<T>,
  options: [List<Size>],
  polynomials: [List<Term<T>>],
) -> List<Choice> {
  var alone = Choice.filled(options.size, 0)
  for row in 0..forms.output_count {
    if forms.output_count == 1 or options[row].all(form => form == 0) { continue }
    choose_alone(forms, edit alone, row, options[row], polynomials[row..row + 1])
  }

  List.filled_by(options.map(row => row.size).max() else 0, position => {
    Choice.filled_by(options.size, row => {
      if options[row].get(position) is some(form) and form != 0 { form } else { alone[row] }
    })
  })
}

// Gives an output its best form. This doesn't remember choices, since each is as long as the rows.
fn choose_alone<T: Coefficient>(
  forms: Forms<T>,
  edit choice: Choice,
  row: Size,
  options: [Size],
  polynomials: [List<Term<T>>],
) {
  var chooser = Chooser { forms, outputs: [row], polynomials, cost_to_beat: none }
  costs = Set.of(options).keys().filter_map(form => {
    choice[row] = form
    (try chooser.plan(choice), form)
  })

  choice[row] = costs.min().map(((_, form)) => form) else 0
}

// Changes one row at a time, for as long as that helps.
fn Chooser.improve(edit self, start: Choice, start_cost: Counts, options: [List<Size>]) {
  var choice = copy start, cost = start_cost
  loop {
    cost_before = cost
    for row in @rows_used(choice) {
      for form in options[row] {
        if @budget <= 0 { return }
        if form == choice[row] { continue }

        previous = replace(edit choice[row], form)
        if @cost_of(choice) is some(found) and found < cost {
          cost = found
        } else {
          choice[row] = previous
        }
      }
    }

    if cost == cost_before { return }
  }
}

fn Chooser.rows_used(self, choice: Choice) -> List<Size> {
  @outputs + @forms.sums_used(choice, @outputs)
}

fn Chooser.cost_of(edit self, choice: Choice) -> Counts? {
  if @costs.get(choice) is some(known) { return known }

  cost = @plan(choice)
  @costs[choice] = cost
  cost
}

// Plans a choice, and keeps the plan if it's the best yet. It returns none if that isn't exact.
fn Chooser.plan(edit self, choice: Choice) -> Counts? {
  draft = @forms.plan(choice, @outputs)
  for row in @rows_used(choice) {
    @budget -= @forms.rows[row][choice[row]].sum(term => sparse.effort(term.powers))
  }

  cost = steps.count(draft.steps)
  if @cost_to_beat is some(least) and cost >= least { return cost }

  // Offering sums mustn't change the plan unless it uses one.
  offered_end = @forms.output_count + @forms.offered_count
  is_whole_plan = @outputs.size == @forms.output_count
  if is_whole_plan
      and @forms.offered_count > 0
      and @forms.sums_used(choice, @outputs).all(row => row >= offered_end) {
    return cost
  }

  if not expansion.expands_to(steps.new_plan(@forms.variable_count, draft, cost), @polynomials) {
    return none
  }

  @best = draft
  @cost_to_beat = cost
  cost
}
