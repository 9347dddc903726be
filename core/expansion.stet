// Multiplies a plan back out into terms. It reads only the steps, and knows nothing of how they
// were chosen, so it can serve as the check on the planner.
//
// It works down from an output, carrying the monomial that everything below is multiplied by. So
// each term is only written once, however deeply it's nested.

import ./coefficient { Coefficient, is_same, is_zero }
import ./monomial { Power }
import ./span { Span }
import ./steps { Plan, Slot, Step }
import ./terms { Term }

// The steps that are products of variables alone.
type Monomials { spans: List<Span?>, powers: List<Power> }

fn Monomials.new(steps: [Step]) -> Monomials {
  var spans = List<Span?>.filled(steps.size, none), powers = List<Power>()
  for slot, step in steps {
    start = powers.size
    if step is :variable(variable) {
      powers.push(Power { variable: u32(variable), exponent: 1 })
    } else if step is :multiply(a, b) and (spans[a], spans[b]) is (some(left), some(right)) {
      powers.append(monomial.product(left.of(powers), right.of(powers)))
    } else {
      continue
    }

    spans[slot] = Span(start, powers.size)
  }

  Monomials { spans, powers }
}

// A list of tasks stands in for recursion, since the depth can be as great as the degree.
type Task =
  | visit(Slot, Bool)  // The Bool says whether it's negated.
  | divide_by(Span)
  | visit_second_factor(Slot, Size)
  | multiply_out(Size, Size)  // These are where the two factors' pieces start.

// The sign is kept apart until the end, since the least Int can't be negated even for a moment.
data Piece<T: Owned> { is_negative: Bool, term: Term<T> }

type Expander<T: Coefficient> {
  plan: read Plan<T>,
  monomials: read Monomials,
  exponents: List<u32>,
  tasks: List<Task>,
  pieces: List<Piece<T>> = [],
}

pub fn expand<T: Coefficient>(plan: Plan<T>) -> List<List<Term<T>>> {
  monomials = Monomials(plan.steps)
  plan.outputs.map(slot => terms.collect(terms_of(plan, monomials, slot)))
}

// Whether the plan expands to exactly these polynomials, once their like terms are collected.
pub fn expands_to<T: Coefficient>(plan: Plan<T>, polynomials: [List<Term<T>>]) -> Bool {
  monomials = Monomials(plan.steps)
  plan.outputs.size == polynomials.size and polynomials.size.all_below(at => {
    collect_alike(terms_of(plan, monomials, plan.outputs[at]), polynomials[at])
  })
}

fn collect_alike<T: Coefficient>(a: [Term<T>], b: [Term<T>]) -> Bool {
  (left, right) = (terms.collected(a), terms.collected(b))
  left.size == right.size and left.size.all_below(at => {
    left[at].exponents == right[at].exponents
      and is_same(left[at].coefficient, right[at].coefficient)
  })
}

fn terms_of<T: Coefficient>(plan: Plan<T>, monomials: Monomials, slot: Slot) -> List<Term<T>> {
  // A plan with no terms can have more variables than there's room to list exponents for.
  if plan.steps[slot] is :constant(index) and is_zero(plan.constants[index]) { return [] }

  exponents = List.filled(plan.variable_count, u32(0))
  var expander = Expander<T> { plan, monomials, exponents, tasks: [:visit(slot, false)] }
  while expander.tasks.pop() is some(task) { expander.run(task) }

  var expanded = List<Term<T>>()
  expanded.reserve_exact(expander.pieces.size)
  for piece in take expander.pieces {
    Piece { is_negative, term } = take piece
    Term { coefficient: number, exponents: powers } = take term
    expanded.push(Term(if is_negative { T.zero().minus(number) } else { number }, powers))
  }

  expanded
}

fn Expander.run(edit self, task: Task) {
  match task {
    :visit(slot, is_negative) => @visit(slot, is_negative)
    :divide_by(span) => for power in span.of(@monomials.powers) {
      @exponents[power.variable] -= power.exponent
    }
    :visit_second_factor(slot, start) => {
      @tasks.push(:multiply_out(start, @pieces.size))
      @visit(slot, false)
    }
    :multiply_out(start, middle) => @multiply_out(start, middle)
  }
}

fn Expander.visit(edit self, slot: Slot, is_negative: Bool) {
  if @multiply_by(slot) {
    @pieces.push(Piece { is_negative, term: Term(T.one(), @exponents) })
    return
  }

  match @plan.steps[slot] {
    :variable(_) => panic("a variable is a monomial")
    :constant(index) =>
      @pieces.push(Piece { is_negative, term: Term(@plan.constants[index], @exponents) })
    :add(a, b) => @tasks.extend([:visit(a, is_negative), :visit(b, is_negative)])
    :subtract(a, b) => @tasks.extend([:visit(a, is_negative), :visit(b, not is_negative)])
    :negate(a) => @tasks.push(:visit(a, not is_negative))
    :multiply(a, b) => if @multiply_by(a) {
      @tasks.push(:visit(b, is_negative))
    } else if @multiply_by(b) {
      @tasks.push(:visit(a, is_negative))
    } else {
      @tasks.extend([:visit_second_factor(b, @pieces.size), :visit(a, is_negative)])
    }
  }
}

// Multiplies by the step, until the tasks that are added next are done. It returns false if the
// step isn't a monomial.
fn Expander.multiply_by(edit self, slot: Slot) -> Bool {
  span = @monomials.spans[slot] else return false
  for power in span.of(@monomials.powers) { @exponents[power.variable] += power.exponent }
  @tasks.push(:divide_by(span))
  true
}

// Both factors' pieces include the monomial that's being carried, so it's taken off once.
fn Expander.multiply_out(edit self, start: Size, middle: Size) {
  right = @pieces.split_off(middle)
  for a in @pieces.split_off(start) {
    for b in right {
      exponents = List.filled_by(@exponents.size, at => {
        a.term.exponents[at] + (b.term.exponents[at] - @exponents[at])
      })

      term = Term(a.term.coefficient.times(b.term.coefficient), exponents)
      @pieces.push(Piece { is_negative: a.is_negative != b.is_negative, term })
    }
  }
}
