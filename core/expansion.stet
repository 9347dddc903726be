// Multiplies a plan back out into terms. It reads only the steps, and knows nothing of how they
// were chosen, so it can serve as the check on the planner.

import ./coefficient { Coefficient, is_same }
import ./monomial { Monomial, Power }
import ./steps { Plan, Slot, count_uses }
import ./terms { Term, collect }

// The sign is kept apart until the end, since the least Int can't be negated even for a moment.
data Piece<T: Owned> { is_negative: Bool, coefficient: T, powers: Monomial }

// Each slot's expansion, which is dropped after its last use.
type Expansions<T: Owned> { pieces: List<List<Piece<T>>>, uses_left: List<Int> }

pub fn expand<T: Coefficient>(plan: Plan<T>) -> List<List<Term<T>>> {
  var done = Expansions<T> { pieces: [], uses_left: count_uses(plan.steps, plan.outputs) }
  for step in plan.steps {
    pieces: List<Piece<T>> = match step {
      :variable(variable) => [positive(T.one(), [Power { variable: u32(variable), exponent: 1 }])]
      :constant(index) => [positive(plan.constants[index], [])]
      :add(a, b) => joined(done.use(a), done.use(b))
      :subtract(a, b) => joined(done.use(a), negated(done.use(b)))
      :multiply(a, b) => multiplied(done.use(a), done.use(b))
      :negate(a) => negated(done.use(a))
    }

    done.pieces.push(pieces)
  }

  plan.outputs.map(slot => collect(done.use(slot).map(piece => piece.term(plan.variable_count))))
}

// Whether the plan expands to exactly these polynomials, once their like terms are collected.
pub fn expands_to<T: Coefficient>(plan: Plan<T>, polynomials: [List<Term<T>>]) -> Bool {
  expanded = expand(plan)
  expanded.size == polynomials.size
    and expanded.size.all_below(at => are_same_terms(expanded[at], collect(polynomials[at])))
}

fn are_same_terms<T: Coefficient>(a: [Term<T>], b: [Term<T>]) -> Bool {
  a.size == b.size and a.size.all_below(at => {
    a[at].exponents == b[at].exponents and is_same(a[at].coefficient, b[at].coefficient)
  })
}

fn Expansions.use<T: Coefficient>(edit self, slot: Slot) -> List<Piece<T>> {
  @uses_left[slot] -= 1
  if @uses_left[slot] == 0 { replace(edit @pieces[slot], []) } else { copy @pieces[slot] }
}

fn positive<T: Owned>(take coefficient: T, take powers: Monomial) -> Piece<T> {
  Piece { is_negative: false, coefficient, powers }
}

// The shorter list is the one that's moved, or a long sum would take quadratic time.
fn joined<T: Owned>(take a: List<Piece<T>>, take b: List<Piece<T>>) -> List<Piece<T>> {
  var longer = take a, shorter = take b
  if longer.size < shorter.size { swap(edit longer, edit shorter) }
  longer.append(shorter)
  longer
}

fn negated<T: Owned>(take pieces: List<Piece<T>>) -> List<Piece<T>> {
  var opposites = take pieces
  for edit piece in opposites { piece.is_negative = not piece.is_negative }
  opposites
}

fn multiplied<T: Coefficient>(left: [Piece<T>], right: [Piece<T>]) -> List<Piece<T>> {
  var pieces = List<Piece<T>>()
  for a in left {
    for b in right {
      pieces.push(Piece {
        is_negative: a.is_negative != b.is_negative,
        coefficient: a.coefficient.times(b.coefficient),
        powers: monomial.product(a.powers, b.powers),
      })
    }
  }

  pieces
}

fn Piece.term<T: Coefficient>(self, variable_count: Size) -> Term<T> {
  coefficient = if @is_negative { T.zero().minus(@coefficient) } else { @coefficient }
  Term(coefficient, monomial.to_exponents(@powers, variable_count))
}
