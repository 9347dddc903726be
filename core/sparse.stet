// Polynomials as they're held while sums are looked for in them. A term lists only the variables
// that it has, so a sum can become one more variable without changing the other terms.

import ./coefficient { Coefficient, is_one, is_same, is_zero, split_sign }
import ./monomial { Monomial }
import ./terms { Term }

pub data SparseTerm<T: Owned> { coefficient: T, powers: Monomial }

pub type Polynomial<T: Owned> = List<SparseTerm<T>>

pub fn collect<T: Coefficient>(listed: [Term<T>]) -> Polynomial<T> {
  terms.collected(listed).map(term => {
    SparseTerm { coefficient: term.coefficient, powers: monomial.from_exponents(term.exponents) }
  })
}

pub fn variables<T: Owned>(polynomial: Polynomial<T>) -> Set<u32> {
  Set.of(polynomial.flat_map(term => term.powers.map(power => power.variable)))
}

// Whether the term in this position is like another, which it couldn't be added to.
pub fn has_like_term<T: Owned>(collected: Polynomial<T>, at: Size) -> Bool {
  [at - 1, at + 1].any(
    next => collected.get(next) is some(term) and term.powers == collected[at].powers
  )
}

// Returns none unless every coefficient can be converted.
pub fn convert<T: Owned, U: Owned>(
  polynomial: Polynomial<T>,
  convert_number: fn(T) -> U?,
) -> Polynomial<U>? {
  var converted = Polynomial<U>()
  for term in polynomial {
    number = try convert_number(term.coefficient)
    converted.push(SparseTerm { coefficient: number, powers: term.powers })
  }

  converted
}

// Whether they have the same terms in the same order.
pub fn are_same<T: Coefficient>(a: Polynomial<T>, b: Polynomial<T>) -> Bool {
  a.size == b.size and a.size.all_below(at => {
    a[at].powers == b[at].powers and is_same(a[at].coefficient, b[at].coefficient)
  })
}

// A rough measure of the work in a polynomial, which is far quicker than planning it.
pub fn bulk<T: Coefficient>(polynomial: Polynomial<T>) -> Int {
  polynomial.sum(term => {
    for_powers = term.powers.sum(power => Int(power.exponent).bit_width())
    1 + Int(not is_one(split_sign(term.coefficient).1)) + for_powers
  })
}

// What a term takes from a budget of terms. One that has many variables is slower to work with.
pub fn effort(powers: Monomial) -> Int { 1 + powers.size / 16 }

// Sorts the terms as `terms.in_standard_order` would, if each had an exponent for every variable.
pub fn in_standard_order<T: Coefficient>(polynomial: Polynomial<T>) -> Polynomial<T> {
  polynomial.sorted_by(term => {
    (term.powers.map(power => (~power.variable, power.exponent)), term.coefficient.identity())
  })
}

// Adds up like terms, or returns none if that isn't exact. It sorts by the lists of powers to find
// them, which is quicker than standard order and isn't the same.
pub fn add_like_terms<T: Coefficient>(take polynomial: Polynomial<T>) -> Polynomial<T>? {
  var sorted = take polynomial
  sorted.sort_with((a, b) => a.powers < b.powers)
  for at in 1..sorted.size {
    if sorted[at].powers != sorted[at - 1].powers { continue }

    earlier = replace(edit sorted[at - 1].coefficient, T.zero())
    sorted[at].coefficient = try sorted[at].coefficient.exact_sum(earlier)
  }

  sorted.into_filtered(term => not is_zero(term.coefficient))
}
