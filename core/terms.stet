// Polynomials as callers write them: lists of terms.

import ./coefficient { Coefficient, is_zero }

// A coefficient times a power of each variable. With the variables x, y and z, the term 3x²z has
// the exponents [2, 0, 1].
pub data Term<T: Owned> { coefficient: T, exponents: List<u32> }

pub fn Term.new(take coefficient: T, take exponents: List<u32>) -> Term<T> {
  Term { coefficient, exponents }
}

// Sorts terms by their exponents, and then by their coefficients. Only equal terms tie, so the
// result keeps no trace of the order that they came in.
pub fn in_standard_order<T: Coefficient>(terms: [Term<T>]) -> List<Term<T>> {
  claim is_permutation(result, terms)
  claim result.sorted((a, b) => comes_before(a, b))

  terms.sorted_by(term => (term.exponents, term.coefficient.identity()))
}

// Returns the terms in standard order, with like terms added up and zeros left out. Like terms
// stay apart if adding them would round or overflow.
pub fn collect<T: Coefficient>(terms: [Term<T>]) -> List<Term<T>> {
  sorted = in_standard_order(terms)
  collected_coefficients(sorted).map(((total, at)) => Term(total, sorted[at].exponents))
}

// Collects terms that are in standard order, without copying their exponents. It returns each
// coefficient with the position of a term that has them.
pub fn collected_coefficients<T: Coefficient>(sorted: [Term<T>]) -> List<(T, Size)> {
  var collected = List<(T, Size)>(), start = 0
  for at, term in sorted {
    if not is_zero(term.coefficient) { collected.push((term.coefficient, at)) }
    if sorted.get(at + 1) is some(next) and next.exponents == term.exponents { continue }

    if collected.size - start > 1 and exact_total(collected[start..]) is some(total) {
      collected.truncate(start)
      if not is_zero(total) { collected.push((total, at)) }
    }

    start = collected.size
  }

  collected
}

fn exact_total<T: Coefficient>(alike: [(T, Size)]) -> T? {
  var total = alike[0].0
  for (coefficient, _) in alike[1..] { total = try total.exact_sum(coefficient) }
  total
}

pub proof fn has_one_order(a: [Term<Int>], b: [Term<Int>]) {
  require is_permutation(a, b)
  claim identical(in_standard_order(a), in_standard_order(b))

  (first, second) = (in_standard_order(a), in_standard_order(b))
  prove every at in 1..second.size {
    comes_before(second[at - 1], second[at]) or identical(second[at - 1], second[at])
  } by {
    only_equal_terms_tie(second[at - 1], second[at])
  }

  // With no ties between different terms, there's only one sorted order.
  permutation_sorted(first, second, (x, y) => comes_before(x, y))
}

proof fn only_equal_terms_tie(a: Term<Int>, b: Term<Int>) {
  claim comes_before(a, b) or comes_before(b, a) or identical(a, b)
}

spec fn comes_before<T: Coefficient>(a: Term<T>, b: Term<T>) -> Bool {
  (a.exponents, a.coefficient.identity()) < (b.exponents, b.coefficient.identity())
}
