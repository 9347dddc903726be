// Polynomials as callers write them: lists of terms.

import ./claims/algebra { Point, is_whole, whole }
import ./coefficient { Coefficient, has_distinct_identities, is_zero }

// A coefficient times a power of each variable. With the variables x, y and z, the term 3x²z has
// the exponents [2, 0, 1].
pub data Term<T: Owned> { coefficient: T, exponents: List<u32> }

pub fn Term.new(take coefficient: T, take exponents: List<u32>) -> Term<T> {
  Term { coefficient, exponents }
}

// Sorts terms by their exponents, and then by their coefficients. Zeros are left out, since 0 and
// -0 would tie. Then only identical terms do, so the result keeps no trace of the order that they
// came in.
pub fn in_standard_order<T: Coefficient>(terms: [Term<T>]) -> List<Term<T>> {
  claim is_permutation(result, terms.filter(term => not is_zero(term.coefficient)))
  claim result.sorted((a, b) => comes_before(a, b))

  kept = terms.filter(term => not is_zero(term.coefficient))
  proof sorts_validly(kept)
  kept.sorted_by(term => (term.exponents, term.coefficient.identity()))
}

// Returns the terms in standard order, with like terms added up and zeros left out. Like terms
// stay apart if their total would round or overflow.
pub fn collect<T: Coefficient>(terms: [Term<T>]) -> List<Term<T>> {
  claim every term in result { not is_zero(term.coefficient) }
  claim if is_whole<T>() {
    every point: Point { point.polynomial(result) == point.polynomial(terms) }
  }

  collected(terms).map(term => Term(term.coefficient, term.exponents))
}

// Puts each sum's terms in standard order, and then the sums.
pub fn sums_in_standard_order<T: Coefficient>(sums: [List<Term<T>>]) -> List<List<Term<T>>> {
  claim is_permutation(result, sums.map(sum => in_standard_order(sum)))
  claim result.sorted((a, b) => key_of(a) < key_of(b))

  ordered = sums.map(sum => in_standard_order(sum))
  proof sums_sort_validly(ordered)
  ordered.sorted_by(sum => key_of(sum))
}

// Collects each sum, and sorts them. Those that repeat or have fewer than two terms are left out.
pub fn distinct_sums<T: Coefficient>(sums: [List<Term<T>>]) -> List<List<Term<T>>> {
  var kept = sums.map(sum => collect(sum)).filter(sum => sum.size > 1)
  kept.sort_by(sum => key_of(sum))
  kept.dedup_by(sum => key_of(sum))
  kept
}

fn key_of<T: Coefficient>(sum: [Term<T>]) -> List<(List<u32>, T.Identity)> {
  sum.map(term => (term.exponents, term.coefficient.identity()))
}

// A term that borrows its exponents.
pub data TermView<T: Owned> { coefficient: T, exponents: [u32] }

pub spec fn value_of_views<T: Coefficient>(views: [TermView<T>], point: Point) -> Int {
  views.sum(term => whole(term.coefficient) * point.monomial(term.exponents))
}

// This is `collect`, without copying any exponents.
pub fn collected<T: Coefficient>(terms: [Term<T>]) -> List<TermView<T>> {
  claim every term in result { not is_zero(term.coefficient) }
  claim if is_whole<T>() {
    every point: Point { value_of_views(result, point) == point.polynomial(terms) }
  }

  var views = List<TermView<T>>()
  views.reserve_exact(terms.size)
  for done, term in terms {
    invariant if is_whole<T>() {
      every point: Point {
        value_of_views(views, point) == point.polynomial(terms[..done])
      }
    }

    if is_zero(term.coefficient) { continue }
    views.push(TermView { coefficient: term.coefficient, exponents: term.exponents })
  }

  views.sort_by(term => (term.exponents, term.coefficient.identity()))

  var start = 0
  for last in 0..views.size {
    invariant every at in start..min(last + 1, views.size) {
      views[at].exponents == views[start].exponents
    }

    invariant if is_whole<T>() {
      every point: Point { value_of_views(views, point) == point.polynomial(terms) }
    }

    end = last + 1
    if end < views.size and views[end].exponents == views[start].exponents { continue }
    if end - start > 1 { add_up(edit views, start, end) }
    start = end
  }

  views.into_filtered(term => not is_zero(term.coefficient))
}

// If some like terms have an exact total, the first takes it, and the others become 0.
fn add_up<T: Coefficient>(edit views: [TermView<T>], start: Size, end: Size) {
  spec are_alike = every at in start..end {
    (old views)[at].exponents == (old views)[start].exponents
  }

  require start < end <= views.size
  claim every at, term in views { term.exponents == (old views)[at].exponents }
  claim if is_whole<T>() and are_alike {
    every point: Point {
      value_of_views(views, point) == value_of_views(old views, point)
    }
  }

  total = T.exact_total(views[start..end].map(term => term.coefficient)) else return
  for at in start..end {
    invariant identical(views[at..], (old views)[at..])
    invariant every each in start..at { whole(views[each].coefficient) == 0 }
    invariant if is_whole<T>() and are_alike {
      every point: Point {
        value_of_views(views, point)
          == value_of_views(old views, point)
            - (old views)[start..at].sum(term => whole(term.coefficient)) * point.monomial(
              views[start].exponents
            )
      }
    }

    views[at].coefficient = T.zero()
  }

  views[start].coefficient = total
}

pub proof fn has_one_order<T: Coefficient>(a: [Term<T>], b: [Term<T>]) {
  require has_distinct_identities<T>(), is_permutation(a, b)
  claim identical(in_standard_order(a), in_standard_order(b))

  (first, second) = (in_standard_order(a), in_standard_order(b))
  prove every at in 1..second.size {
    comes_before(second[at - 1], second[at]) or identical(second[at - 1], second[at])
  } by {
    only_equal_terms_tie(second[at - 1], second[at])
  }

  // With no ties between different terms, there's only one sorted order.
  permutation_sorted(first, second, (x, y) => comes_before(x, y))
}

pub proof fn sums_have_one_order<T: Coefficient>(a: [List<Term<T>>], b: [List<Term<T>>]) {
  require has_distinct_identities<T>()
  require is_permutation(a.map(sum => in_standard_order(sum)), b.map(sum => in_standard_order(sum)))
  claim identical(sums_in_standard_order(a), sums_in_standard_order(b))

  (first, second) = (sums_in_standard_order(a), sums_in_standard_order(b))
  prove every sum in second {
    every term in sum { not is_zero(term.coefficient) }
  }

  prove every at in 1..second.size {
    key_of(second[at - 1]) < key_of(second[at]) or identical(second[at - 1], second[at])
  } by {
    only_equal_sums_tie(second[at - 1], second[at])
  }

  // With no ties between different sums, there's only one sorted order.
  permutation_sorted(first, second, (x, y) => key_of(x) < key_of(y))
}

proof fn sums_sort_validly<T: Coefficient>(sums: [List<Term<T>>]) {
  claim is_strict_weak_order(sums, (a, b) => key_of(a) < key_of(b))
}

proof fn only_equal_sums_tie<T: Coefficient>(a: List<Term<T>>, b: List<Term<T>>) {
  require has_distinct_identities<T>(), every term in a { not is_zero(term.coefficient) }
  claim key_of(a) < key_of(b) or key_of(b) < key_of(a) or identical(a, b)
}

proof fn sorts_validly<T: Coefficient>(terms: [Term<T>]) {
  claim is_strict_weak_order(terms, (a, b) => comes_before(a, b))
}

proof fn only_equal_terms_tie<T: Coefficient>(a: Term<T>, b: Term<T>) {
  require has_distinct_identities<T>(), not is_zero(a.coefficient), not is_zero(b.coefficient)
  claim comes_before(a, b) or comes_before(b, a) or identical(a, b)
}

spec fn comes_before<T: Coefficient>(a: Term<T>, b: Term<T>) -> Bool {
  (a.exponents, a.coefficient.identity()) < (b.exponents, b.coefficient.identity())
}
