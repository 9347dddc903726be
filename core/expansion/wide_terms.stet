// Arithmetic on lists of terms while a plan is being multiplied out. A result is none if an
// exponent would overflow, or if the arithmetic gives up on a coefficient.

import ../claims/algebra { Point, is_whole, whole }
import ../coefficient { Coefficient, is_same }
import ../monomial { Power }
import ../terms { Term }
import ./wide { Arithmetic, Wide }

pub spec fn sum_of<T: Coefficient>(carried: [Term<Wide<T>>], point: Point) -> Int {
  carried.sum(term => term.coefficient.value() * point.monomial(term.exponents))
}

// The polynomial 1.
pub fn one<T: Coefficient>(variable_count: Size) -> List<Term<Wide<T>>> {
  claim if is_whole<T>() {
    every point: Point { sum_of(result, point) == 1 }
  }

  term = Term<Wide<T>>(:own(T.one()), List.filled(variable_count, u32(0)))
  prove every point: Point { point.monomial(term.exponents) == 1 } by {
    point.monomial_is_one(term.exponents)
  }

  [term]
}

// Multiplies each term by each of a sum's.
pub fn times_sum<T: Coefficient>(
  carried: [Term<Wide<T>>],
  sum: [Term<T>],
  arithmetic: Arithmetic,
) -> List<Term<Wide<T>>>? {
  claim if result is some(products) and is_whole<T>() {
    every point: Point {
      sum_of(products, point) == sum_of(carried, point) * point.polynomial(sum)
    }
  }

  var products = List<Term<Wide<T>>>()
  for factor in sum {
    raised = try times_powers(copy carried, monomial.from_exponents(factor.exponents))

    // In a user's type, multiplying the least number by -1 could overflow.
    multiple = if is_same(factor.coefficient, T.zero().minus(T.one())) {
      negated(raised)
    } else {
      try times_number(raised, factor.coefficient, arithmetic)
    }

    products.append(multiple)
  }

  products
}

pub fn times_powers<T: Coefficient>(
  take carried: List<Term<Wide<T>>>,
  powers: [Power],
) -> List<Term<Wide<T>>>? {
  claim if result is some(products) {
    every point: Point {
      sum_of(products, point) == sum_of(old carried, point) * point.powers(powers)
    }
  }

  var products = take carried
  for done, edit term in products {
    invariant identical(products[done..], (old carried)[done..])
    invariant every point: Point {
      sum_of(products[..done], point) == sum_of((old carried)[..done], point) * point.powers(powers)
    }

    if not can_raise(term.exponents, powers) { return none }
    raise(edit term.exponents, powers)
  }

  products
}

pub fn times_number<T: Coefficient>(
  take carried: List<Term<Wide<T>>>,
  number: T,
  arithmetic: Arithmetic,
) -> List<Term<Wide<T>>>? {
  claim if result is some(products) and is_whole<T>() {
    every point: Point {
      sum_of(products, point) == sum_of(old carried, point) * whole(number)
    }
  }

  var products = take carried
  for done, edit term in products {
    invariant identical(products[done..], (old carried)[done..])
    invariant if is_whole<T>() {
      every point: Point {
        sum_of(products[..done], point) == sum_of((old carried)[..done], point) * whole(number)
      }
    }

    term.coefficient = try term.coefficient.times(number, arithmetic)
  }

  products
}

fn can_raise(exponents: [u32], powers: [Power]) -> Bool {
  powers.all(power => exponents[power.variable].checked_add(power.exponent) is not none)
}

fn raise(edit exponents: [u32], powers: [Power]) {
  claim every point: Point {
    point.monomial(exponents) == point.monomial(old exponents) * point.powers(powers)
  }

  for done, power in powers {
    spec before = exponents
    exponents[power.variable] += power.exponent
    prove every point: Point {
      point.monomial(exponents) == point.monomial(old exponents) * point.powers(powers[..done + 1])
    } by {
      point.monomial_is_raised(before, exponents, power)
    }
  }
}

pub fn negated<T: Coefficient>(take carried: List<Term<Wide<T>>>) -> List<Term<Wide<T>>> {
  claim every point: Point { sum_of(result, point) == -sum_of(old carried, point) }

  var opposites = take carried
  for edit term in opposites { term.coefficient = term.coefficient.negated() }
  opposites
}

// Like terms are only added up inside a product of brackets or an inner sum. Elsewhere they may be
// the user's own, which have to stay apart unless their whole total is exact.
pub type LikeTerms = added_up | kept_apart

// Gathers terms as they're finished.
pub data Total<T: Owned> {
  like_terms: LikeTerms,
  finished: List<Term<Wide<T>>> = [],
  positions: Map<List<u32>, Size> = Map(),
}

// Returns false if the arithmetic gives up.
pub fn Total.add<T: Coefficient>(
  edit self,
  take added: List<Term<Wide<T>>>,
  arithmetic: Arithmetic,
) -> Bool {
  claim if result and is_whole<T>() {
    every point: Point {
      sum_of(@finished, point) == sum_of(old @finished, point) + sum_of(old added, point)
    }
  }

  for done, term in take added {
    invariant if is_whole<T>() {
      every point: Point {
        sum_of(@finished, point)
          == sum_of(old @finished, point) + sum_of((old added)[..done], point)
      }
    }

    if term.coefficient.is_zero() { continue }

    end = @finished.size
    at = if @like_terms == :added_up { @positions.get_or_insert(term.exponents, end) } else { end }
    if at == end {
      @finished.push(term)
    } else {
      if @finished[at].exponents != term.exponents { panic("a term stays in its position") }
      @finished[at].coefficient =
        @finished[at].coefficient.plus(term.coefficient, arithmetic) else return false
    }
  }

  true
}

// Returns the terms in their own type again.
pub fn narrowed<T: Coefficient>(
  take finished: List<Term<Wide<T>>>,
  arithmetic: Arithmetic,
) -> List<Term<T>>? {
  claim if result is some(own) and is_whole<T>() {
    every point: Point { point.polynomial(own) == sum_of(old finished, point) }
  }

  var own = List<Term<T>>()
  for term in take finished {
    own.push(Term(try term.coefficient.narrowed(arithmetic), take term.exponents))
  }

  own
}
