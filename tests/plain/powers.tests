// Says whether a polynomial is one term times a power of a sum, by trying each exponent in turn.

import big { Integer, Nat }
import horner { Term }
import /core/coefficient { Coefficient }
import ./terms

pub fn is_power<T: Coefficient>(polynomial: [Term<T>]) -> Bool {
  var rest = List<Term<Integer>>(), common = Nat.zero()
  for term in terms.collect(polynomial) {
    number = term.coefficient.to_big_integer() else return false
    common = common.gcd(number.magnitude)
    rest.push(Term(number, term.exponents))
  }

  if rest.size < 2 { return false }

  divisor = Integer.from_sign_and_magnitude(rest[0].coefficient.negative, common)
  least = List.filled_by(rest[0].exponents.size, at => {
    rest.map(term => term.exponents[at]).min() else panic("there are terms")
  })

  rest = rest.filter_map(term => quotient(term, Term(divisor, least)))
  rest.size.any_below(exponent => exponent > 1 and has_root(rest, exponent))
}

// Each new term of the root has to cancel the first term that its power gets wrong.
fn has_root(polynomial: [Term<Integer>], exponent: Int) -> Bool {
  (first, last) = (polynomial[0], polynomial[polynomial.size - 1])
  number =
    (1 << 62).partition_point(n => Integer.from_int(n).pow(exponent).compare(first.coefficient) < 0)
  var root =
    [Term(Integer.from_int(number), first.exponents.map(each => each / u32(exponent)))].list()
  if power(root, exponent) != [first] { return false }

  lower = power(root, exponent - 1)[0]
  slope = Term(lower.coefficient.mul_int(exponent), lower.exponents)
  for _ in 0..2 * polynomial.size {
    opposite = power(root, exponent).map(term => Term(term.coefficient.neg(), term.exponents))
    wrong = terms.collect(polynomial + opposite)
    if wrong.is_empty() { return true }
    if wrong[0].exponents > last.exponents { return false }
    root.push(quotient(wrong[0], slope) else return false)
  }

  false
}

fn quotient(a: Term<Integer>, b: Term<Integer>) -> Term<Integer>? {
  if a.exponents.size.any_below(at => a.exponents[at] < b.exponents[at]) { return none }

  exponents = List.filled_by(a.exponents.size, at => a.exponents[at] - b.exponents[at])
  Term(try a.coefficient.exact_quotient(b.coefficient), exponents)
}

fn power(sum: [Term<Integer>], exponent: Int) -> List<Term<Integer>> {
  var product = copy sum
  for _ in 1..exponent {
    product = terms.collect(product.flat_map(a => sum.map(b => {
      exponents = List.filled_by(a.exponents.size, at => a.exponents[at] + b.exponents[at])
      Term(a.coefficient.mul(b.coefficient), exponents)
    })))
  }

  product
}
