// Finds whether a polynomial in whole numbers is one term times a power of a sum.

import big { Integer, Nat }
import random
import ../coefficient { Coefficient }
import ../mixer
import ../monomial { Monomial, Power, divides, height }
import ../sparse { Polynomial, SparseTerm }

// A power is first tested for at this many points, modulo a prime that's at least this large.
const point_count = 32
const least_prime = 1_000_000

// The polynomial is factor * sum^exponent.
pub data Root { factor: SparseTerm<Integer>, sum: Polynomial<Integer>, exponent: u32 }

// Returns the root with the highest exponent, whose sum's terms have nothing in common. No power is
// missed, but by a rare chance a root could be wrong, so a plan that uses it has to be checked.
pub fn find(polynomial: Polynomial<Integer>) -> Root? {
  if polynomial.size < 3 { return none }

  (factor, rest) = pull_common_factor(polynomial)
  exponent = highest_exponent(rest)
  if exponent == 1 { return none }
  Root { factor, sum: try extract(rest, exponent), exponent: u32(exponent) }
}

// No other term is as high as this one in its own direction.
fn leading_term(polynomial: Polynomial<Integer>) -> SparseTerm<Integer> {
  polynomial.max_by(term => height(term.powers, term.powers)) else panic("there are several terms")
}

// Returns what the terms have in common, and what's left, whose leading term is positive.
fn pull_common_factor(
  take polynomial: Polynomial<Integer>,
) -> (SparseTerm<Integer>, Polynomial<Integer>) {
  var rest = take polynomial
  var powers = copy rest[0].powers, magnitude = Nat.zero()
  for term in rest {
    powers = monomial.common_factor(powers, term.powers)
    if magnitude.to_u64() != 1 { magnitude = magnitude.gcd(term.coefficient.magnitude) }
  }

  for edit term in rest { term.powers = monomial.quotient(term.powers, powers) }
  common = Integer.from_sign_and_magnitude(leading_term(rest).coefficient.negative, magnitude)
  for edit term in rest {
    term.coefficient = term.coefficient.exact_quotient(common) else panic("it's a common factor")
  }

  (SparseTerm { coefficient: common, powers }, rest)
}

// The first and last terms of a kth power are kth powers too, and it has more than k terms.
fn highest_exponent(polynomial: Polynomial<Integer>) -> Int {
  var untried = 0, exponent = 1
  for power in polynomial[0].powers + polynomial[polynomial.size - 1].powers {
    untried = untried.gcd(power.exponent)
  }

  for factor in 2..polynomial.size {
    var may_repeat = true
    while untried > 1 and untried % factor == 0 {
      decreases untried

      untried /= factor
      may_repeat = may_repeat and has_values_of_power(polynomial, exponent * factor)
      if may_repeat { exponent *= factor }
    }
  }

  exponent
}

// Each value of a kth power is one, and modulo a prime nk + 1, only one number in k is. So this
// soon rules out other polynomials, even those that differ from a power in just one term.
fn has_values_of_power(polynomial: Polynomial<Integer>, exponent: Int) -> Bool {
  // The value where every variable is 1 is the quickest to try.
  var total = Integer.from_int(0)
  for term in polynomial { total = total.add(term.coefficient) }
  if whole_root(total, exponent) is none { return false }

  var prime = least_prime.round_up(exponent) + 1
  while (prime.isqrt() - 1).any_below(at => prime % (at + 2) == 0) { prime += exponent }

  modulus = Integer.from_int(prime)
  residues = polynomial.map(term => {
    term.coefficient.div_rem_floor(modulus)?.remainder.to_int() else panic("a remainder is small")
  })

  var rng = random.new(0)
  point_count.all_below(_ => {
    seed = u64(rng.below(1 << 62))
    var value = 0
    for at, term in polynomial {
      var product = residues[at]
      for power in term.powers {
        base = Int(mixer.scramble(seed + u64(power.variable)) % u64(prime))
        product = product * power_modulo(base, power.exponent, prime) % prime
      }

      value = (value + product) % prime
    }

    power_modulo(value, (prime - 1) / exponent, prime) <= 1
  })
}

fn power_modulo(base: Int, exponent: Int, prime: Int) -> Int {
  var power = 1
  for bit in reverse 0..exponent.bit_width() {
    power = power * power % prime
    if (exponent >> bit) & 1 == 1 { power = power * base % prime }
  }

  power
}

// Works out the root's terms from the highest down. If P is S^k, and D multiplies each term by its
// height, then D(P)S - kD(S)P is 0. The highest term that's left of that, with the part of S that's
// known so far, has to be canceled by P's leading term times the next term of S.
fn extract(polynomial: Polynomial<Integer>, exponent: Int) -> Polynomial<Integer>? {
  lead = leading_term(polynomial)
  heights = polynomial.map(term => height(term.powers, lead.powers))
  bound = root_of_powers(highest_powers(polynomial), exponent)

  // This has what's left, divided by the leading term's powers.
  var left = Map<Monomial, Integer>(), waiting = Heap<(i128, Size)>()
  var sum = Polynomial<Integer>()
  var next = SparseTerm {
    coefficient: try whole_root(lead.coefficient, exponent),
    powers: root_of_powers(lead.powers, exponent),
  }

  // A square can have fewer terms than its root, but this many would never make a plan cheaper.
  while sum.size < 2 * polynomial.size {
    if not next.coefficient.is_zero() {
      shared = monomial.common_factor(lead.powers, next.powers)
      (down, up) = (monomial.quotient(lead.powers, shared), monomial.quotient(next.powers, shared))
      raised = i128(exponent) * height(next.powers, lead.powers)
      for at, term in polynomial {
        if term.powers == lead.powers { continue }

        powers = moved(term.powers, down, up, bound) else continue
        if not left.has(powers) {
          waiting.push((height(powers, lead.powers), left.size), (a, b) => a > b)
        }

        weight = Integer.from_i128(heights[at] - raised)
        edit total = left.get_or_insert(powers, Integer.from_int(0))
        total = total.add(term.coefficient.mul(next.coefficient).mul(weight))
      }

      sum.push(next)
    }

    (highest, position) = waiting.pop((a, b) => a > b) else return sum
    weight = Integer.from_i128(i128(exponent) * highest - height(lead.powers, lead.powers))
    next = SparseTerm {
      coefficient: try left.value_at(position).exact_quotient(lead.coefficient.mul(weight)),
      powers: left.key_at(position),
    }
  }

  none
}

// Returns powers / down * up, if that's a monomial that divides the bound.
fn moved(powers: [Power], down: [Power], up: [Power], bound: [Power]) -> Monomial? {
  if not divides(down, powers) { return none }

  lowered = monomial.quotient(powers, down)
  if not divides(lowered, bound) { return none }

  product = monomial.product(lowered, up)
  if divides(product, bound) { product } else { none }
}

fn highest_powers(polynomial: Polynomial<Integer>) -> Monomial {
  var powers = polynomial.flat_map(term => term.powers)
  powers.sort_by(power => (power.variable, ~power.exponent))
  powers.dedup_by(power => power.variable)
  powers
}

// Each exponent is rounded down.
fn root_of_powers(powers: [Power], exponent: Int) -> Monomial {
  powers
    .map(power => Power { ..power, exponent: power.exponent / u32(exponent) })
    .into_filtered(power => power.exponent > 0)
}

// Returns the root of a number without its sign, if that's whole. This is Newton's method.
fn whole_root(number: Integer, exponent: Int) -> Integer? {
  target = number.abs()
  var root = Integer.from_int(1).shl(target.magnitude.bit_length().ceil_div(exponent))
  loop {
    lower_power = root.pow(exponent - 1)
    shortfall = target.sub(lower_power.mul(root))
    if not shortfall.negative {
      return if shortfall.is_zero() { root } else { none }
    }

    root = root.add((try shortfall.div_rem_floor(lower_power.mul_int(exponent))).quotient)
  }
}

// Part of the factor can be cheaper inside the sum, as in (4x + 6y)² or (x² + xy)². This returns
// the root as it is, and then with its number, its powers and both moved in, where they can be.
pub fn Root.variants(self) -> List<Root> {
  [self, @with_number_inside(), @with_powers_inside(), @with_number_inside().with_powers_inside()]
}

fn Root.with_number_inside(self) -> Root {
  number = whole_root(@factor.coefficient, @exponent) else return self
  Root {
    ..self,
    factor: SparseTerm { ..@factor, coefficient: Integer.from_int(@factor.coefficient.sign()) },
    sum: @sum.map(term => SparseTerm { ..term, coefficient: term.coefficient.mul(number) }),
  }
}

fn Root.with_powers_inside(self) -> Root {
  inside = root_of_powers(@factor.powers, @exponent)
  raised = inside.map(power => Power { ..power, exponent: power.exponent * @exponent })
  Root {
    ..self,
    factor: SparseTerm { ..@factor, powers: monomial.quotient(@factor.powers, raised) },
    sum: @sum.map(term => SparseTerm { ..term, powers: monomial.product(term.powers, inside) }),
  }
}
