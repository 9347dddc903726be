import /fixtures/arithmetic { converted, product, times_power }
import ../terms { Term }
import ./helpers { listed }

type Terms = List<Term<Integer>>

fn widened(small: [Term<Int>]) -> Terms { terms.collect(converted(small, Integer.from_int)) }

fn expect_found(factor: Term<Int>, sum: Terms, exponent: Int) {
  power = times_power(widened([factor]), sum, exponent)
  root = find(sparse.collect(power)) else panic("the power was missed")
  expect Int(root.exponent) % exponent == 0
  for variant in root.variants() {
    expect times_power(listed([variant.factor], 3), listed(variant.sum, 3), variant.exponent)
      == power
  }
}

fn any_term(edit rng: random.Rng, exponent_count: Int) -> Term<Int> {
  number = [1, 1, 2, 3, 4, 64, 1 << 40][rng.below(7)] * (2 * rng.below(2) - 1)
  Term(number, List.filled_by(3, _ => u32(rng.below(exponent_count))))
}

test "every term times a power of a sum is found" (seed: Int) {
  var rng = random.new(seed)
  exponent_count = [2, 3, 9][rng.below(3)]
  sum = widened(List.filled_by(rng.between(2, 5), _ => any_term(edit rng, exponent_count)))
  if sum.size > 1 { expect_found(any_term(edit rng, 9), sum, rng.between(2, 6)) }
}

test "a power can have the highest exponents" {
  half: u32 = 0x7fff_ffff
  expect_found(Term(1, [1, 0, 0]), widened([Term(1, [half, 1, 0]), Term(-1, [0, half, half])]), 2)
}

test "a square is found though it has fewer terms than its root" {
  numbers = [1, 2, -2, 4, -10, 50, 125]
  first = widened(List.filled_by(7, at => Term(numbers[at], [u32(at), 0, 0])))
  sum = product(first, widened([Term(1, [0, 0, 0]), Term(-110, [6, 0, 0])]))
  expect product(sum, sum).size < sum.size
  expect_found(Term(1, [0, 0, 0]), sum, 2)
}

test "a power with one term changed has no root" {
  sum = widened([Term(1, [1, 0, 0]), Term(-1, [0, 1, 0])])
  var power = times_power(sum, sum, 11)
  at = each(0..13)
  power[at].coefficient = power[at].coefficient.add_int(1)
  expect find(sparse.collect(power)) is none
}
