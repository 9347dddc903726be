fn exponents(needed: [u32]) -> List<u32> { chain(needed).map(link => link.exponent()) }

expect exponents([]).is_empty() and exponents([1, 1]).is_empty()
expect exponents([16]) == [2, 4, 8, 16]
expect exponents([5, 2, 3, 8, 13]) == [2, 3, 5, 8, 13]
expect exponents([64, 71]) == [2, 4, 8, 16, 32, 64, 6, 7, 71]

type Exponent = Int where 1 <= it <= 0xffff_ffff

test "a chain reaches each exponent, in no more links than squaring" (drawn: [Exponent]) {
  needed = drawn.map(exponent => u32(exponent))
  var known = Set.of([u32(1)])
  for link in chain(needed) {
    expect known.has(link.left) and known.has(link.right) and not known.has(link.exponent())
    known.add(link.exponent())
  }

  expect needed.all(exponent => known.has(exponent))
  expect known.size - 1 <= needed.sum(exponent => exponent.bit_width() + exponent.count_ones() - 2)
}
