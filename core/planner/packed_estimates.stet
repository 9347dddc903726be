// Makes the same estimates as estimates.stet, several times faster, where every monomial fits in
// Digits. Each addend carries its own monomial here, and is divided in place.

import cpu/simd512
import ../monomial { Power }
import ../steps { Counts }
import ./digits { Digits, Variables, each_variable, max_exponent, max_variables }
import ./hashes
import ./numbers { Scalar }
import ./span { Span }
import ./splits { Split }
import ./workspace { Sum, Workspace }

// The hash is of the term's whole monomial. A Part has the hash of what that's been divided by.
data Addend { digits: Digits, hash: u64, scalar: Scalar }
data Part { addends: Span, divisor_hash: u64 }

pub type Estimate {
  addends: List<Addend> = [],
  spare: List<Addend> = [],
  waiting: List<Part> = [],
  sums: Set<u64> = Set(),
  monomials: Set<u64> = Set(),
  powers: [u32; max_variables] = [0; max_variables],  // It has a bit for each charged exponent.
  cost: Counts = Counts { multiplications: 0, additions: 0 },
}

pub fn Estimate.new() -> Estimate { Estimate {} }

pub simd fn Estimate.cost_of(
  edit self,
  work: Workspace,
  split: Split,
  rest: Sum,
  planned: Set<u64>,
) -> Counts {
  simd512.enable()
  size = split.group.size() + rest.size()
  @addends.clear()
  @addends.reserve(size + 8)
  @sums.clear()
  @sums.reserve(size / 2)
  @monomials.clear()
  @monomials.reserve(size / 2)
  @powers = [0; max_variables]
  @cost = Counts { multiplications: 0, additions: 0 }

  group = @pack(work, split.group)
  @charge_product(group, planned)
  if split.bracket is some(sum) {
    @cost.multiplications += 1
    bracket = @pack(work, sum)
    @charge_bracket(bracket, planned)
  }

  // A sum's first group isn't added to anything, but the rest's is.
  @cost.additions += 1
  part = @pack(work, rest)
  @waiting.push(part)
  @spare.grow_to(@addends.size, @addends[0])
  while @waiting.pop() is some(next) {
    @charge_groups(next, planned)
    @cost.additions -= 1
  }

  @cost
}

fn Estimate.pack(edit self, work: Workspace, sum: Sum) -> Part {
  divisor = Digits.of(work.divisor_of(sum)) else panic("a divisor fits if its multiples do")
  start = @addends.size
  for addend in work.addends_of(sum) {
    var left = work.table.digits_of(addend.term)
    left.divide(divisor)
    @addends.push(Addend {
      digits: left,
      hash: work.table.hash_of(addend.term),
      scalar: sum.scalar_of(addend),
    })
  }

  Part { addends: Span(start, @addends.size), divisor_hash: sum.divisor_hash }
}

inline fn Estimate.charge_groups(edit self, part: Part, planned: Set<u64>) {
  var rest = part, counts = [u32(0); max_variables]
  for addend in part.addends.of(@addends) {
    count(addend.digits.variables(), edit counts, n => n +% 1)
  }

  while rest.addends.size() > 0 {
    var group = copy rest
    if rest.addends.size() == 1 {
      rest.addends.start += 1
    } else if commonest(counts) is some(variable) {
      group = @take_where(edit rest, addend => addend.digits.variables() & variable != 0)
      for addend in group.addends.of(@addends) {
        count(addend.digits.variables(), edit counts, n => n -% 1)
      }
    } else {
      magnitude = @addends[rest.addends.start].scalar.magnitude
      if magnitude == numbers.one {
        rest.addends.start += 1
        group.addends.end = rest.addends.start
      } else {
        group = @take_where(edit rest, addend => addend.scalar.magnitude == magnitude)
      }
    }

    @charge_product(group, planned)
    @cost.additions += 1
  }
}

inline fn count(variables: Variables, edit counts: [u32; max_variables], change: fn(u32) -> u32) {
  for at in 0..max_variables {
    counts[at] = if (variables >> at) & 1 == 1 { change(counts[at]) } else { counts[at] }
  }
}

// Returns the first of the commonest variables, if several addends have it.
inline fn commonest(counts: [u32; max_variables]) -> Variables? {
  var most: u32 = 0, variables: Variables = 0
  for at in 0..max_variables { most = max(most, counts[at]) }
  if most <= 1 { return none }

  for at in 0..max_variables {
    variables |= if counts[at] == most { u32(1) << at } else { 0 }
  }

  u32(1) << variables.trailing_zeros()
}

inline fn Estimate.take_where(edit self, edit part: Part, matches: fn(Addend) -> Bool) -> Part {
  Span { start, end } = part.addends
  part.addends.start += u32(
    workspace.move_to_front(edit @addends[start..end], edit @spare, (_, addend) => matches(addend))
  )
  Part { ..part, addends: Span { start, end: part.addends.start } }
}

inline fn Estimate.charge_product(edit self, group: Part, planned: Set<u64>) {
  edit addends = @addends[group.addends.start..group.addends.end]
  first = copy addends[0]
  var has_magnitude = first.scalar.magnitude != numbers.one
  if addends.size == 1 {
    @cost.multiplications += Int(has_magnitude & (first.digits.variables() != 0))
    @charge_monomial(first.digits, first.hash -% group.divisor_hash)
    return
  }

  var shared = ~u32(0)
  for addend in addends {
    shared &= addend.digits.variables()
    has_magnitude = has_magnitude & (addend.scalar.magnitude == first.scalar.magnitude)
  }

  if has_magnitude {
    for edit addend in addends { addend.scalar.magnitude = numbers.one }
  }

  @cost.multiplications += Int(has_magnitude) + Int(shared != 0)
  var common = Digits {}, hash: u64 = 0
  for _ in 0..max_exponent {
    if shared == 0 { break }
    common.multiply(shared)
    each_variable(
      shared,
      variable => hash = hash +% hashes.of_power(Power { variable: u32(variable), exponent: 1 }),
    )
    divisor = Digits { words: [shared, 0, 0, 0] }
    for edit addend in addends {
      addend.digits.divide(divisor)
      shared &= addend.digits.variables()
    }
  }

  @charge_monomial(common, hash)
  @charge_bracket(Part { ..group, divisor_hash: group.divisor_hash +% hash }, planned)
}

inline fn Estimate.charge_monomial(edit self, powers: Digits, hash: u64) {
  variable_count = powers.variables().count_ones()
  if variable_count > 1 and @monomials.add(hash) { @cost.multiplications += variable_count - 1 }
  each_variable(powers.raised_variables(), variable => {
    bit = u32(1) << powers.exponent(variable)
    @cost.multiplications += Int(@powers[variable] & bit == 0)
    @powers[variable] |= bit
  })
}

inline fn Estimate.charge_bracket(edit self, part: Part, planned: Set<u64>) {
  addends = part.addends.of(@addends)
  is_negated = addends[0].scalar.is_negative
  hash = hashes.of_sum(addends.size, none, at => {
    scalar = addends[at].scalar
    (
      addends[at].hash -% part.divisor_hash,
      Scalar { ..scalar, is_negative: scalar.is_negative != is_negated },
    )
  })

  if not planned.has(hash) and @sums.add(hash) { @waiting.push(part) }
}
