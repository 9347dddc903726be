// Polynomials as the planner holds them, and the greedy Horner rule for grouping their terms.
//
// A sum is a run of addends in a Workspace. Splitting it only reorders that run, and dividing it
// only changes what the Sum says about it, so neither allocates.

import ../monomial { Power }
import ./hashes
import ./numbers { NumberId, Scalar }
import ./span { Span }
import ./table { Table, TermId }

// Up to this many addends are grouped by insertion, and more by sorting.
const max_inserted = 32

// A term's monomial, times a number.
pub data Addend { term: TermId, scalar: Scalar }

// The addends are in the terms' standard order. Leaving some out keeps that order, and so does
// dividing them all by one monomial, so equal sums match addend for addend.
pub data Sum {
  addends: Span,
  divisor: Span = Span { start: 0, end: 0 },  // These are the powers that it's been divided by.
  divisor_hash: u64 = 0,
  is_negated: Bool = false,
  has_only_ones: Bool = false,  // It's been divided by a magnitude that every addend had.

  // A long series loses one addend at a time, so these save going through the rest each time.
  only_variable: u32? = none,
  shape_hash: u64? = none,
}

pub fn Sum.size(self) -> Int { @addends.size() }

pub fn Sum.scalar_of(self, addend: Addend) -> Scalar {
  Scalar {
    magnitude: if @has_only_ones { numbers.one } else { addend.scalar.magnitude },
    is_negative: addend.scalar.is_negative != @is_negated,
  }
}

// Removes the first few addends, and returns them.
fn Sum.take_first(edit self, count: Size) -> Sum {
  require count <= @size()
  claim @size() == (old self).size() - count and result.size() == count

  @shape_hash = none
  var first = self
  @addends.start += u32(count)
  first.addends.end = @addends.start
  first
}

pub type Workspace {
  pub readonly table: read Table,
  addends: List<Addend> = [],
  divisors: List<Power> = [],

  // The powers that `pull_common_factor` last pulled out.
  pub readonly common: List<Power> = [],

  // The divisor that was last used, with an exponent for every variable.
  spread_divisor: Span = Span { start: 0, end: 0 },
  divided: List<u32>,

  // The variables that `count_variables` last found, and how many addends have each.
  counted: List<u32> = [],
  counts: List<u32>,

  spare: List<Addend> = [],
} where counts.size == divided.size

pub fn Workspace.new(table: read Table) -> Workspace {
  zeros = List.filled(table.variable_count, u32(0))
  Workspace { table, divided: zeros, counts: zeros }
}

// Forgets every sum.
pub fn Workspace.clear(edit self) {
  @spread(Span(0, 0))
  @addends.clear()
  @divisors.clear()
}

// Returns the sum of the addends, divided by a monomial that goes into them all.
pub fn Workspace.add(edit self, addends: [Addend], divisor: [Power]) -> Sum {
  @addends.extend(addends)
  @divisors.extend(divisor)
  Sum {
    addends: Span(@addends.size - addends.size, @addends.size),
    divisor: Span(@divisors.size - divisor.size, @divisors.size),
    divisor_hash: hashes.of_monomial(divisor),
  }
}

pub fn Workspace.add_copy(edit self, source: Workspace, sum: Sum) -> Sum {
  added = @add(source.addends_of(sum), source.divisor_of(sum))
  Sum { ..sum, addends: added.addends, divisor: added.divisor }
}

pub fn Workspace.addends_of(self, sum: Sum) -> [Addend] {
  claim result.size == sum.size()

  sum.addends.of(@addends)
}

pub fn Workspace.divisor_of(self, sum: Sum) -> [Power] { sum.divisor.of(@divisors) }

inline fn Workspace.spread(edit self, divisor: Span) {
  if divisor == @spread_divisor { return }
  for power in @spread_divisor.of(@divisors) { @divided[power.variable] = 0 }
  for power in divisor.of(@divisors) { @divided[power.variable] = power.exponent }
  @spread_divisor = divisor
}

// Divides the sum by what all of its addends have in common. It returns the number, and leaves the
// powers in `common`. The sign goes too, so that x - y and y - x leave the same sum behind.
pub fn Workspace.pull_common_factor(edit self, edit sum: Sum) -> Scalar {
  @spread(sum.divisor)
  @common.clear()
  addends = sum.addends.of(@addends)
  var scalar = sum.scalar_of(addends[0])

  // A series is in order of its powers, so its first is the least.
  others = if sum.only_variable is none { addends[1..] } else { addends[..0] }
  start = @divisors.size
  for Power { variable, exponent } in @table.powers_of(addends[0].term) {
    divided = @divided[variable]
    var least = exponent
    for addend in others {
      if least == divided { break }
      least = min(least, @table.exponent(addend.term, variable))
    }

    if least > divided { @common.push(Power { variable, exponent: least - divided }) }
    if addends.size > 1 and least > 0 { @divisors.push(Power { variable, exponent: least }) }
  }

  // Nothing is left of a single addend.
  if addends.size == 1 { return scalar }

  sum.divisor = Span(start, @divisors.size)
  sum.divisor_hash = sum.divisor_hash +% hashes.of_monomial(@common)
  sum.is_negated = addends[0].scalar.is_negative
  if scalar.magnitude == numbers.one { return scalar }

  if addends.all(addend => addend.scalar.magnitude == scalar.magnitude) {
    (sum.has_only_ones, sum.shape_hash) = (true, none)
  } else {
    scalar.magnitude = numbers.one
  }

  scalar
}

// Removes the addends that match, given their positions in the sum, and returns them.
pub inline fn Workspace.take_where(
  edit self,
  edit sum: Sum,
  matches: fn(Size, Addend) -> Bool,
) -> Sum {
  @spare.grow_to(sum.size(), @addends[0])
  edit addends = @addends[sum.addends.start..sum.addends.end]
  sum.take_first(move_to_front(edit addends, edit @spare, matches))
}

// Returns how many items match. Those keep their order, and so do the others.
pub inline fn move_to_front<T: Plain>(
  edit items: [T],
  edit spare: [T],
  matches: fn(Size, T) -> Bool,
) -> Size {
  require spare.size >= items.size

  // Each item is written to both sides, since a branch couldn't be predicted.
  var taken = 0
  for at in 0..items.size {
    item = copy items[at]
    items[taken] = item
    spare[at - taken] = item
    taken += Int(matches(at, item))
  }

  for at in taken..items.size { items[at] = spare[at - taken] }
  taken
}

// Removes the addends that have the variable, and returns them.
pub fn Workspace.take_variable(edit self, edit sum: Sum, variable: u32) -> Sum {
  @spread(sum.divisor)
  if sum.only_variable is none {
    (table, divided) = (@table, @divided[variable])
    return @take_where(edit sum, (_, addend) => table.exponent(addend.term, variable) > divided)
  }

  constant_count = @constants_in_series(sum, variable)
  shape_hash = sum.shape_hash.map(whole => whole -% @shape_hash_of_first(sum, constant_count))
  var taken = copy sum
  sum = taken.take_first(constant_count)
  Sum { ..taken, shape_hash }
}

fn Workspace.constants_in_series(self, sum: Sum, variable: u32) -> Size {
  claim result <= sum.size()

  @addends_of(sum).find_where(addend => @table.exponent(addend.term, variable) > @divided[variable])
    else sum.size()
}

// Counts how many addends have each variable, for the next two functions to read.
pub fn Workspace.count_variables(edit self, edit sum: Sum) {
  @spread(sum.divisor)
  for variable in @counted { @counts[variable] = 0 }
  @counted.clear()
  if sum.only_variable is some(variable) {
    @counted.push(variable)
    @counts[variable] = u32(sum.size() - @constants_in_series(sum, variable))
    return
  }

  for addend in sum.addends.of(@addends) {
    for Power { variable, exponent } in @table.powers_of(addend.term) {
      is_left = exponent > @divided[variable]
      if is_left & (@counts[variable] == 0) { @counted.push(variable) }
      @counts[variable] += u32(is_left)
    }
  }

  if @counted.size == 1 { sum.only_variable = @counted[0] }
}

// Returns the first of the commonest variables, if several addends have it.
pub fn Workspace.commonest_variable(self) -> u32? {
  var best: u64 = 0
  for variable in @counted { best = max(best, @rank(variable)) }
  if best >> 32 > 1 { ~u32.wrap(best) } else { none }
}

// Returns the variables that several addends have, commonest first.
pub fn Workspace.repeated_variables(self) -> List<u32> {
  @counted.filter(variable => @counts[variable] > 1).sorted_by(variable => ~@rank(variable))
}

// This has the variable's count in its top half, and in the other half earlier variables are
// higher.
fn Workspace.rank(self, variable: u32) -> u64 { (u64(@counts[variable]) << 32) | u64(~variable) }

// Splits a sum into groups that each have a common factor. The first has every addend with the
// commonest variable, and so on. Once no variable repeats, equal coefficients go together.
pub fn Workspace.horner_groups(edit self, sum: Sum, edit groups: List<Sum>) {
  groups.clear()
  var rest = sum
  @count_variables(edit rest)
  while rest.size() > 1 and @commonest_variable() is some(variable) {
    decreases rest.size()

    size = rest.size()
    group = @take_variable(edit rest, variable)
    if rest.size() >= size { panic("several addends have the commonest variable") }
    groups.push(group)
    if rest.size() <= 1 { break }
    if rest.size() <= group.size() or rest.only_variable is not none {
      @count_variables(edit rest)
    } else {
      @uncount(group)
    }
  }

  @add_coefficient_groups(rest, edit groups)
}

fn Workspace.uncount(edit self, group: Sum) {
  for addend in group.addends.of(@addends) {
    for Power { variable, exponent } in @table.powers_of(addend.term) {
      @counts[variable] -= u32(exponent > @divided[variable])
    }
  }
}

// Adds a group for each magnitude, in order of appearance. But each 1 is a group by itself.
pub fn Workspace.add_coefficient_groups(edit self, sum: Sum, edit groups: List<Sum>) {
  if sum.size() > 2 and not sum.has_only_ones { @bring_magnitudes_together(sum) }

  var rest = copy sum
  while rest.size() > 0 {
    decreases rest.size()

    addends = @addends_of(rest)
    magnitude = rest.scalar_of(addends[0]).magnitude
    alike =
      addends.find_where(addend => magnitude == numbers.one or addend.scalar.magnitude != magnitude)
    groups.push(rest.take_first(max(alike else addends.size, 1)))
  }
}

fn Workspace.bring_magnitudes_together(edit self, sum: Sum) {
  edit addends = @addends[sum.addends.start..sum.addends.end]
  if addends.size > max_inserted {
    var firsts = Map<NumberId, TermId>()
    for addend in addends {
      _ = firsts.get_or_insert(addend.scalar.magnitude, addend.term)
    }

    firsts.swap_remove(numbers.one)
    addends.sort_by_int(addend => firsts.get(addend.scalar.magnitude) else addend.term)
    return
  }

  for at in 2..addends.size {
    magnitude = addends[at].scalar.magnitude
    if magnitude == numbers.one { continue }
    last =
      addends[..at].find_last_where(addend => addend.scalar.magnitude == magnitude) else continue
    addends[last + 1..at + 1].rotate_right(1)
  }
}

// Removes the addends that have the magnitude, which mustn't be 1, and returns them.
pub fn Workspace.take_magnitude(edit self, edit sum: Sum, magnitude: NumberId) -> Sum {
  @take_where(edit sum, (_, addend) => addend.scalar.magnitude == magnitude)
}

pub fn Workspace.hash(self, edit sum: Sum) -> u64 {
  if sum.shape_hash is none { sum.shape_hash = @shape_hash_of_first(sum, sum.size()) }
  addends = @addends_of(sum)
  hashes.of_sum(addends.size, sum.shape_hash, at => @for_hashing(sum, addends[at]))
}

fn Workspace.shape_hash_of_first(self, sum: Sum, count: Size) -> u64 {
  addends = @addends_of(sum)
  hashes.of_shape(count, addends.size, at => @for_hashing(sum, addends[at]))
}

inline fn Workspace.for_hashing(self, sum: Sum, addend: Addend) -> (u64, Scalar) {
  (@table.hash_of(addend.term) -% sum.divisor_hash, sum.scalar_of(addend))
}

// Whether two sums are equal, given that each has had its common factor pulled out. The earlier one
// may have been split since, which leaves its addends in another order.
pub fn Workspace.are_equal(self, earlier: Sum, later: Sum) -> Bool {
  (left, right) = (@addends_of(earlier).sorted_by(addend => addend.term), @addends_of(later))
  left.size == right.size and left.size.all_below(at => {
    earlier.scalar_of(left[at]) == later.scalar_of(right[at])
      and @table.are_in_proportion(left[at].term, right[at].term, left[0].term, right[0].term)
  })
}
