// Writes a plan's steps. Asking for a step that's already there returns its slot, so equal work is
// only done once, even for different outputs.

import ../claims/baseline
import ../coefficient { Coefficient }
import ../steps { Draft, Slot, Step, additions_in, multiplications_in }

pub type Writer<T: Coefficient> {
  constants: List<T> = [],
  constant_indexes: Map<T.Identity, Size> = Map(),
  steps: List<Step> = [],
  slots: Map<Step, Slot> = Map(),
}

// A slot's value, or its opposite. Signs are carried along until a subtraction can absorb them.
pub data Signed { slot: Slot, is_negative: Bool }

pub fn Signed.negated_if(self, condition: Bool) -> Signed {
  Signed { slot: @slot, is_negative: @is_negative != condition }
}

pub fn Writer.new() -> Writer<T> { Writer {} }

pub spec fn Writer.multiplications(self) -> Int { multiplications_in(@steps) }

pub spec fn Writer.additions(self) -> Int { additions_in(@steps) }

pub fn Writer.variable(edit self, index: Size) -> Slot { @write(:variable(index)) }

pub fn Writer.constant(edit self, value: T) -> Slot {
  index = @constant_indexes.get_or_insert(value.identity(), @constants.size)
  if index == @constants.size { @constants.push(value) }
  @write(:constant(index))
}

pub fn Writer.multiply(edit self, a: Slot, b: Slot) -> Slot {
  @write(:multiply(min(a, b), max(a, b)))
}

// Raises a variable to a power, by repeated squaring.
pub fn Writer.power(edit self, variable: Size, exponent: u32) -> Slot {
  require exponent > 0
  decreases exponent
  claim @multiplications() <= (old self).multiplications() + baseline.of_power(exponent)
  claim @additions() == (old self).additions()

  if exponent == 1 { return @variable(variable) }

  half = @power(variable, exponent / 2)
  square = @multiply(half, half)
  if exponent % 2 == 0 { return square }

  base = @variable(variable)
  @multiply(square, base)
}

// The product of no factors is 1.
pub fn Writer.product(edit self, factors: [Slot]) -> Slot {
  claim @multiplications() <= (old self).multiplications() + max(factors.size - 1, 0)
  claim @additions() == (old self).additions()

  var product = factors.first() else return @constant(T.one())
  for factor in factors[1..] { product = @multiply(product, factor) }

  product
}

// The sum of no addends is 0.
pub fn Writer.sum(edit self, addends: [Signed]) -> Signed {
  claim @multiplications() == (old self).multiplications()
  claim @additions() <= (old self).additions() + max(addends.size - 1, 0)

  var sum = addends.first() else return Signed { slot: @constant(T.zero()), is_negative: false }
  for addend in addends[1..] { sum = @add(sum, addend) }

  sum
}

fn Writer.add(edit self, a: Signed, b: Signed) -> Signed {
  step: Step = if a.is_negative == b.is_negative {
    :add(min(a.slot, b.slot), max(a.slot, b.slot))
  } else if b.is_negative {
    :subtract(a.slot, b.slot)
  } else {
    :subtract(b.slot, a.slot)
  }

  Signed { slot: @write(step), is_negative: a.is_negative and b.is_negative }
}

pub fn Writer.finish(take self, results: [Signed]) -> Draft<T> {
  claim multiplications_in(result.steps) == (old self).multiplications()
  claim additions_in(result.steps) == (old self).additions()

  var writer = take self, outputs = List<Slot>()
  for signed in results {
    outputs.push(if signed.is_negative { writer.write(:negate(signed.slot)) } else { signed.slot })
  }

  Draft { constants: writer.constants, steps: writer.steps, outputs }
}

pub fn Writer.write(edit self, step: Step) -> Slot {
  if @slots.get(step) is some(slot) { return slot }
  @slots[step] = @steps.size
  @steps.push(step)
  @steps.size - 1
}
