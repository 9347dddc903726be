// Checks that rows of lanes work out exactly what a plan's steps do. The scheduler says which step
// it meant each lane for, so each lane can be checked by itself.

part proofs/lane_check

import ../claims/meaning { Inputs, value_of }
import ../steps { Outline, Slot }
import ./lanes {
  Half, Position, Program, first_half, one_position, second_half, variables_start, width,
  zero_position,
}

// Whether the program gives the steps' outputs, bit for bit, for all constants and at every point.
pub spec fn follows(program: Program, outline: Outline) -> Bool {
  opaque

  program.outputs.size == outline.outputs.size and every given: Inputs {
    if outline.accepts(given) and given.are_doubles() {
      every at, slot in outline.outputs {
        identical(
          value_of(outline.steps, given, slot),
          :double(program.value_at(given, program.outputs[at])),
        )
      }
    }
  }
}

// `slots` has the step that each lane is meant for, row by row, or none if it's idle.
pub fn is_right(program: Program, outline: Outline, slots: [Slot?]) -> Bool {
  claim if result { follows(program, outline) }

  if slots.size != width * program.rows.size or program.outputs.size != outline.outputs.size {
    return false
  }

  if program.results_start < variables_start + outline.variable_count + outline.constant_count {
    return false
  }

  checker = Checker { program, outline, slots }
  for at in 0..slots.size {
    invariant every given: Inputs {
      if checker.accepts(given) { checker.are_right(given, at) }
    }

    if not checker.is_lane_right(at) { return false }
  }

  for at, slot in outline.outputs {
    if not checker.holds(program.outputs[at], slot) { return false }
  }

  true
}

type Checker { program: read Program, outline: read Outline, slots: [Slot?] }
  where slots.size == width * program.rows.size,
    program.results_start >= variables_start + outline.variable_count + outline.constant_count

// Half of a lane's sum, as ±(input * stored) * previous. A factor that isn't used is 1.
data Product { is_negative: Bool, input: Int, stored: Int, previous: Int }

fn Product.is_zero(self) -> Bool {
  @input == zero_position and @stored == one_position and @previous == one_position
}

fn Checker.is_lane_right(self, at: Size) -> Bool {
  require at < @slots.size
  claim if result {
    every given: Inputs {
      if @are_right(given, at) { @are_right(given, at + 1) }
    }
  }

  slot = @slots[at] else return true
  (row, lane) = (@program.rows[at / width], at % width)
  (first, second) = (first_half(row.controls[lane]), second_half(row.controls[lane]))
  if at < width and (first.uses_previous or second.uses_previous) { return false }

  (left, right) = (@product(at, first, one_position), @product(at, second, row.stored[lane]))
  is_right = @is_sum(left, right, slot) or @is_sum(right, left, slot)
  prove every given: Inputs {
    if is_right and @are_right(given, at) {
      @is_value(given, slot, @program.value_at(given, @program.results_start + at))
    }
  } by {
    lane_is_its_sum(self, given, at, left, right)
    sum_is_sound(self, given, at, left, right, slot)
    sum_is_sound(self, given, at, right, left, slot)
  }

  is_right
}

fn Checker.product(self, at: Size, half: Half, stored: Position) -> Product {
  Product {
    is_negative: half.is_negative,
    input: @program.registers[half.register],
    stored,
    previous: if half.uses_previous { @program.results_start + at - width } else { one_position },
  }
}

// Adding -0 changes no float, though adding 0 does.
fn Checker.is_sum(self, left: Product, right: Product, slot: Slot) -> Bool {
  if left.is_negative or slot >= @outline.steps.size { return false }
  if right.is_negative and right.is_zero() and @is_magnitude(left, slot) { return true }

  match @outline.steps[slot] {
    :add(a, b) => not right.is_negative and @is_magnitude(left, a) and @is_magnitude(right, b)
    :subtract(a, b) => right.is_negative and @is_magnitude(left, a) and @is_magnitude(right, b)
    :negate(a) => right.is_negative and left.is_zero() and @is_magnitude(right, a)
    else => false
  }
}

// Whether the product is the step's value, apart from its sign. Floats can't be regrouped, so three
// factors have to be multiplied in the steps' own order.
fn Checker.is_magnitude(self, product: Product, slot: Slot) -> Bool {
  Product { input, stored, previous, .. } = product
  if previous == one_position { return @is_product(input, stored, slot) }
  if stored == one_position { return @is_product(input, previous, slot) }
  if input == one_position { return @is_product(stored, previous, slot) }

  some(:multiply(a, b)) = @outline.steps.get(slot) else return false
  @is_product(input, stored, a) and @holds(previous, b)
    or @is_product(input, stored, b) and @holds(previous, a)
}

fn Checker.is_product(self, left: Int, right: Int, slot: Slot) -> Bool {
  if right == one_position { return @holds(left, slot) }
  if left == one_position { return @holds(right, slot) }

  some(:multiply(a, b)) = @outline.steps.get(slot) else return false
  @holds(left, a) and @holds(right, b) or @holds(left, b) and @holds(right, a)
}

fn Checker.holds(self, position: Int, slot: Slot) -> Bool {
  if position >= @program.results_start {
    return @slots.get(position - @program.results_start) is some(some(held)) and held == slot
  }

  match @outline.steps.get(slot) {
    some(:variable(index)) => position == variables_start + index
    some(:constant(index)) => position == variables_start + @outline.variable_count + index
    else => false
  }
}
