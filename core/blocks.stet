// Evaluates a plan at a block of points side by side. Each point has a running value, and those
// stay in vector registers. A value that's needed later is saved in a row, which has one for each
// point.

import cpu/simd512
import ./coefficient { Ring }
import ./meaning { Inputs, Number }
import ./steps { Outline }

pub const block_size = 32
pub const tile_size = 8

// Constants are given by their position in the plan, and everything else by its row.
pub type Operand = row(u32) | constant(u32) | row_times_row(u32, u32) | row_times_constant(u32, u32)

pub type Action = load | negate | add | subtract | subtract_from | multiply

pub data Instruction { action: Action, operand: Operand, save_to: u32? = none }

pub data Program {
  variable_count: Size,
  constant_count: Size,
  row_count: u32,
  variable_tiles: List<Size>,  // The first variable of each tile. These fill the first rows.
  instructions: List<Instruction>,
  outputs: List<u32>,
}
  where tile_size * variable_tiles.size <= row_count,
    every first in variable_tiles { first < variable_count },
    every instruction in instructions { instruction.fits(row_count, constant_count) },
    every row in outputs { row < row_count }

fn Instruction.fits(self, row_count: u32, constant_count: Size) -> Bool {
  if @save_to is some(row) and row >= row_count { return false }
  match @operand {
    :row(row) => row < row_count
    :constant(index) => index < constant_count
    :row_times_row(left, right) => left < row_count and right < row_count
    :row_times_constant(row, index) => row < row_count and index < constant_count
  }
}

pub fn Program.has_shape_of(self, outline: Outline) -> Bool {
  @variable_count == outline.variable_count
    and @constant_count == outline.constant_count
    and @outputs.size == outline.outputs.size
}

// Returns the variable that a row starts out with.
pub fn Program.variable_in(self, row: Size) -> Size? {
  variable = (try @variable_tiles.get(row / tile_size)) + row % tile_size
  if variable < @variable_count { variable } else { none }
}

// What the instructions have worked out for one point. A value is none if it's left over from
// another block.
pub spec data PointState { running: Number?, rows: List<Number?> }

pub spec fn PointState.row(self, row: Int) -> Number? {
  if 0 <= row < @rows.size { @rows[row] } else { none }
}

pub spec fn PointState.value(self, operand: Operand, given: Inputs) -> Number? {
  match operand {
    :row(row) => @row(row)
    :constant(index) => given.constants.get(index)
    :row_times_row(left, right) => (try @row(left)).times(try @row(right))
    :row_times_constant(row, index) => (try @row(row)).times(try given.constants.get(index))
  }
}

spec fn Action.result(self, running: Number?, operand: Number?) -> Number? {
  match self {
    :load => operand
    :negate => (try operand).negated()
    :add => (try running).plus(try operand)
    :subtract => (try running).minus(try operand)
    :subtract_from => (try operand).minus(try running)
    :multiply => (try running).times(try operand)
  }
}

pub spec fn PointState.after(self, instruction: Instruction, given: Inputs) -> PointState {
  running = instruction.action.result(@running, @value(instruction.operand, given))
  if instruction.save_to is some(row) and row < @rows.size {
    return PointState { running, rows: @rows.with_item_at(row, running) }
  }

  PointState { running, rows: @rows }
}

// A point's state after the first few instructions.
pub spec fn Program.state_after(self, given: Inputs, count: Int) -> PointState {
  opaque

  require 0 <= count <= @instructions.size
  decreases count
  claim result.rows.size == @row_count

  if count > 0 {
    return @state_after(given, count - 1).after(@instructions[count - 1], given)
  }

  rows = range_list(0, @row_count).map(row => given.point.get(try @variable_in(row)))
  PointState { running: none, rows }
}

pub spec fn Program.output(self, given: Inputs, at: Int) -> Number? {
  @state_after(given, @instructions.size).row(try @outputs.get(at))
}

// Adds the results for the first block of points. This suits any type, since it copies no more than
// it has to. Floats use tiles.stet instead.
pub fn Program.evaluate_block<T: Ring>(
  self,
  constants: [T],
  points: [T],
  edit rows: [T],
  edit results: List<T>,
) {
  for number, first in @variable_tiles {
    for variable in first..min(first + tile_size, @variable_count) {
      edit row = rows.chunk(number * tile_size + variable - first, block_size)
      for lane in 0..block_size { row[lane] = points[lane * @variable_count + variable] }
    }
  }

  run<T, block_size>(@instructions, constants, edit rows)
  for lane in 0..block_size {
    for row in @outputs { results.push(rows.chunk(row, block_size)[lane]) }
  }
}

// Runs the instructions on a block of `size` points.
pub simd fn run<T: Ring, size>(instructions: [Instruction], constants: [T], edit rows: [T]) {
  simd512.enable()

  var values = [T.zero(); size]
  for Instruction { action, operand, save_to } in instructions {
    match operand {
      :row(a) => {
        row = rows.chunk(a, size)
        apply(action, edit values, lane => row[lane])
      }
      :constant(index) => {
        constant = constants[index]
        apply(action, edit values, _ => constant)
      }
      :row_times_row(a, b) => {
        left = rows.chunk(a, size)
        right = rows.chunk(b, size)
        apply(action, edit values, lane => left[lane].times(right[lane]))
      }
      :row_times_constant(a, index) => {
        row = rows.chunk(a, size)
        constant = constants[index]
        apply(action, edit values, lane => row[lane].times(constant))
      }
    }

    if save_to is some(number) {
      edit row = rows.chunk(number, size)
      for lane in 0..size { row[lane] = values[lane] }
    }
  }
}

inline fn apply<T: Ring, size>(action: Action, edit values: [T; size], operand: fn(Size) -> T) {
  match action {
    :load => for lane in 0..size { values[lane] = operand(lane) }
    :negate => for lane in 0..size { values[lane] = T.zero().minus(operand(lane)) }
    :add => for lane in 0..size { values[lane] = values[lane].plus(operand(lane)) }
    :subtract => for lane in 0..size { values[lane] = values[lane].minus(operand(lane)) }
    :subtract_from => for lane in 0..size { values[lane] = operand(lane).minus(values[lane]) }
    :multiply => for lane in 0..size { values[lane] = values[lane].times(operand(lane)) }
  }
}
