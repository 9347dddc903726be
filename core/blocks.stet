// Evaluates a plan at a block of points side by side. Each point has a running value, and those
// stay in vector registers. A value that's needed later is saved in a row, which has one for each
// point.

import cpu/simd512
import ./coefficient { Ring }

pub const block_size = 32
pub const tile_size = 8

// Constants are given by their position in the plan, and everything else by its row.
pub type Operand = row(u32) | constant(u32) | row_times_row(u32, u32) | row_times_constant(u32, u32)

pub type Action = load | negate | add | subtract | subtract_from | multiply

pub data Instruction { action: Action, operand: Operand, save_to: u32? = none }

pub data Program {
  variable_count: Size,
  row_count: Size,
  variable_tiles: List<Size>,  // The first variable of each tile. These fill the first rows.
  instructions: List<Instruction>,
  outputs: List<u32>,
}

// Adds the results for the first block of points. This suits any type, since it copies no more than
// it has to. Floats use tiles.stet instead.
pub fn Program.evaluate_block<T: Ring>(
  self,
  constants: [T],
  points: [T],
  edit rows: [T],
  edit results: List<T>,
) {
  for number, first in @variable_tiles {
    for variable in first..min(first + tile_size, @variable_count) {
      edit row = rows.chunk(number * tile_size + variable - first, block_size)
      for lane in 0..block_size { row[lane] = points[lane * @variable_count + variable] }
    }
  }

  run<T, block_size>(@instructions, constants, edit rows)
  for lane in 0..block_size {
    for row in @outputs { results.push(rows.chunk(row, block_size)[lane]) }
  }
}

// Runs the instructions on a block of `size` points.
pub simd fn run<T: Ring, size>(instructions: [Instruction], constants: [T], edit rows: [T]) {
  simd512.enable()

  var values = [T.zero(); size]
  for Instruction { action, operand, save_to } in instructions {
    match operand {
      :row(a) => {
        row = rows.chunk(a, size)
        apply(action, edit values, lane => row[lane])
      }
      :constant(index) => {
        constant = constants[index]
        apply(action, edit values, _ => constant)
      }
      :row_times_row(a, b) => {
        left = rows.chunk(a, size)
        right = rows.chunk(b, size)
        apply(action, edit values, lane => left[lane].times(right[lane]))
      }
      :row_times_constant(a, index) => {
        row = rows.chunk(a, size)
        constant = constants[index]
        apply(action, edit values, lane => row[lane].times(constant))
      }
    }

    if save_to is some(number) {
      edit row = rows.chunk(number, size)
      for lane in 0..size { row[lane] = values[lane] }
    }
  }
}

inline fn apply<T: Ring, size>(action: Action, edit values: [T; size], operand: fn(Size) -> T) {
  match action {
    :load => for lane in 0..size { values[lane] = operand(lane) }
    :negate => for lane in 0..size { values[lane] = T.zero().minus(operand(lane)) }
    :add => for lane in 0..size { values[lane] = values[lane].plus(operand(lane)) }
    :subtract => for lane in 0..size { values[lane] = values[lane].minus(operand(lane)) }
    :subtract_from => for lane in 0..size { values[lane] = operand(lane).minus(values[lane]) }
    :multiply => for lane in 0..size { values[lane] = values[lane].times(operand(lane)) }
  }
}
