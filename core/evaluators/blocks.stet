// Evaluates a plan at a block of points side by side. Each point has a running value, and those
// stay in vector registers. A value that's needed later is saved in a row, which has one for each
// point.

part proofs/blocks

import cpu/simd512
import ../claims/meaning { Inputs, Number, inputs_of, nth }
import ../coefficient { Ring }
import ../steps { Outline }

// Points that don't fill a block are evaluated one at a time, so this is smaller than tiles.stet's.
// With 64, large batches of Ints are no faster, and 48 points take twice as long.
pub const block_size = 32

pub const tile_size = 8

// Constants are given by their position in the plan, and everything else by its row.
pub type Operand = row(u32) | constant(u32) | row_times_row(u32, u32) | row_times_constant(u32, u32)

pub type Action = load | negate | add | subtract | subtract_from | multiply

pub data Instruction { action: Action, operand: Operand, save_to: u32? = none }

pub data Program {
  variable_count: Size,
  constant_count: Size,
  row_count: u32,
  variable_tiles: List<Size>,  // The first variable of each tile. These fill the first rows.
  instructions: List<Instruction>,
  outputs: List<u32>,
}
  where tile_size * variable_tiles.size <= row_count,
    every first in variable_tiles { first < variable_count },
    every instruction in instructions { instruction.fits(row_count, constant_count) },
    every row in outputs { row < row_count }

fn Instruction.fits(self, row_count: u32, constant_count: Size) -> Bool {
  if @save_to is some(row) and row >= row_count { return false }
  match @operand {
    :row(row) => row < row_count
    :constant(index) => index < constant_count
    :row_times_row(left, right) => left < row_count and right < row_count
    :row_times_constant(row, index) => row < row_count and index < constant_count
  }
}

pub fn Program.has_shape_of(self, outline: Outline) -> Bool {
  @variable_count == outline.variable_count
    and @constant_count == outline.constant_count
    and @outputs.size == outline.outputs.size
}

// Returns the variable that a row starts out with.
pub fn Program.variable_in(self, row: Size) -> Size? {
  variable = (try @variable_tiles.get(row / tile_size)) + row % tile_size
  if variable < @variable_count { variable } else { none }
}

// What the instructions have worked out for one point. A value is none if it's left over from
// another block.
pub spec data PointState { running: Number?, rows: List<Number?> }

pub spec fn PointState.row(self, row: Int) -> Number? {
  if 0 <= row < @rows.size { @rows[row] } else { none }
}

pub spec fn PointState.value(self, operand: Operand, given: Inputs) -> Number? {
  match operand {
    :row(row) => @row(row)
    :constant(index) => given.constants.get(index)
    :row_times_row(left, right) => (try @row(left)).times(try @row(right))
    :row_times_constant(row, index) => (try @row(row)).times(try given.constants.get(index))
  }
}

spec fn Action.result(self, running: Number?, operand: Number?) -> Number? {
  match self {
    :load => operand
    :negate => (try operand).negated()
    :add => (try running).plus(try operand)
    :subtract => (try running).minus(try operand)
    :subtract_from => (try operand).minus(try running)
    :multiply => (try running).times(try operand)
  }
}

pub spec fn PointState.after(self, instruction: Instruction, given: Inputs) -> PointState {
  running = instruction.action.result(@running, @value(instruction.operand, given))
  if instruction.save_to is some(row) and row < @rows.size {
    return PointState { running, rows: @rows.with_item_at(row, running) }
  }

  PointState { running, rows: @rows }
}

// A point's state after the first few instructions.
pub spec fn Program.state_after(self, given: Inputs, count: Int) -> PointState {
  opaque

  require 0 <= count <= @instructions.size
  decreases count
  claim result.rows.size == @row_count

  if count > 0 {
    return @state_after(given, count - 1).after(@instructions[count - 1], given)
  }

  rows = range_list(0, @row_count).map(row => given.point.get(try @variable_in(row)))
  PointState { running: none, rows }
}

pub spec fn Program.output(self, given: Inputs, at: Int) -> Number? {
  @state_after(given, @instructions.size).row(try @outputs.get(at))
}

// Points that lie end to end. There may be more after the ones that are counted.
pub data Batch<T: Owned> { program: read Program, constants: [T], point_count: Size, points: [T] }
  where constants.size == program.constant_count,
    point_count * program.variable_count <= points.size,
    point_count * program.outputs.size <= 1 << 56

pub spec fn Batch.inputs<T: Ring>(self, point: Int) -> Inputs {
  opaque

  inputs_of(@constants, nth(@points, @program.variable_count, point))
}

// What the instructions give, where the points' outputs lie end to end.
pub spec fn Batch.result<T: Ring>(self, at: Int) -> Number? {
  opaque

  count = @program.outputs.size
  if count == 0 { none } else { @program.output(@inputs(at / count), at % count) }
}

pub spec fn is_value<T: Ring>(value: T, wanted: Number?) -> Bool {
  if wanted is some(number) { identical(value.number(), number) }
}

// Whether these are the batch's results, from a position on.
pub spec fn Batch.has_results<T: Ring>(self, start: Int, results: [T]) -> Bool {
  every at, value in results { is_value(value, @result(start + at)) }
}

// What a place in the rows should hold after the first few instructions.
pub spec fn Batch.in_rows<T: Ring, size>(self, count: Int, at: Int) -> Number? {
  require 0 <= count <= @program.instructions.size

  @program.state_after(@inputs(at % size), count).row(at / size)
}

pub spec fn Batch.has_rows<T: Ring, size>(self, count: Int, rows: [T]) -> Bool {
  require 0 <= count <= @program.instructions.size

  every at, value in rows { is_value(value, @in_rows<size>(count, at)) }
}

// Evaluates the points that fill whole blocks. This suits any type, since it copies no more than it
// has to. Floats use tiles.stet instead.
pub fn Batch.evaluate_whole_blocks<T: Ring>(self) -> List<T> {
  claim result.size == (@point_count - @point_count % block_size) * @program.outputs.size
  claim @has_results(0, result)

  var results = List<T>()
  results.reserve_exact(@point_count * @program.outputs.size)
  if @point_count < block_size { return results }

  var rows = List.filled(Int(@program.row_count) * block_size, T.zero())
  for number in 0..@point_count / block_size {
    invariant results.size == number * block_size * @program.outputs.size

    first = number * block_size
    block = Batch {
      ..self,
      point_count: block_size,
      points: @points[first * @program.variable_count..],
    }

    block.load_variables(edit rows)
    block.run<block_size>(edit rows)
    block.add_results(rows, edit results)
    proof block.is_part_of(self, first, block_size)
  }

  results
}

inline fn Batch.load_variables<T: Ring>(self, edit rows: [T]) {
  require @point_count == block_size, rows.size == @program.row_count * block_size
  claim @has_rows<block_size>(0, rows)

  for row in 0..tile_size * @program.variable_tiles.size {
    variable = @program.variable_in(row) else continue
    for lane in 0..block_size {
      invariant every at in 0..row * block_size + lane {
        is_value(rows[at], @in_rows<block_size>(0, at))
      }

      rows[row * block_size + lane] = @points[lane * @program.variable_count + variable]
    }
  }
}

inline fn Batch.add_results<T: Ring>(self, rows: [T], edit results: List<T>) {
  spec start = old results.size
  spec count = @program.outputs.size
  spec has_run = @has_rows<block_size>(@program.instructions.size, rows)

  require rows.size == @program.row_count * block_size
  claim results.size == start + block_size * count and identical(results[..start], old results)
  claim if has_run {
    every at in start..results.size { is_value(results[at], @result(at - start)) }
  }

  for lane in 0..block_size {
    invariant results.size == start + lane * count and identical(results[..start], old results)
    invariant if has_run {
      every at in start..results.size { is_value(results[at], @result(at - start)) }
    }

    for row in @program.outputs { results.push(rows[Int(row) * block_size + lane]) }
  }
}

// Runs the instructions on a block of `size` points.
pub simd fn Batch.run<T: Ring, size>(self, edit rows: [T]) {
  spec is_loaded = @has_rows<size>(0, old rows)

  require rows.size == @program.row_count * size
  claim if is_loaded { @has_rows<size>(@program.instructions.size, rows) }

  simd512.enable()

  var values = [T.zero(); size]
  for done, instruction in @program.instructions {
    invariant if is_loaded { @has_rows<size>(done, rows) and @has_running(done, values) }

    spec (rows_before, values_before) = (rows, values)
    instruction.work_out(@constants, rows, edit values)
    proof if is_loaded { @works_out<size>(done, rows_before, values_before, values) }
    if instruction.save_to is some(number) { save(values, number, edit rows) }
  }
}

spec fn Operand.value<T: Ring, size>(self, constants: [T], rows: [T], lane: Int) -> Number? {
  match self {
    :row(row) => (try rows.get(row * size + lane)).number()
    :constant(index) => (try constants.get(index)).number()
    :row_times_row(left, right) => (try rows.get(left * size + lane)).number()
      .times((try rows.get(right * size + lane)).number())
    :row_times_constant(row, index) =>
      (try rows.get(row * size + lane)).number().times((try constants.get(index)).number())
  }
}

// Whether the first few lanes have been worked out, and the others are as they were.
spec fn Instruction.gives<T: Ring, size>(
  self,
  constants: [T],
  rows: [T],
  before: [T; size],
  after: [T; size],
  count: Int,
) -> Bool {
  every lane in 0..size {
    if lane < count {
      operand = @operand.value<T, size>(constants, rows, lane)
      operand is not none and is_value(after[lane], @action.result(before[lane].number(), operand))
    } else {
      identical(after[lane], before[lane])
    }
  }
}

inline fn Instruction.work_out<T: Ring, size>(
  self,
  constants: [T],
  rows: [T],
  edit values: [T; size],
) {
  claim @gives(constants, rows, old values, values, size)

  match @operand {
    :row(a) => {
      row = rows.chunk(a, size)
      apply(@action, edit values, lane => {
        invariant @gives(constants, rows, old values, values, lane)

        row[lane]
      })
    }
    :constant(index) => {
      constant = constants[index]
      apply(@action, edit values, lane => {
        invariant @gives(constants, rows, old values, values, lane)

        constant
      })
    }
    :row_times_row(a, b) => {
      left = rows.chunk(a, size)
      right = rows.chunk(b, size)
      apply(@action, edit values, lane => {
        invariant @gives(constants, rows, old values, values, lane)

        left[lane].times(right[lane])
      })
    }
    :row_times_constant(a, index) => {
      row = rows.chunk(a, size)
      constant = constants[index]
      apply(@action, edit values, lane => {
        invariant @gives(constants, rows, old values, values, lane)

        row[lane].times(constant)
      })
    }
  }
}

inline fn save<T: Ring, size>(values: [T; size], number: u32, edit rows: [T]) {
  claim every at, value in rows {
    identical(value, if at / size == number { values[at % size] } else { (old rows)[at] })
  }

  edit row = rows.chunk(number, size)
  for lane in 0..size { row[lane] = values[lane] }
}

inline fn apply<T: Ring, size>(action: Action, edit values: [T; size], operand: fn(Int) -> T) {
  match action {
    :load => for lane in 0..size { values[lane] = operand(lane) }
    :negate => for lane in 0..size { values[lane] = T.zero().minus(operand(lane)) }
    :add => for lane in 0..size { values[lane] = values[lane].plus(operand(lane)) }
    :subtract => for lane in 0..size { values[lane] = values[lane].minus(operand(lane)) }
    :subtract_from => for lane in 0..size { values[lane] = operand(lane).minus(values[lane]) }
    :multiply => for lane in 0..size { values[lane] = values[lane].times(operand(lane)) }
  }
}
