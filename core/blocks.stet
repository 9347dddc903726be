// Evaluates a plan at a block of points side by side. Each point has a running value, and those
// stay in vector registers. A value that's needed later is saved in a row, which has one for each
// point.

import cpu/simd512
import ./coefficient { Ring }

pub const block_size = 64
pub const tile_size = 8

// Constants are given by their position in the plan, and everything else by its row.
pub type Operand = row(u32) | constant(u32) | row_times_row(u32, u32) | row_times_constant(u32, u32)

pub type Action = load | negate | add | subtract | subtract_from | multiply

pub data Instruction { action: Action, operand: Operand, save_to: u32? = none }

pub data Program {
  variable_count: Size,
  output_count: Size,
  row_count: Size,
  variable_tiles: List<Size>,  // The first variable of each tile. These fill the first rows.
  instructions: List<Instruction>,
  output_tiles: List<[u32; tile_size]>,
}

// Waking other threads only pays for at least about this many instructions' work.
const min_shared_work = 4000
const share_count = 8

pub fn Program.evaluate<T: Ring>(self, constants: [T], point_count: Size, points: [T]) -> List<T> {
  var results = List<T>()
  results.reserve_exact(point_count * @output_count)
  @each_block(constants, point_count, points, (_, block) => results.extend(block))
  results
}

pub fn Program.evaluate_on_all_cores<T: Ring + Plain>(
  self,
  constants: [T],
  point_count: Size,
  points: [T],
) -> List<T> {
  block_count = point_count.ceil_div(block_size)
  block_work = @instructions.size + 16 * (@variable_tiles.size + @output_tiles.size)
  if block_count <= min_shared_work.ceil_div(block_work) {
    return @evaluate(constants, point_count, points)
  }

  var results = List.filled(point_count * @output_count, T.zero())
  share_size = block_count.ceil_div(share_count) * block_size * @output_count
  results.parallel_chunks(share_size, (start, edit share) => {
    rest = points[start / @output_count * @variable_count..]
    @each_block(constants, share.size / @output_count, rest, (at, block) => {
      share[at..][..block.size].copy_from(block)
    })
  })

  results
}

// Evaluates the first few points, and passes on each block's results, with their position.
fn Program.each_block<T: Ring>(
  self,
  constants: [T],
  point_count: Size,
  points: [T],
  receive: fn(Size, [T]),
) {
  var rows = List.filled(@row_count * block_size, T.zero())
  var results = List.filled(block_size * @output_count + tile_size, T.zero())
  needed = if @variable_tiles.is_empty() { 0 } else { block_size * @variable_count + tile_size }
  for first in 0..point_count by block_size {
    rest = points[first * @variable_count..]
    if rest.size >= needed {
      @evaluate_block(constants, rest, edit rows, edit results)
    } else {
      // The last points are padded with copies of themselves, since a made-up one could overflow.
      @evaluate_block(constants, rest.repeat(needed.ceil_div(rest.size)), edit rows, edit results)
    }

    receive(first * @output_count, results[..min(block_size, point_count - first) * @output_count])
  }
}

// Values go between points and rows in square tiles. A tile may overhang into the next points, so
// the slices need room for that, and the outputs' last tile is written first.
simd fn Program.evaluate_block<T: Ring>(
  self,
  constants: [T],
  points: [T],
  edit rows: [T],
  edit results: [T],
) {
  simd512.enable()

  for number, variable in @variable_tiles {
    for first in 0..block_size by tile_size {
      var tile = [[T.zero(); tile_size]; tile_size]
      for line in 0..tile_size {
        copy_line(points[(first + line) * @variable_count + variable..], edit tile[line])
      }

      write_transposed(tile, block_size, edit rows[number * tile_size * block_size + first..])
    }
  }

  run(@instructions, constants, edit rows)

  for number, outputs in reverse @output_tiles {
    for first in 0..block_size by tile_size {
      var tile = [[T.zero(); tile_size]; tile_size]
      for line in 0..tile_size {
        copy_line(rows.chunk(outputs[line], block_size)[first..], edit tile[line])
      }

      write_transposed(
        tile,
        @output_count,
        edit results[first * @output_count + number * tile_size..],
      )
    }
  }
}

inline fn write_transposed<T: Ring>(tile: [[T; tile_size]; tile_size], stride: Size, edit to: [T]) {
  var turned = [[T.zero(); tile_size]; tile_size]
  for line in 0..tile_size {
    for at in 0..tile_size { turned[line][at] = tile[at][line] }
  }

  for line in 0..tile_size { copy_line(turned[line], edit to[line * stride..]) }
}

inline fn copy_line<T: Ring>(from: [T], edit to: [T]) {
  require from.size >= tile_size, to.size >= tile_size

  for at in 0..tile_size { to[at] = from[at] }
}

simd fn run<T: Ring>(instructions: [Instruction], constants: [T], edit rows: [T]) {
  simd512.enable()

  var values = [T.zero(); block_size]
  for Instruction { action, operand, save_to } in instructions {
    match operand {
      :row(a) => {
        row = rows.chunk(a, block_size)
        apply(action, edit values, lane => row[lane])
      }
      :constant(index) => {
        constant = constants[index]
        apply(action, edit values, _ => constant)
      }
      :row_times_row(a, b) => {
        left = rows.chunk(a, block_size)
        right = rows.chunk(b, block_size)
        apply(action, edit values, lane => left[lane].times(right[lane]))
      }
      :row_times_constant(a, index) => {
        row = rows.chunk(a, block_size)
        constant = constants[index]
        apply(action, edit values, lane => row[lane].times(constant))
      }
    }

    if save_to is some(number) {
      edit row = rows.chunk(number, block_size)
      for lane in 0..block_size { row[lane] = values[lane] }
    }
  }
}

inline fn apply<T: Ring>(action: Action, edit values: [T; block_size], operand: fn(Size) -> T) {
  match action {
    :load => for lane in 0..block_size { values[lane] = operand(lane) }
    :negate => for lane in 0..block_size { values[lane] = T.zero().minus(operand(lane)) }
    :add => for lane in 0..block_size { values[lane] = values[lane].plus(operand(lane)) }
    :subtract => for lane in 0..block_size { values[lane] = values[lane].minus(operand(lane)) }
    :subtract_from => for lane in 0..block_size { values[lane] = operand(lane).minus(values[lane]) }
    :multiply => for lane in 0..block_size { values[lane] = values[lane].times(operand(lane)) }
  }
}
