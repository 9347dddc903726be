// Evaluates many float points, on every core. Floats are cheap to copy, so they go between points
// and rows in square tiles, which a few vector instructions transpose.

import cpu/simd512
import ./blocks { Batch, tile_size }
import ./coefficient { Ring }

// Any more, and the running values wouldn't stay in registers.
const block_size = 64

// Waking other threads only pays for at least about this many instructions' work.
const min_shared_work = 4000

// Threads take up to this many blocks at a time, or fewer if that makes too few shares.
const max_share_blocks = 32
const min_share_count = 8

// Transposing a tile for each of a block's points takes about as long as this many instructions.
const tile_work = 16

pub fn evaluate<T: Ring + Plain>(batch: Batch<T>) -> List<T> {
  output_count = batch.program.outputs.size
  block_count = batch.point_count.ceil_div(block_size)
  tile_count = batch.program.variable_tiles.size + output_count.ceil_div(tile_size)
  if block_count
      <= min_shared_work.ceil_div(batch.program.instructions.size + tile_work * tile_count) {
    var results = List<T>()
    results.reserve_exact(batch.point_count * output_count)
    each_block(batch, 0, batch.point_count, (_, block) => results.extend(block))
    return results
  }

  var results = List.filled(batch.point_count * output_count, T.zero())
  share_blocks = min(block_count.ceil_div(min_share_count), max_share_blocks)
  results.parallel_chunks(share_blocks * block_size * output_count, (start, edit share) => {
    each_block(batch, start / output_count, (start + share.size) / output_count, (at, block) => {
      share[at - start..][..block.size].copy_from(block)
    })
  })

  results
}

// Evaluates a range of the points, and passes on each block's results, with their position.
fn each_block<T: Ring>(batch: Batch<T>, start: Size, end: Size, receive: fn(Size, [T])) {
  (variable_count, output_count) = (batch.program.variable_count, batch.program.outputs.size)
  var rows = List.filled(Int(batch.program.row_count) * block_size, T.zero())
  var results = List.filled(block_size * output_count + tile_size, T.zero())
  needed = if variable_count == 0 { 0 } else { block_size * variable_count + tile_size }

  for first in start..end by block_size {
    rest = batch.points[first * variable_count..]
    if rest.size >= needed {
      evaluate_block(batch, rest, edit rows, edit results)
    } else {
      // The last points are padded with copies of themselves.
      evaluate_block(batch, rest.repeat(needed.ceil_div(rest.size)), edit rows, edit results)
    }

    receive(first * output_count, results[..min(block_size, end - first) * output_count])
  }
}

// A tile may overhang into the next points, so the slices need room for that, and the outputs' last
// tile is written first.
simd fn evaluate_block<T: Ring>(batch: Batch<T>, points: [T], edit rows: [T], edit results: [T]) {
  simd512.enable()

  for number, variable in batch.program.variable_tiles {
    for first in 0..block_size by tile_size {
      var tile = [[T.zero(); tile_size]; tile_size]
      for line in 0..tile_size {
        copy_line(
          points[(first + line) * batch.program.variable_count + variable..],
          edit tile[line],
        )
      }

      write_transposed(tile, block_size, edit rows[number * tile_size * block_size + first..])
    }
  }

  batch.run<block_size>(edit rows)

  output_count = batch.program.outputs.size
  for number in reverse 0..output_count.ceil_div(tile_size) {
    var outputs = [u32(0); tile_size]
    for line, row in batch.program.outputs.chunk_up_to(number, tile_size) { outputs[line] = row }
    for first in 0..block_size by tile_size {
      var tile = [[T.zero(); tile_size]; tile_size]
      for line in 0..tile_size {
        copy_line(rows.chunk(outputs[line], block_size)[first..], edit tile[line])
      }

      write_transposed(
        tile,
        output_count,
        edit results[first * output_count + number * tile_size..],
      )
    }
  }
}

inline fn write_transposed<T: Ring>(tile: [[T; tile_size]; tile_size], stride: Size, edit to: [T]) {
  var turned = [[T.zero(); tile_size]; tile_size]
  for line in 0..tile_size {
    for at in 0..tile_size { turned[line][at] = tile[at][line] }
  }

  for line in 0..tile_size { copy_line(turned[line], edit to[line * stride..]) }
}

inline fn copy_line<T: Ring>(from: [T], edit to: [T]) {
  require from.size >= tile_size, to.size >= tile_size

  for at in 0..tile_size { to[at] = from[at] }
}
