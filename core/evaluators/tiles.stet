// Evaluates many float points, on every core. Floats are cheap to copy, so they go between points
// and rows in square tiles, which a few vector instructions transpose.

part proofs/tiles

import cpu/simd512
import ../coefficient { Ring }
import ./blocks { Batch, is_value, tile_size }

// This is twice blocks.stet's, since a short block of floats is padded. Any more, and the running
// values wouldn't stay in registers.
const block_size = 64

// Waking other threads only pays for at least about this many instructions' work.
const min_shared_work = 4000

// Threads take up to this many blocks at a time, or fewer if that makes too few shares.
const max_share_blocks = 32
const min_share_count = 8

// Transposing a tile for each of a block's points takes about as long as this many instructions.
const tile_work = 16

type Tile<T: Ring> = [[T; tile_size]; tile_size]

pub fn evaluate<T: Ring + Plain>(batch: Batch<T>) -> List<T> {
  claim result.size == batch.point_count * batch.program.outputs.size
  claim batch.has_results(0, result)

  output_count = batch.program.outputs.size
  if output_count == 0 { return [] }

  block_count = batch.point_count.ceil_div(block_size)
  tile_count = batch.program.variable_tiles.size + output_count.ceil_div(tile_size)
  work = batch.program.instructions.size + tile_work * tile_count
  if block_count <= min_shared_work.ceil_div(work) {
    var results = List<T>()
    results.reserve_exact(batch.point_count * output_count)
    var scratch = Scratch(batch)
    for number in 0..block_count {
      invariant results.size == min(number * block_size, batch.point_count) * output_count

      first = number * block_size
      count = min(block_size, batch.point_count - first)
      scratch.evaluate(batch, first, count)
      results.extend(scratch.results[..count * output_count])
    }

    return results
  }

  var results = List.filled(batch.point_count * output_count, T.zero())
  share_points = min(block_count.ceil_div(min_share_count), max_share_blocks) * block_size
  results.parallel_chunks(share_points * output_count, (start, edit share) => {
    invariant every at in 0..min(start, results.size) { is_value(results[at], batch.result(at)) }

    evaluate_share(batch, start / output_count, share.size / output_count, edit share)
  })

  results
}

fn evaluate_share<T: Ring + Plain>(
  batch: Batch<T>,
  start: Size,
  point_count: Size,
  edit share: [T],
) {
  require start + point_count <= batch.point_count
  require share.size == point_count * batch.program.outputs.size
  claim batch.has_results(start * batch.program.outputs.size, share)

  output_count = batch.program.outputs.size

  var scratch = Scratch(batch)
  for number in 0..point_count.ceil_div(block_size) {
    first = number * block_size
    count = min(block_size, point_count - first)
    scratch.evaluate(batch, start + first, count)
    share[first * output_count..][..count * output_count].copy_from(
      scratch.results[..count * output_count]
    )
  }
}

// Room for one block. The results have an extra line, for a tile to overhang into.
type Scratch<T: Ring> { rows: List<T>, results: List<T> }

fn Scratch.new(batch: Batch<T>) -> Scratch<T> {
  claim result.rows.size == batch.program.row_count * block_size
  claim result.results.size == block_size * batch.program.outputs.size + tile_size

  Scratch {
    rows: List.filled(Int(batch.program.row_count) * block_size, T.zero()),
    results: List.filled(block_size * batch.program.outputs.size + tile_size, T.zero()),
  }
}

// Evaluates up to a block of the batch's points.
fn Scratch.evaluate(edit self, batch: Batch<T>, first: Size, count: Size) {
  spec outputs = batch.program.outputs.size

  require 0 < count <= block_size, first + count <= batch.point_count
  require @rows.size == batch.program.row_count * block_size
  require @results.size == block_size * batch.program.outputs.size + tile_size
  claim @rows.size == old @rows.size and @results.size == old @results.size
  claim every at in 0..count * outputs {
    is_value(@results[at], batch.result(first * outputs + at))
  }

  variable_count = batch.program.variable_count
  needed = if variable_count == 0 { 0 } else { block_size * variable_count + tile_size }
  rest = batch.points[first * variable_count..]
  if rest.size >= needed {
    block = Batch { ..batch, point_count: block_size, points: rest }
    evaluate_block(block, edit @rows, edit @results)
    proof block.is_part_of(batch, first, count)
  } else {
    // The last points are padded with copies of themselves.
    padded = rest.repeat(needed.ceil_div(rest.size))
    proof starts_with_itself(rest, needed.ceil_div(rest.size))
    block = Batch { ..batch, point_count: block_size, points: padded }
    evaluate_block(block, edit @rows, edit @results)
    proof block.is_part_of(batch, first, count)
  }
}

// A tile may overhang into the next points, so the slices need room for that, and the outputs' last
// tile is written first.
simd fn evaluate_block<T: Ring>(block: Batch<T>, edit rows: [T], edit results: [T]) {
  require block.point_count == block_size, rows.size == block.program.row_count * block_size
  require block.program.variable_count == 0
    or block.points.size >= block_size * block.program.variable_count + tile_size
  require results.size == block_size * block.program.outputs.size + tile_size
  claim every at in 0..block_size * block.program.outputs.size {
    is_value(results[at], block.result(at))
  }

  simd512.enable()

  for number in 0..block.program.variable_tiles.size {
    for group in 0..block_size / tile_size {
      invariant has_loaded(block, rows, number, group * tile_size)

      load_tile(block, number, group * tile_size, edit rows)
    }
  }

  proof has_loaded_all(block, rows)
  block.run<block_size>(edit rows)

  for number in reverse 0..block.program.outputs.size.ceil_div(tile_size) {
    // Every point has the outputs of the later tiles.
    invariant has_stored(block, results, number * tile_size, number * tile_size, 0)

    var outputs = [u32(0); tile_size]
    for line, row in block.program.outputs.chunk_up_to(number, tile_size) { outputs[line] = row }

    for group in 0..block_size / tile_size {
      invariant has_stored(
        block,
        results,
        number * tile_size,
        (number + 1) * tile_size,
        group * tile_size,
      )

      store_tile(block, rows, outputs, number * tile_size, group * tile_size, edit results)
    }
  }
}

// Copies a tile of variables into their rows, for the points from `first` on.
inline fn load_tile<T: Ring>(block: Batch<T>, number: Size, first: Size, edit rows: [T]) {
  require number < block.program.variable_tiles.size, first + tile_size <= block_size
  require block.point_count == block_size, rows.size == block.program.row_count * block_size
  require block.points.size >= block_size * block.program.variable_count + tile_size
  claim if has_loaded(block, old rows, number, first) {
    has_loaded(block, rows, number, first + tile_size)
  }

  (variable, variable_count) = (block.program.variable_tiles[number], block.program.variable_count)
  var tile = [[T.zero(); tile_size]; tile_size]
  for line in 0..tile_size {
    invariant every done in 0..line {
      every at in 0..tile_size {
        is_value(
          tile[done][at],
          block.in_rows<block_size>(0, (number * tile_size + at) * block_size + first + done),
        )
      }
    }

    copy_line(block.points[(first + line) * variable_count + variable..], edit tile[line])
    prove every at in 0..tile_size {
      is_value(
        tile[line][at],
        block.in_rows<block_size>(0, (number * tile_size + at) * block_size + first + line),
      )
    } by {
      is_loaded(block, number, at, first + line, tile[line][at])
    }
  }

  turned = transposed(tile)
  for line in 0..tile_size {
    invariant every at, value in rows {
      if number * tile_size <= at / block_size < number * tile_size + line
          and first <= at % block_size < first + tile_size {
        identical(value, turned[at / block_size - number * tile_size][at % block_size - first])
      } else {
        identical(value, (old rows)[at])
      }
    }

    copy_line(turned[line], edit rows[(number * tile_size + line) * block_size + first..])
  }
}

// Copies a tile of outputs from their rows, for the points from `first` on.
inline fn store_tile<T: Ring>(
  block: Batch<T>,
  rows: [T],
  outputs: [u32; tile_size],
  first_output: Size,
  first: Size,
  edit results: [T],
) {
  spec is_ready = has_outputs(block, rows, outputs, first_output)
    and has_stored(block, old results, first_output, first_output + tile_size, first)

  require first_output < block.program.outputs.size, first + tile_size <= block_size
  require results.size == block_size * block.program.outputs.size + tile_size
  claim if is_ready {
    has_stored(block, results, first_output, first_output + tile_size, first + tile_size)
  }

  var tile = [[T.zero(); tile_size]; tile_size]
  for line in 0..tile_size {
    invariant every done in 0..line {
      every at in 0..tile_size {
        outputs[done] * block_size + first + at < rows.size
          and identical(tile[done][at], rows[outputs[done] * block_size + first + at])
      }
    }

    copy_line(rows.chunk(outputs[line], block_size)[first..], edit tile[line])
  }

  turned = transposed(tile)
  for line in 0..tile_size {
    // The points get this tile in their order, so an overhang is written over afterward.
    invariant if is_ready {
      has_stored(block, results, first_output, first_output + tile_size, first + line)
    }

    spec before = results
    copy_line(
      turned[line],
      edit results[(first + line) * block.program.outputs.size + first_output..],
    )
    proof if is_ready {
      stores_a_line(block, rows, outputs, first_output, first + line, turned[line], before, results)
    }
  }
}

inline fn transposed<T: Ring>(tile: Tile<T>) -> Tile<T> {
  claim every line in 0..tile_size {
    every at in 0..tile_size { identical(result[line][at], tile[at][line]) }
  }

  var turned = [[T.zero(); tile_size]; tile_size]
  for line in 0..tile_size {
    for at in 0..tile_size { turned[line][at] = tile[at][line] }
  }

  turned
}

inline fn copy_line<T: Ring>(from: [T], edit to: [T]) {
  require from.size >= tile_size, to.size >= tile_size
  claim every at, value in to {
    identical(value, if at < tile_size { from[at] } else { (old to)[at] })
  }

  for at in 0..tile_size { to[at] = from[at] }
}
