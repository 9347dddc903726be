part of tiles

// Whether the tiles before this one are in their rows, and so is this one for the first few points.
spec fn has_loaded<T: Ring>(block: Batch<T>, rows: [T], number: Int, point_count: Int) -> Bool {
  every at, value in rows {
    row = at / block_size
    if row < number * tile_size
        or row < (number + 1) * tile_size and at % block_size < point_count {
      is_value(value, block.in_rows<block_size>(0, at))
    }
  }
}

proof fn is_loaded<T: Ring>(block: Batch<T>, number: Size, line: Int, point: Int, value: T) {
  spec at = point * block.program.variable_count + block.program.variable_tiles[number] + line

  require number < block.program.variable_tiles.size, 0 <= line < tile_size
  require 0 <= point < block_size, block.point_count == block_size
  require 0 <= at < block.points.size, identical(value, block.points[at])

  claim is_value(
    value,
    block.in_rows<block_size>(0, (number * tile_size + line) * block_size + point),
  )
}

proof fn has_loaded_all<T: Ring>(block: Batch<T>, rows: [T]) {
  require block.point_count == block_size, rows.size == block.program.row_count * block_size
  require has_loaded(block, rows, block.program.variable_tiles.size, 0)
  claim every at, value in rows { is_value(value, block.in_rows<block_size>(0, at)) }
}

// Whether every point has its outputs from `high` on, and the first few have those from `low` on.
spec fn has_stored<T: Ring>(
  block: Batch<T>,
  results: [T],
  low: Int,
  high: Int,
  point_count: Int,
) -> Bool {
  count = block.program.outputs.size
  every at, value in results {
    if at < block_size * count
        and (at % count >= high or at % count >= low and at / count < point_count) {
      is_value(value, block.result(at))
    }
  }
}

// Whether the instructions have been run, and these are the rows of a tile's outputs.
spec fn has_outputs<T: Ring>(
  block: Batch<T>,
  rows: [T],
  outputs: [u32; tile_size],
  first: Int,
) -> Bool {
  block.has_rows<block_size>(block.program.instructions.size, rows) and every at in 0..tile_size {
    if block.program.outputs.get(first + at) is some(row) { outputs[at] == row }
  }
}

// A line that's longer than the outputs that are left spills into later points. But then it's in
// the last tile, so nothing has been stored there yet.
proof fn stores_a_line<T: Ring>(
  block: Batch<T>,
  rows: [T],
  outputs: [u32; tile_size],
  first: Size,
  point: Size,
  line: [T; tile_size],
  before: [T],
  after: [T],
) {
  spec count = block.program.outputs.size
  spec start = point * count + first

  require first < count, point < block_size, before.size == after.size
  require has_outputs(block, rows, outputs, first),
    has_stored(block, before, first, first + tile_size, point)
  require every at in 0..tile_size {
    outputs[at] * block_size + point < rows.size
      and identical(line[at], rows[outputs[at] * block_size + point])
  }

  require every at, value in after {
    identical(value, if start <= at < start + tile_size { line[at - start] } else { before[at] })
  }

  claim has_stored(block, after, first, first + tile_size, point + 1)
}

proof fn starts_with_itself<T: Exact>(items: [T], count: Int) {
  require count >= 1
  decreases count
  claim every at, item in items {
    at < items.repeat(count).size and identical(items.repeat(count)[at], item)
  }

  if count > 1 { starts_with_itself(items, count - 1) }
}
