part of steps

// A batch's results are those of the steps, since its instructions were checked against them.
proof fn Plan.follows_batch<T: Ring>(self, batch: Batch<T>, results: [T], count: Int) {
  require @is_sound(), identical(batch.program, @in_blocks), identical(batch.constants, @constants)
  require 0 <= count <= batch.point_count, results.size == count * @outputs.size
  require batch.has_results(0, results)
  claim every point in 0..count {
    @gives(nth(batch.points, @variable_count, point), nth(results, @outputs.size, point))
  } by {
    prove @in_blocks.variable_count == @variable_count and @in_blocks.outputs.size == @outputs.size
    prove (point + 1) * @variable_count <= batch.points.size
    prove (point + 1) * @outputs.size <= results.size
    unfold batch.inputs(point)
    prove every at, slot in @outputs {
      identical(
        results[point * @outputs.size + at].number(),
        value_of(@steps, batch.inputs(point), slot),
      )
    } by {
      batch.result_is_output(point, at)
    }
  }
}

proof fn appends_one<T: Ring>(items: [T], next: [T], count: Int) {
  require count >= 0, items.size == count * next.size
  claim identical(nth(items + next, next.size, count), next)
  claim every at in 0..count {
    identical(nth(items + next, next.size, at), nth(items, next.size, at))
  } by {
    prove (at + 1) * next.size <= items.size
  }
}
