part of steps

// A batch's results are those of the steps, since its instructions were checked against them.
proof fn Plan.follows_batch<T: Ring>(self, batch: Batch<T>, results: [T], count: Int) {
  require @is_sound(), identical(batch.program, @in_blocks), identical(batch.constants, @constants)
  require 0 <= count <= batch.point_count, results.size == count * @outputs.size
  require batch.has_results(0, results)
  claim every point in 0..count {
    @gives(nth(batch.points, @variable_count, point), nth(results, @outputs.size, point))
  }
}
