part of blocks

spec fn Batch.has_running<T: Ring, size>(self, count: Int, values: [T; size]) -> Bool {
  require 0 <= count <= @program.instructions.size

  every lane in 0..size {
    is_value(values[lane], @program.state_after(@inputs(lane), count).running)
  }
}

pub proof fn Batch.result_is_output<T: Ring>(self, point: Int, output: Int) {
  require point >= 0, 0 <= output < @program.outputs.size
  claim identical(
    @result(point * @program.outputs.size + output),
    @program.output(@inputs(point), output),
  )
}

pub proof fn Batch.starts_with_variables<T: Ring>(self, row: Size) {
  spec count = @program.variable_count

  claim every point in 0..@point_count {
    first = @program.state_after(@inputs(point), 0).row(row)
    if @program.variable_in(row) is some(variable) {
      point * count + variable < @points.size
        and identical(first, some(@points[point * count + variable].number()))
    } else {
      first is none
    }
  }
}

// A block that starts with some of a batch's points has their results.
pub proof fn Batch.is_part_of<T: Ring>(self, whole: Batch<T>, first: Int, count: Int) {
  spec (variables, outputs) = (@program.variable_count, @program.outputs.size)

  require identical(@program, whole.program), identical(@constants, whole.constants)
  require first >= 0, 0 <= count <= @point_count, first + count <= whole.point_count
  require (first + count) * variables <= whole.points.size, count * variables <= @points.size
  require every at in 0..count * variables {
    identical(@points[at], whole.points[first * variables + at])
  }

  claim every at in 0..count * outputs {
    identical(@result(at), whole.result(first * outputs + at))
  } by {
    point = at / outputs
    prove identical(nth(@points, variables, point), nth(whole.points, variables, first + point))
  }
}

proof fn Batch.works_out<T: Ring, size>(
  self,
  done: Int,
  rows: [T],
  before: [T; size],
  after: [T; size],
) {
  require 0 <= done < @program.instructions.size
  require @has_rows<size>(done, rows), @has_running(done, before)
  require @program.instructions[done].gives(@constants, rows, before, after, size)
  claim every lane in 0..size {
    is_value(after[lane], @program.state_after(@inputs(lane), done + 1).running)
  }
}
