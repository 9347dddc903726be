// Turns a plan's steps into the instructions that blocks.stet runs. The steps are taken depth
// first, so that most use the value of the one before, and few values have to be saved at once.

import ../steps { Outline, Slot, count_uses }
import ./block_check
import ./blocks { Action, Instruction, Operand, Program, tile_size }

// Where a step's value is. It's pending until it's been worked out.
type Place = pending | running | row(u32) | constant(u32)

// A list of tasks stands in for recursion, since the depth can be as great as the degree.
type Task =
  | prepare(Slot)  // Works a step out, unless it has been already.
  | finish(Slot, Combination)

// A step's value is its main operand's, with an action that takes the other operand. A product that
// can be an Operand is simply loaded, and is its own `other`.
data Combination { main: Slot?, action: Action, other: Slot }

type Scheduler {
  outline: read Outline,
  places: List<Place>,
  uses_left: List<Int>,
  running: Slot? = none,
  row_count: u32 = 0,
  free_rows: List<u32> = [],
  instructions: List<Instruction> = [],
  meant_for: List<Slot> = [],  // There's one for each instruction.
}
  where places.size == outline.steps.size and uses_left.size == outline.steps.size,
    if running is some(slot) { slot < outline.steps.size }

pub fn schedule(outline: Outline) -> Program {
  claim block_check.follows(result, outline)

  (program, slots) = arrange(outline)
  if not block_check.is_right(program, outline, slots) {
    panic("the instructions don't follow the steps")
  }

  program
}

// It also returns the step that each instruction is meant for.
fn arrange(outline: Outline) -> (Program, List<Slot>) {
  Outline { variable_count, constant_count, steps, outputs } = outline
  places = List.filled(steps.size, Place.pending)
  var scheduler = Scheduler { outline, places, uses_left: count_uses(outline) }
  variable_tiles = scheduler.place_inputs()
  output_rows = outputs.map(slot => scheduler.output_row(slot))
  program = Program {
    variable_count,
    constant_count,
    row_count: scheduler.row_count,
    variable_tiles,
    instructions: scheduler.instructions,
    outputs: output_rows,
  }

  (program, scheduler.meant_for)
}

// Returns the first variable of each tile. Only those that are used need to be in one.
fn Scheduler.place_inputs(edit self) -> List<Size> {
  var variables = List<(Size, Slot)>(), tiles = List<Size>()
  for slot, step in @outline.steps {
    if step is :constant(index) { @places[slot] = :constant(u32(index)) }
    if step is :variable(index) { variables.push((index, slot)) }
  }

  variables.sort_with((a, b) => a > b)
  while variables.pop() is some((start, first)) {
    decreases variables.size

    tiles.push(start)
    @places[first] = :row(@new_row())
    for index in start + 1..start + tile_size {
      row = @new_row()
      if variables.last() is some((next, slot)) and next == index {
        @places[slot] = :row(row)
        variables.pop()
      } else {
        @free_rows.push(row)
      }
    }
  }

  tiles
}

fn Scheduler.output_row(edit self, output: Slot) -> u32 {
  require output < @places.size

  var tasks: List<Task> = [:prepare(output)]
  while tasks.pop() is some(task) {
    match task {
      :prepare(slot) => if @places[slot] is :pending { @add_tasks(slot, edit tasks) }
      :finish(slot, combination) => @finish(slot, combination)
    }
  }

  if @places[output] is :row(row) { return row }
  @make_running(output)
  @save(output)
}

fn Scheduler.add_tasks(self, slot: Slot, edit tasks: List<Task>) {
  require slot < @places.size

  combination = @combination(slot)
  tasks.push(:finish(slot, combination))
  if combination.main is some(main) { tasks.push(:prepare(main)) }
  if combination.other == slot or @is_inlined(combination.other) {
    @outline.steps[combination.other].each_operand(factor => tasks.push(:prepare(factor)))
  } else {
    tasks.push(:prepare(combination.other))
  }
}

fn Scheduler.combination(self, slot: Slot) -> Combination {
  require slot < @places.size
  claim result.other < @places.size

  match @outline.steps[slot] {
    :add(a, b) => @costlier_as_main(a, b, :add, :add)
    :subtract(a, b) => @costlier_as_main(a, b, :subtract, :subtract_from)
    :multiply(_, _) if @is_simple_product(slot) => Combination {
      main: none,
      action: :load,
      other: slot,
    }
    :multiply(a, b) => @costlier_as_main(a, b, :multiply, :multiply)
    :negate(a) => Combination { main: none, action: :negate, other: a }
    :variable(_) | :constant(_) => panic("an input has a place from the start")
  }
}

fn Scheduler.costlier_as_main(
  self,
  a: Slot,
  b: Slot,
  action: Action,
  reversed: Action,
) -> Combination {
  require a < @places.size, b < @places.size
  claim result.other < @places.size

  if @cost(a) >= @cost(b) { return Combination { main: a, action, other: b } }
  Combination { main: b, action: reversed, other: a }
}

fn Scheduler.cost(self, slot: Slot) -> Int {
  require slot < @places.size

  if @places[slot] is not :pending { 0 } else if @is_simple_product(slot) { 1 } else { 2 }
}

// Whether the step can be an Operand now.
fn Scheduler.is_simple_product(self, slot: Slot) -> Bool {
  require slot < @places.size

  @factors(slot) is some((a, b)) and @places[a] is not :pending and @places[b] is not :pending
}

// Whether the step is left to the instruction that uses it.
fn Scheduler.is_inlined(self, slot: Slot) -> Bool {
  require slot < @places.size

  @places[slot] is :pending and @uses_left[slot] == 1 and @factors(slot) is not none
}

// Returns a product's factors, with any constant second. Two constants don't make an Operand.
fn Scheduler.factors(self, slot: Slot) -> (Slot, Slot)? {
  require slot < @places.size
  claim if result is some((left, right)) { left < slot and right < slot }

  :multiply(a, b) = @outline.steps[slot] else return none
  if @outline.steps[a] is not :constant(_) { return (a, b) }
  if @outline.steps[b] is not :constant(_) { return (b, a) }
  none
}

fn Scheduler.finish(edit self, slot: Slot, combination: Combination) {
  require slot < @places.size

  if combination.main is some(main) {
    @make_running(main)
    @use(main)
  }

  @replace_running(combination.action, combination.other)
  @meant_for.push(slot)
  @running = slot
  @places[slot] = :running
}

fn Scheduler.make_running(edit self, slot: Slot) {
  require slot < @places.size

  if @running == slot { return }
  @save_running()
  @instructions.push(Instruction { action: :load, operand: @operand(slot) })
  @meant_for.push(slot)
  @running = slot
}

fn Scheduler.replace_running(edit self, action: Action, slot: Slot) {
  require slot < @places.size

  @save_running()
  @instructions.push(Instruction { action, operand: @operand(slot) })
  step = @outline.steps[slot]
  if @places[slot] is :pending { step.each_operand(factor => @use(factor)) } else { @use(slot) }
}

fn Scheduler.operand(self, slot: Slot) -> Operand {
  require slot < @places.size

  if @places[slot] is :row(row) { return :row(row) }
  if @places[slot] is :constant(index) { return :constant(index) }

  (a, b) = @factors(slot) else panic("only a product is left to its user")
  match (@places[a], @places[b]) {
    (:row(left), :row(right)) => :row_times_row(left, right)
    (:row(row), :constant(index)) => :row_times_constant(row, index)
    else => panic("a product's factors are saved before it's used")
  }
}

fn Scheduler.use(edit self, slot: Slot) {
  require slot < @places.size

  @uses_left[slot] -= 1
  if @uses_left[slot] == 0 and @places[slot] is :row(row) { @free_rows.push(row) }
}

fn Scheduler.save_running(edit self) {
  if @running is some(slot) and @places[slot] is :running and @uses_left[slot] > 0 {
    _ = @save(slot)
  }
}

fn Scheduler.save(edit self, running: Slot) -> u32 {
  require running < @places.size

  row = @free_rows.pop() else @new_row()
  @instructions[@instructions.size - 1].save_to = row
  @places[running] = :row(row)
  row
}

fn Scheduler.new_row(edit self) -> u32 {
  @row_count += 1
  @row_count - 1
}
