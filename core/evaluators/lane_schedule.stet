// Arranges a plan's steps in the rows that lanes.stet runs. It works back from the outputs, so that
// a step can ask for its operand to be worked out just before it, in the same lane.

import ../steps { Outline, Slot }
import ./lane_check
import ./lanes { Half, Position, Program, Register, Row, register_count, width }

// A stored result takes about as long to read back as this many rows take to run.
const store_delay = 3

// A row takes about as long as this many steps do one by one, and starting the rows takes this
// many.
const row_cost = 4
const start_cost = 24

// The first registers hold 1 and 0.
const one = 0
const zero = 1

// This is ±(register * first) * second.
data Product {
  register: Register,
  is_negative: Bool = false,
  first: Slot? = none,
  second: Slot? = none,
}

const minus_zero = Product { register: zero, is_negative: true }

spec fn Product.is_below(self, end: Size) -> Bool {
  (if @first is some(slot) { slot < end }) and if @second is some(slot) { slot < end }
}

fn Product.negated(self) -> Product { Product { ..self, is_negative: not @is_negative } }

fn Product.operand_count(self) -> Int { Int(@first is not none) + Int(@second is not none) }

// What's known about a step. Times count rows back from the end, including those spent waiting.
data Node {
  register: Register? = none,
  is_input: Bool = false,
  uses: u32 = 0,          // By the plan's steps and outputs.
  readers_left: u32 = 0,  // By lanes that are still to be placed.
  depth: u32 = 0,
  ready_time: u32 = 0,
  position: Position = 0,  // For a result, this counts back from the last until the rows are done.
}

// A lane either works a step out, or reads its stored result for the next row to use.
type Job = compute(Slot) | load(Slot)

data Lane { control: u64, stored: Slot?, meant_for: Slot? }

type Scheduler {
  outline: read Outline,
  nodes: List<Node>,
  time: u32 = 0,
  waiting: List<Slot> = [],
  ready: Heap<(u32, Slot)> = Heap(),
  placed: List<Lane> = [],
} where nodes.size == outline.steps.size

// Returns none if the steps are better taken one by one. That's so if they're too few to pay for
// storing the inputs, if too few can go side by side, or if there are too many for a Position to
// count.
pub fn schedule(outline: Outline) -> Program? {
  claim if result is some(program) { lane_check.follows(program, outline) }

  (program, slots) = try arrange(outline)
  if not lane_check.is_right(program, outline, slots) { panic("the lanes don't follow the steps") }
  program
}

// It also returns the step that each lane is meant for.
fn arrange(outline: Outline) -> (Program, List<Slot?>)? {
  Outline { variable_count, constant_count, steps, outputs } = outline
  results_start = (lanes.variables_start + variable_count + constant_count).round_up(width)
  overhead = start_cost + results_start / width
  if steps.size < overhead { return none }
  if u32.of(results_start + 2 * width * steps.size + outputs.size) is none { return none }

  var scheduler = Scheduler { outline, nodes: describe(outline) }
  registers = scheduler.choose_registers()
  scheduler.count_readers()
  scheduler.place_all()
  if steps.size < overhead + row_cost * (scheduler.placed.size / width) { return none }
  slots = scheduler.placed.map(lane => lane.meant_for).reversed()
  (scheduler.program(registers, results_start), slots)
}

fn describe(outline: Outline) -> List<Node> {
  claim result.size == outline.steps.size

  Outline { variable_count, steps, outputs, .. } = outline
  var nodes = List.filled(steps.size, Node {})
  for slot, step in steps {
    match step {
      :variable(index) => nodes[slot] = input_at(index)
      :constant(index) => nodes[slot] = input_at(variable_count + index)
      else => step.each_operand(operand => {
        nodes[operand].uses += 1
        nodes[slot].depth = max(nodes[slot].depth, nodes[operand].depth + 1)
      })
    }
  }

  for slot in outputs { nodes[slot].uses += 1 }
  nodes
}

fn input_at(index: Size) -> Node {
  Node { is_input: true, position: u32(lanes.variables_start + index) }
}

fn Scheduler.choose_registers(edit self) -> [Position; register_count] {
  var inputs = List<Slot>()
  for slot, node in @nodes {
    if node.is_input { inputs.push(slot) }
  }

  inputs.sort_by_int(slot => -Int(@nodes[slot].uses))
  var registers = [u32(lanes.one_position); register_count]
  registers[zero] = lanes.zero_position
  for rank, slot in inputs.first_items(register_count - 2) {
    registers[2 + rank] = @nodes[slot].position
    @nodes[slot].register = 2 + rank
  }

  registers
}

// Writes a step as the sum of two products. Together they have at most two operands that aren't in
// registers, and the second has at least as many as the first.
fn Scheduler.halves(self, slot: Slot) -> (Product, Product) {
  require slot < @nodes.size
  claim result.0.is_below(@nodes.size) and result.1.is_below(@nodes.size)

  match @outline.steps[slot] {
    :add(a, b) => @addends(a, b, false)
    :subtract(a, b) => @addends(a, b, true)
    :negate(a) => (Product { register: zero }, @addend(a).negated())
    else => (minus_zero, @factors(slot))
  }
}

fn Scheduler.addends(self, a: Slot, b: Slot, subtracts: Bool) -> (Product, Product) {
  require a < @nodes.size, b < @nodes.size
  claim result.0.is_below(@nodes.size) and result.1.is_below(@nodes.size)

  var left = @addend(a), right = @addend(b)
  if left.second is not none and right.first is not none { left = @whole(a) }
  if right.second is not none and left.first is not none { right = @whole(b) }
  right.is_negative = subtracts
  if left.operand_count() <= right.operand_count() { (left, right) } else { (right, left) }
}

// Multiplying by a register is free, so each reader does that for itself.
fn Scheduler.addend(self, slot: Slot) -> Product {
  require slot < @nodes.size
  claim result.is_below(@nodes.size)

  product = @factors(slot)
  if product.second is none or @nodes[slot].uses == 1 { product } else { @whole(slot) }
}

fn Scheduler.factors(self, slot: Slot) -> Product {
  require slot < @nodes.size
  claim result.is_below(@nodes.size)

  :multiply(a, b) = @outline.steps[slot] else return @whole(slot)
  if @scaled(slot) is some(product) { return product }
  if @scaled(a) is some(product) and @nodes[b].uses == 1 { return Product { ..product, second: b } }
  if @scaled(b) is some(product) and @nodes[a].uses == 1 { return Product { ..product, second: a } }
  Product { register: one, first: a, second: b }
}

// Returns none unless the step multiplies by a register.
fn Scheduler.scaled(self, slot: Slot) -> Product? {
  require slot < @nodes.size
  claim if result is some(product) { product.is_below(@nodes.size) }

  :multiply(a, b) = @outline.steps[slot] else return none
  if @nodes[a].register is some(register) { return Product { register, first: b } }
  Product { register: try @nodes[b].register, first: a }
}

fn Scheduler.whole(self, slot: Slot) -> Product {
  require slot < @nodes.size
  claim result.is_below(@nodes.size)

  if @nodes[slot].register is some(register) { return Product { register } }
  Product { register: one, first: slot }
}

fn Scheduler.count_readers(edit self) {
  for slot in @outline.outputs { @nodes[slot].readers_left += 1 }
  for slot in reverse 0..@outline.steps.size {
    if @nodes[slot].is_input or @nodes[slot].readers_left == 0 { continue }
    (left, right) = @halves(slot)
    for operand in [left.first, right.first, right.second] {
      if operand is some(read_slot) { @nodes[read_slot].readers_left += 1 }
    }
  }

  for slot in @outline.outputs { @release(slot) }
}

fn Scheduler.release(edit self, slot: Slot) {
  require slot < @nodes.size

  @nodes[slot].readers_left -= 1
  if @nodes[slot].readers_left == 0 and not @nodes[slot].is_input { @waiting.push(slot) }
}

fn Scheduler.place_all(edit self) {
  var jobs: [Job?; width] = [none; width]
  loop {
    for slot in @waiting {
      if @nodes[slot].ready_time <= @time {
        @ready.push((@nodes[slot].depth, slot), (a, b) => a > b)
      }
    }

    @waiting.retain(slot => @nodes[slot].ready_time > @time)
    for edit job in jobs {
      if job is none and @ready.pop((a, b) => a > b) is some((_, slot)) { job = :compute(slot) }
    }

    if jobs.any(job => job is not none) {
      for edit job in jobs { job = @place(job) }
    } else if @waiting.is_empty() {
      return
    }

    @time += 1
  }
}

// Fills the next lane, and returns what that lane has to do in the row before.
fn Scheduler.place(edit self, job: Job?) -> Job? {
  require if job is some(:compute(slot) | :load(slot)) { slot < @nodes.size }

  var left = minus_zero, right = minus_zero
  match job {
    some(:compute(slot)) => {
      @nodes[slot].position = u32(@placed.size)
      (left, right) = @halves(slot)
    }
    some(:load(slot)) => right = Product { register: one, first: slot }
    none => {}
  }

  // The left half's operand and the right's second come from the row before.
  if right.second is none {
    if @merit(right.first) > @merit(left.first) { swap(edit left, edit right) }
  } else if right.register == one and @merit(right.first) > @merit(right.second) {
    (right.first, right.second) = (right.second, right.first)
  }

  control = lanes.control(
    Half {
      register: left.register,
      is_negative: left.is_negative,
      uses_previous: left.first is not none,
    },
    Half {
      register: right.register,
      is_negative: right.is_negative,
      uses_previous: right.second is not none,
    },
  )

  meant_for = if job is some(:compute(slot) | :load(slot)) { slot } else { none }
  @placed.push(Lane { control, stored: right.first, meant_for })
  if right.first is some(slot) {
    @nodes[slot].ready_time = @time + store_delay
    @release(slot)
  }

  previous = try (left.first else right.second)
  if @merit(previous) > 0 { :compute(previous) } else { :load(previous) }
}

// How much is gained by working an operand out in the row before. It's 0 if that can't be done.
fn Scheduler.merit(self, operand: Slot?) -> Int {
  require if operand is some(slot) { slot < @nodes.size }

  node = @nodes[operand else return 0]
  if node.readers_left == 1 and node.ready_time <= @time + 1 { node.depth } else { 0 }
}

fn Scheduler.program(self, registers: [Position; register_count], results_start: Size) -> Program {
  value_count = results_start + @placed.size
  idle = Row { controls: [0; width], stored: [lanes.one_position; width] }
  var rows = List.filled(@placed.size / width, idle)
  for back, lane in @placed {
    at = @placed.size - 1 - back
    rows[at / width].controls[at % width] = lane.control
    if lane.stored is some(slot) {
      rows[at / width].stored[at % width] = @position(slot, value_count)
    }
  }

  Program {
    registers,
    rows,
    outputs: @outline.outputs.map(slot => @position(slot, value_count)),
    results_start,
  }
}

fn Scheduler.position(self, slot: Slot, value_count: Size) -> Position {
  require slot < @nodes.size

  node = @nodes[slot]
  if node.is_input { node.position } else { u32(value_count - 1 - node.position) }
}
