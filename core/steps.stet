// A plan is a list of simple steps. This module has the plan itself, and how to count and run it.

part proofs/steps

import ./claims/meaning { Inputs, inputs_of, nth, value_of }
import ./coefficient { Ring }
import ./evaluators/block_check
import ./evaluators/block_schedule
import ./evaluators/blocks { Batch, block_size }
import ./evaluators/lane_check
import ./evaluators/lane_schedule
import ./evaluators/lanes
import ./listed

// A step's position in its plan, by which later steps and the outputs refer to its value.
pub type Slot = Size

pub type Step =
  | variable(Size)
  | constant(Size)  // This is a position in the plan's constants.
  | add(Slot, Slot)
  | subtract(Slot, Slot)
  | multiply(Slot, Slot)
  | negate(Slot)

internal inline fn Step.each_operand(self, visit: fn(Slot)) {
  match self {
    :variable(_) | :constant(_) => {}
    :add(a, b) | :subtract(a, b) | :multiply(a, b) => {
      visit(a)
      visit(b)
    }
    :negate(a) => visit(a)
  }
}

// Returns how many steps and outputs use each slot.
pub fn count_uses(outline: Outline) -> List<Int> {
  claim result.size == outline.steps.size

  var counts = List.filled(outline.steps.size, 0)
  for slot in outline.outputs { counts[slot] += 1 }
  for step in outline.steps { step.each_operand(slot => counts[slot] += 1) }
  counts
}

pub spec fn multiplications_in(steps: [Step]) -> Int {
  steps.count(step => step is :multiply(_, _))
}

pub spec fn additions_in(steps: [Step]) -> Int {
  steps.count(step => step is :add(_, _) | :subtract(_, _))
}

// A subtraction counts as an addition, and a change of sign isn't counted.
pub data Counts { multiplications: Int, additions: Int }

// Fewer multiplications win, and additions break a tie.
Counts is Ordered

Counts is Shown {
  fn text(self) -> Text {
    "{@multiplications.with_noun("multiplication")} and {@additions.with_noun("addition")}"
  }
}

pub type Plan<T: Owned> {
  pub readonly variable_count: Size,
  pub readonly constants: List<T>,
  pub readonly steps: List<Step>,
  pub readonly outputs: List<Slot>,  // There's one for each polynomial, in the order given.
  pub readonly before: Counts,       // This is what evaluating the terms one by one would take.
  internal inner_sums: List<Slot>,   // These work out the sums that other sums are built from.
  in_lanes: lanes.Program?,
  in_blocks: blocks.Program,
}
  where every slot, step in steps { step.fits(slot, variable_count, constants.size) },
    every slot in outputs { slot < steps.size },
    if in_lanes is some(program) {
      program.outputs.size == outputs.size
        and program.results_start >= lanes.variables_start + variable_count + constants.size
    },
    in_blocks.outputs.size == outputs.size,
    in_blocks.variable_count == variable_count and in_blocks.constant_count == constants.size

// Whether the evaluators' programs follow the steps. Both ways to make a plan claim this. It isn't
// a claim on the type, since each user's release would then have to prove all of that again.
pub spec fn Plan.is_sound(self) -> Bool {
  outline = Outline {
    variable_count: @variable_count,
    constant_count: @constants.size,
    steps: @steps,
    outputs: @outputs,
  }

  block_check.follows(@in_blocks, outline)
    and if @in_lanes is some(program) { lane_check.follows(program, outline) }
}

// Every field is compared, so two plans with the same steps differ if their `inner_sums` or their
// counts before do. The evaluators' programs add no difference of their own, since they're arranged
// from the Outline alone. That's also what lets `map` keep them.
Plan is Equal

// A plan without its constants' values, which is all that's needed to arrange its steps.
pub data Outline { variable_count: Size, constant_count: Size, steps: [Step], outputs: [Slot] }
  where every slot, step in steps { step.fits(slot, variable_count, constant_count) },
    every slot in outputs { slot < steps.size }

pub spec fn Outline.accepts(self, given: Inputs) -> Bool {
  given.point.size == @variable_count and given.constants.size == @constant_count
}

// Whether a step that's in this slot only refers to earlier steps, and to inputs that exist.
fn Step.fits(self, slot: Slot, variable_count: Size, constant_count: Size) -> Bool {
  match self {
    :variable(index) => index < variable_count
    :constant(index) => index < constant_count
    :add(a, b) | :subtract(a, b) | :multiply(a, b) => a < slot and b < slot
    :negate(a) => a < slot
  }
}

pub data WrongValueCount { expected: i128, given: Size }

WrongValueCount is Shown {
  fn text(self) -> Text {
    "the plan was given {@given.with_noun("value")}, but needs {@expected}"
  }
}

// A plan's steps, before they're checked and arranged for the evaluators.
pub data Draft<T: Owned> {
  constants: List<T>,
  steps: List<Step>,
  outputs: List<Slot>,
  inner_sums: List<Slot> = [],
}

pub fn new_plan<T: Owned>(variable_count: Size, take draft: Draft<T>, before: Counts) -> Plan<T> {
  claim identical(result.steps, (old draft).steps) and result.before == before
  claim result.variable_count == variable_count and result.is_sound()

  Draft { constants, steps, outputs, inner_sums } = take draft
  outline = Outline { variable_count, constant_count: constants.size, steps, outputs }
  in_lanes = lane_schedule.schedule(outline)
  in_blocks = block_schedule.schedule(outline)
  Plan { variable_count, constants, steps, outputs, before, inner_sums, in_lanes, in_blocks }
}

pub fn count(steps: [Step]) -> Counts {
  claim result.multiplications == multiplications_in(steps)
  claim result.additions == additions_in(steps)

  Counts {
    multiplications: steps.count(step => step is :multiply(_, _)),
    additions: steps.count(step => step is :add(_, _) | :subtract(_, _)),
  }
}

// The first wins a tie.
pub fn cheaper<T: Owned>(take first: Draft<T>, take second: Draft<T>) -> Draft<T> {
  claim multiplications_in(result.steps) <= multiplications_in((old second).steps)
  claim if multiplications_in(result.steps) == multiplications_in((old second).steps) {
    additions_in(result.steps) <= additions_in((old second).steps)
  }

  claim multiplications_in(result.steps) <= multiplications_in((old first).steps)
  claim if multiplications_in(result.steps) == multiplications_in((old first).steps) {
    additions_in(result.steps) <= additions_in((old first).steps)
  }

  if count(first.steps) <= count(second.steps) { first } else { second }
}

// Returns what evaluating the plan once takes.
pub fn Plan.after(self) -> Counts {
  claim result.multiplications == multiplications_in(@steps)
  claim result.additions == additions_in(@steps)

  count(@steps)
}

// Returns each polynomial's value at a point, which has a value for each variable.
pub fn Plan.evaluate<T: Ring>(self, point: [T]) -> List<T> fails WrongValueCount {
  claim fails == (point.size != @variable_count)
  claim if succeeds { result.size == @outputs.size }
  claim if succeeds and @is_sound() { @gives(point, result) }

  if point.size != @variable_count {
    fail WrongValueCount { expected: @variable_count, given: point.size }
  }

  if @in_lanes is some(program)
      and T.evaluate_in_lanes(program, @constants, point) is some(results) {
    return results
  }

  @take_steps_in_order(point)
}

// Whether these are the outputs that taking the steps in order gives at the point.
pub spec fn Plan.gives<T: Ring>(self, point: [T], results: [T]) -> Bool {
  results.size == @outputs.size and every at, slot in @outputs {
    identical(results[at].number(), value_of(@steps, inputs_of(@constants, point), slot))
  }
}

fn Plan.take_steps_in_order<T: Ring>(self, point: [T]) -> List<T> {
  require point.size == @variable_count
  claim @gives(point, result)

  var values = List.filled(@steps.size, T.zero())
  for slot, step in @steps {
    invariant every done in 0..slot {
      identical(values[done].number(), value_of(@steps, inputs_of(@constants, point), done))
    }

    values[slot] = match step {
      :variable(index) => point[index]
      :constant(index) => @constants[index]
      :add(a, b) => values[a].plus(values[b])
      :subtract(a, b) => values[a].minus(values[b])
      :multiply(a, b) => values[a].times(values[b])
      :negate(a) => T.zero().minus(values[a])
    }
  }

  @outputs.map(slot => values[slot])
}

// Fewer points than this aren't worth padding to a block.
const min_tiled_points = 8

// Evaluates many points, several times faster than one at a time and with the same results. The
// points lie one after another in `points`, and so do their outputs in the result.
pub fn Plan.evaluate_many<T: Ring>(self, point_count: Size, points: [T]) -> List<T>
    fails WrongValueCount {
  claim fails == (points.size != point_count * @variable_count)
  claim if succeeds { result.size == point_count * @outputs.size }
  claim if succeeds and @is_sound() {
    every at in 0..point_count {
      @gives(nth(points, @variable_count, at), nth(result, @outputs.size, at))
    }
  }

  expected = i128(point_count) * i128(@variable_count)
  if i128(points.size) != expected { fail WrongValueCount { expected, given: points.size } }

  if @outputs.is_empty() { return [] }

  batch = Batch { program: @in_blocks, constants: @constants, point_count, points }
  if point_count >= min_tiled_points and T.evaluate_in_tiles(batch) is some(results) {
    proof if @is_sound() { @follows_batch(batch, results, point_count) }
    return results
  }

  var results = batch.evaluate_whole_blocks()
  in_blocks = point_count - point_count % block_size
  proof if @is_sound() { @follows_batch(batch, results, in_blocks) }

  // The last few aren't padded into a block, since a made-up point could overflow.
  for at in in_blocks..point_count {
    invariant results.size == at * @outputs.size
    invariant every done in 0..at {
      if @is_sound() {
        @gives(nth(points, @variable_count, done), nth(results, @outputs.size, done))
      }
    }

    values = @evaluate(points[at * @variable_count..][..@variable_count])
    results.append(values)
  }

  results
}

// Returns the same plan with each constant converted, so that it can be evaluated in another type.
pub fn Plan.map<T: Owned, U: Owned, E>(self, convert: fn(T) -> U fails E) -> Plan<U> fails E {
  claim if succeeds {
    result.steps == @steps and result.outputs == @outputs and result.before == @before
  }

  claim if succeeds {
    result.variable_count == @variable_count and result.is_sound() == @is_sound()
  }

  claim if succeeds {
    result.constants.size == @constants.size and every at, constant in @constants {
      if convert(constant) returns converted { identical(result.constants[at], converted) }
    }
  }

  Plan {
    variable_count: @variable_count,
    constants: @constants.map(convert),
    steps: @steps,
    outputs: @outputs,
    before: @before,
    inner_sums: @inner_sums,
    in_lanes: @in_lanes,
    in_blocks: @in_blocks,
  }
}

// Returns the plan as text, with a line for each operation and then one for each output.
pub fn Plan.listing<T: Owned + Shown>(self, variable_names: [Str]) -> Text {
  require variable_names.size == @variable_count

  variables = variable_names.map(name => listed.as_operand(name))
  constants = @constants.map(constant => listed.as_operand("{constant}"))
  step_prefix = listed.unused_prefix("t", variables + constants)
  output_prefix = listed.unused_prefix("out", variables + constants)

  var names = List<Text>(), lines = List<Text>()
  for step in @steps {
    formula = match step {
      :variable(index) => variables[index]
      :constant(index) => constants[index]
      :add(a, b) => "{names[a]} + {names[b]}"
      :subtract(a, b) => "{names[a]} - {names[b]}"
      :multiply(a, b) => "{names[a]} * {names[b]}"
      :negate(a) => "-{names[a]}"
    }

    if step is :variable(_) | :constant(_) {
      names.push(formula)
    } else {
      names.push("{step_prefix}{lines.size}")
      lines.push("{step_prefix}{lines.size} = {formula}")
    }
  }

  for index, slot in @outputs { lines.push("{output_prefix}{index} = {names[slot]}") }
  lines.join("\n")
}
