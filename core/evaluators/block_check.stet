// Checks that instructions work out exactly what a plan's steps do, by following what each row
// holds. The scheduler says which step it meant each instruction for.

part proofs/block_check

import ../claims/meaning { Inputs, Number, value_of }
import ../steps { Outline, Slot }
import ./blocks { Instruction, Operand, PointState, Program, tile_size }

// Whether the program gives the steps' outputs, for all constants and at every point.
pub spec fn follows(program: Program, outline: Outline) -> Bool {
  opaque

  program.has_shape_of(outline) and every given: Inputs {
    if outline.accepts(given) {
      every at, slot in outline.outputs {
        identical(program.output(given, at), some(value_of(outline.steps, given, slot)))
      }
    }
  }
}

type Held = nothing | variable(Size) | step(Slot)

type Checker { outline: read Outline, running: Held, rows: List<Held> }

// `slots` has the step that each instruction is meant to leave as the running value.
pub fn is_right(program: Program, outline: Outline, slots: [Slot]) -> Bool {
  claim if result { follows(program, outline) }

  if not program.has_shape_of(outline) or slots.size != program.instructions.size { return false }

  var checker = Checker { outline, running: :nothing, rows: first_rows(program) }
  for at, instruction in program.instructions {
    invariant every given: Inputs {
      if outline.accepts(given) { checker.describes(given, program.state_after(given, at)) }
    }

    if not checker.works_out(instruction, slots[at]) { return false }
    spec before = checker
    checker.running = :step(slots[at])
    if instruction.save_to is some(row) { checker.rows[row] = checker.running }
    prove every given: Inputs {
      if outline.accepts(given) { checker.describes(given, program.state_after(given, at + 1)) }
    } by {
      instruction_is_sound(before, given, program.state_after(given, at), instruction, slots[at])
    }
  }

  outline.outputs.size.all_below(at => checker.is_in_row(program.outputs[at], outline.outputs[at]))
}

fn first_rows(program: Program) -> List<Held> {
  claim result.size == program.row_count
  claim every row, held in result {
    held == if program.variable_in(row) is some(variable) { :variable(variable) } else { :nothing }
  }

  List.filled_by(program.row_count, row => {
    if program.variable_in(row) is some(variable) { Held.variable(variable) } else { :nothing }
  })
}

fn Checker.works_out(self, instruction: Instruction, slot: Slot) -> Bool {
  operand = instruction.operand
  step = @outline.steps.get(slot) else return false
  match (instruction.action, step) {
    (:load, _) => @is_operand(operand, slot)
    (:negate, :negate(a)) => @is_operand(operand, a)
    (:subtract, :subtract(a, b)) => @is_held(@running, a) and @is_operand(operand, b)
    (:subtract_from, :subtract(a, b)) => @is_operand(operand, a) and @is_held(@running, b)
    (:add, :add(a, b)) | (:multiply, :multiply(a, b)) => @is_held(@running, a)
        and @is_operand(operand, b)
      or @is_held(@running, b) and @is_operand(operand, a)
    else => false
  }
}

fn Checker.is_operand(self, operand: Operand, slot: Slot) -> Bool {
  step = @outline.steps.get(slot) else return false
  match (operand, step) {
    (:row(row), _) => @is_in_row(row, slot)
    (:constant(index), _) => @is_constant(index, slot)
    (:row_times_row(left, right), :multiply(a, b)) =>
      @is_in_row(left, a) and @is_in_row(right, b) or @is_in_row(left, b) and @is_in_row(right, a)
    (:row_times_constant(row, index), :multiply(a, b)) =>
      @is_in_row(row, a) and @is_constant(index, b) or @is_in_row(row, b) and @is_constant(index, a)
    else => false
  }
}

fn Checker.is_constant(self, index: u32, slot: Slot) -> Bool {
  @outline.steps.get(slot) is some(:constant(wanted)) and wanted == index
}

fn Checker.is_in_row(self, row: u32, slot: Slot) -> Bool {
  @rows.get(row) is some(held) and @is_held(held, slot)
}

fn Checker.is_held(self, held: Held, slot: Slot) -> Bool {
  match held {
    :nothing => false
    :variable(index) => @outline.steps.get(slot) is some(:variable(wanted)) and wanted == index
    :step(done) => done == slot
  }
}
