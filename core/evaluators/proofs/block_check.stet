part of block_check

spec fn Checker.is_value(self, given: Inputs, held: Held, value: Number?) -> Bool {
  match held {
    :nothing => true
    :variable(index) => identical(value, given.point.get(index))
    :step(slot) => identical(value, some(value_of(@outline.steps, given, slot)))
  }
}

// Whether the checker is right about what a point's rows and running value hold.
spec fn Checker.describes(self, given: Inputs, state: PointState) -> Bool {
  @is_value(given, @running, state.running)
    and state.rows.size == @rows.size
    and every row, held in @rows { @is_value(given, held, state.rows[row]) }
}

proof fn order_is_ignored(a: Number, b: Number) {
  claim identical(a.plus(b), b.plus(a)) and identical(a.times(b), b.times(a))
}

proof fn operand_is_sound(
  checker: Checker,
  given: Inputs,
  state: PointState,
  operand: Operand,
  slot: Slot,
) {
  spec steps = checker.outline.steps

  require checker.outline.accepts(given), checker.describes(given, state)

  claim if checker.is_operand(operand, slot) {
    identical(state.value(operand, given), some(value_of(steps, given, slot)))
  }

  if steps.get(slot) is some(:multiply(a, b)) {
    order_is_ignored(value_of(steps, given, a), value_of(steps, given, b))
  }
}

proof fn instruction_is_sound(
  checker: Checker,
  given: Inputs,
  state: PointState,
  instruction: Instruction,
  slot: Slot,
) {
  spec steps = checker.outline.steps

  require checker.outline.accepts(given), checker.describes(given, state)

  claim if checker.works_out(instruction, slot) {
    identical(state.after(instruction, given).running, some(value_of(steps, given, slot)))
  }

  operand_is_sound(checker, given, state, instruction.operand, slot)
  if steps.get(slot) is some(:negate(a)) {
    operand_is_sound(checker, given, state, instruction.operand, a)
  }

  if steps.get(slot) is some(:add(a, b) | :subtract(a, b) | :multiply(a, b)) {
    operand_is_sound(checker, given, state, instruction.operand, a)
    operand_is_sound(checker, given, state, instruction.operand, b)
    order_is_ignored(value_of(steps, given, a), value_of(steps, given, b))
  }
}
