part of lane_check

spec fn Checker.accepts(self, given: Inputs) -> Bool {
  @outline.accepts(given) and given.are_doubles()
}

spec fn Checker.is_value(self, given: Inputs, slot: Int, value: F64) -> Bool {
  identical(value_of(@outline.steps, given, slot), :double(value))
}

// Whether the first few lanes have worked out the steps that they're meant for.
spec fn Checker.are_right(self, given: Inputs, count: Int) -> Bool {
  @accepts(given) and every at, meant in @slots {
    if at < count and meant is some(slot) {
      @is_value(given, slot, @program.value_at(given, @program.results_start + at))
    }
  }
}

spec fn Product.reads_only(self, program: Program, count: Int) -> Bool {
  max(@input, max(@stored, @previous)) < program.results_start + count
}

spec fn Product.magnitude(self, program: Program, given: Inputs) -> F64 {
  program.value_at(given, @input) * program.value_at(given, @stored)
    * program.value_at(given, @previous)
}

spec fn Product.value(self, program: Program, given: Inputs) -> F64 {
  if @is_negative { -@magnitude(program, given) } else { @magnitude(program, given) }
}

proof fn float_laws(a: F64, b: F64) {
  claim identical(a * b, b * a) and identical(a + b, b + a)
  claim identical(-a * b, -(a * b)) and identical(a + -b, a - b)
  claim identical(a * 1.0, a) and identical(1.0 * a, a) and identical(a + -0.0, a)
}

proof fn starts_with_one_and_zero(checker: Checker, given: Inputs) {
  claim identical(checker.program.value_at(given, one_position), 1.0)
  claim identical(checker.program.value_at(given, zero_position), 0.0)
}

proof fn holds_is_sound(checker: Checker, given: Inputs, count: Size, position: Int, slot: Slot) {
  require checker.are_right(given, count),
    Int.min_value() <= position < checker.program.results_start + count
  claim if checker.holds(position, slot) {
    checker.is_value(given, slot, checker.program.value_at(given, position))
  }
}

proof fn product_is_sound(
  checker: Checker,
  given: Inputs,
  count: Size,
  left: Int,
  right: Int,
  slot: Slot,
) {
  spec (x, y) = (checker.program.value_at(given, left), checker.program.value_at(given, right))

  require checker.are_right(given, count), max(left, right) < checker.program.results_start + count

  require Int.min_value() <= min(left, right)

  claim if checker.is_product(left, right, slot) { checker.is_value(given, slot, x * y) }

  starts_with_one_and_zero(checker, given)
  float_laws(x, y)
  float_laws(y, x)
  holds_is_sound(checker, given, count, left, slot)
  holds_is_sound(checker, given, count, right, slot)
  if checker.outline.steps.get(slot) is some(:multiply(a, b)) {
    holds_is_sound(checker, given, count, left, a)
    holds_is_sound(checker, given, count, left, b)
    holds_is_sound(checker, given, count, right, a)
    holds_is_sound(checker, given, count, right, b)
  }
}

proof fn magnitude_is_sound(
  checker: Checker,
  given: Inputs,
  count: Size,
  product: Product,
  slot: Slot,
) {
  require checker.are_right(given, count), product.reads_only(checker.program, count)
  claim if checker.is_magnitude(product, slot) {
    checker.is_value(given, slot, product.magnitude(checker.program, given))
  }

  x = checker.program.value_at(given, product.input)
  y = checker.program.value_at(given, product.stored)
  z = checker.program.value_at(given, product.previous)
  starts_with_one_and_zero(checker, given)
  float_laws(x, y)
  float_laws(y, x)
  float_laws(x * y, z)
  product_is_sound(checker, given, count, product.input, product.stored, slot)
  product_is_sound(checker, given, count, product.input, product.previous, slot)
  product_is_sound(checker, given, count, product.stored, product.previous, slot)
  if checker.outline.steps.get(slot) is some(:multiply(a, b)) {
    product_is_sound(checker, given, count, product.input, product.stored, a)
    product_is_sound(checker, given, count, product.input, product.stored, b)
    holds_is_sound(checker, given, count, product.previous, a)
    holds_is_sound(checker, given, count, product.previous, b)
  }
}

proof fn sum_is_sound(
  checker: Checker,
  given: Inputs,
  count: Size,
  left: Product,
  right: Product,
  slot: Slot,
) {
  require checker.are_right(given, count)
  require left.reads_only(checker.program, count), right.reads_only(checker.program, count)
  claim if checker.is_sum(left, right, slot) {
    checker.is_value(
      given,
      slot,
      left.value(checker.program, given) + right.value(checker.program, given),
    )
  }

  starts_with_one_and_zero(checker, given)
  float_laws(0.0, 0.0)
  float_laws(left.magnitude(checker.program, given), right.magnitude(checker.program, given))
  magnitude_is_sound(checker, given, count, left, slot)
  if checker.outline.steps.get(slot) is some(:add(a, b) | :subtract(a, b)) {
    magnitude_is_sound(checker, given, count, left, a)
    magnitude_is_sound(checker, given, count, right, b)
  }

  if checker.outline.steps.get(slot) is some(:negate(a)) {
    magnitude_is_sound(checker, given, count, right, a)
  }
}

proof fn half_is_its_product(
  checker: Checker,
  given: Inputs,
  at: Size,
  half: Half,
  stored: Position,
) {
  spec program = checker.program

  require at >= width or not half.uses_previous

  claim identical(
    checker.product(at, half, stored).value(program, given),
    half.value(
      lanes.input_at(given, program.registers[half.register]),
      program.value_at(given, stored),
      if at < width { 0.0 } else { program.value_at(given, program.results_start + at - width) },
    ),
  )

  x = program.value_at(given, program.registers[half.register])
  y = program.value_at(given, stored)
  float_laws(x, y)
  float_laws(x * y, program.value_at(given, program.results_start + at - width))
}

proof fn lane_is_its_sum(checker: Checker, given: Inputs, at: Size, left: Product, right: Product) {
  spec program = checker.program
  spec row = program.rows[at / width]
  spec (first, second) =
    (first_half(row.controls[at % width]), second_half(row.controls[at % width]))

  require at < checker.slots.size, at >= width or not (first.uses_previous or second.uses_previous)
  require left == checker.product(at, first, one_position)
  require right == checker.product(at, second, row.stored[at % width])

  claim left.reads_only(program, at) and right.reads_only(program, at)
  claim identical(
    program.value_at(given, program.results_start + at),
    left.value(program, given) + right.value(program, given),
  )

  half_is_its_product(checker, given, at, first, one_position)
  half_is_its_product(checker, given, at, second, row.stored[at % width])
}
