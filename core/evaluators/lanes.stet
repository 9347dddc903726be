// Evaluates a plan at one F64 point, eight steps at a time.
//
// The steps are arranged in rows, and each lane of a row works out
//     ±input + ±input * stored
// where either half may also be multiplied by the lane's result from the row before. The inputs are
// the plan's most used variables and constants, which stay in registers. A stored value is any
// other input or earlier result. A step that needs less multiplies by 1 or adds -0, which changes
// no float, so the results are exactly those of taking the steps one by one.

import cpu/simd
import cpu/simd512
import ../claims/meaning { Inputs, inputs_of }

pub const width = 8
pub const register_count = 16

// The stored values are 1 and 0, and then the variables, the constants and each row's results.
pub type Position = u32
pub const one_position = 0
pub const zero_position = 1
pub const variables_start = 2

pub data Row { controls: [u64; width], stored: [Position; width] }

pub type Register = Int where 0 <= it < register_count

// One half of a lane's sum.
pub data Half { register: Register, is_negative: Bool, uses_previous: Bool }

// A half's control has its register in the lowest bits, and its sign where an F64's is. The second
// half's is rotated, so that both fit in one word.
const previous_bit: u64 = 1 << 4
const sign_bit: u64 = 1 << 63
const second_rotation = 32

pub fn control(first: Half, second: Half) -> u64 {
  first.control() | second.control().rotate_left(second_rotation)
}

fn Half.control(self) -> u64 {
  u64(@register) | (u64(@uses_previous) * previous_bit) | (u64(@is_negative) * sign_bit)
}

// These two read back what `control` wrote.
pub fn first_half(control: u64) -> Half {
  Half {
    register: Int(control % register_count),
    is_negative: control & sign_bit != 0,
    uses_previous: control & previous_bit != 0,
  }
}

pub fn second_half(control: u64) -> Half { first_half(control.rotate_right(second_rotation)) }

pub data Program {
  registers: [Position; register_count],
  rows: List<Row>,
  outputs: List<Position>,
  results_start: Size,
}
  where every position in registers { position < results_start },
    every number, row in rows {
      every position in row.stored { position < results_start + width * number }
    },
    every position in outputs { position < results_start + width * rows.size }

// The value that's stored at a position.
pub spec fn Program.value_at(self, given: Inputs, position: Int) -> F64 {
  opaque

  decreases position

  if position < @results_start { return input_at(given, position) }
  (number, lane) = ((position - @results_start) / width, (position - @results_start) % width)
  row = @rows.get(number) else return 0.0
  previous = if number == 0 { 0.0 } else { @value_at(given, position - width) }
  (first, second) = (first_half(row.controls[lane]), second_half(row.controls[lane]))
  stored = @value_at(given, row.stored[lane])
  first.value(input_at(given, @registers[first.register]), 1.0, previous)
    + second.value(input_at(given, @registers[second.register]), stored, previous)
}

pub spec fn input_at(given: Inputs, position: Int) -> F64 {
  index = position - variables_start
  if index < 0 {
    return if position == one_position { 1.0 } else { 0.0 }
  }

  if index < given.point.size { return given.point[index].as_double() }
  if given.constants.get(index - given.point.size) is some(each) { each.as_double() } else { 0.0 }
}

pub spec fn Half.value(self, input: F64, stored: F64, previous: F64) -> F64 {
  product = (if @is_negative { -input } else { input }) * stored
  if @uses_previous { product * previous } else { product }
}

pub simd fn Program.evaluate(self, constants: [F64], point: [F64]) -> List<F64> {
  spec given = inputs_of(constants, point)

  claim result.size == @outputs.size
  claim every at, position in @outputs { identical(result[at], @value_at(given, position)) }

  simd.enable_gathers()
  simd512.enable()

  var values = List<F64>(), results = List.filled(@outputs.size, 0.0)
  values.reserve_exact(@results_start + width * @rows.size)
  values.extend([1.0, 0.0])
  values.extend(point)
  values.extend(constants)
  values.grow_to(@results_start, 0.0)
  @run_rows(edit values, proof_only(given))
  for at, position in @outputs { results[at] = values[position] }
  results
}

inline fn Program.run_rows(self, edit values: List<F64>, given: ProofOnly<Inputs>) {
  require values.size == @results_start
  proved require every position, value in values { identical(value, input_at(given, position)) }
  claim values.size == @results_start + width * @rows.size
  claim every position, value in values { identical(value, @value_at(given, position)) }

  var registers = [u64(0); register_count], sums = [0.0; width]
  for at in 0..register_count { registers[at] = values[@registers[at]].bits() }

  for number, row in @rows {
    // With Program's `where`, this shows that a row only reads values that are already there.
    invariant values.size == @results_start + width * number

    // Each value is the one that `value_at` describes, and the sums are the last row's.
    invariant every position, value in values { identical(value, @value_at(given, position)) }
    invariant every lane in 0..width {
      identical(sums[lane], if number == 0 { 0.0 } else { values[values.size - width + lane] })
    }

    sums = row.sums(registers, values, sums)
    values.extend(sums)
  }
}

inline fn Row.sums(
  self,
  registers: [u64; register_count],
  values: [F64],
  previous: [F64; width],
) -> [F64; width] {
  require every position in @stored { position < values.size }
  claim every lane in 0..width {
    (first, second) = (first_half(@controls[lane]), second_half(@controls[lane]))
    identical(
      result[lane],
      first.value(F64.from_bits(registers[first.register]), 1.0, previous[lane]) + second.value(
        F64.from_bits(registers[second.register]),
        values[@stored[lane]],
        previous[lane],
      ),
    )
  }

  var controls = @controls, first = inputs(registers, controls), sums = [0.0; width]
  multiply_by_previous(edit first, previous, controls)
  prove every lane in 0..width {
    half = first_half(@controls[lane])
    identical(first[lane], half.value(F64.from_bits(registers[half.register]), 1.0, previous[lane]))
  } by {
    times_one(F64.from_bits(registers[first_half(@controls[lane]).register]))
  }

  for lane in 0..width {
    controls[lane] = controls[lane].rotate_right(second_rotation)
  }

  var second = inputs(registers, controls)
  for lane in 0..width { second[lane] *= values[@stored[lane]] }

  multiply_by_previous(edit second, previous, controls)
  prove every lane in 0..width {
    half = second_half(@controls[lane])
    identical(
      second[lane],
      half.value(F64.from_bits(registers[half.register]), values[@stored[lane]], previous[lane]),
    )
  }

  for lane in 0..width { sums[lane] = first[lane] + second[lane] }

  sums
}

proof fn times_one(x: F64) { claim identical(x * 1.0, x) and identical(-x * 1.0, -x) }

inline fn multiply_by_previous(
  edit half: [F64; width],
  previous: [F64; width],
  controls: [u64; width],
) {
  claim every lane in 0..width {
    identical(
      half[lane],
      if first_half(controls[lane]).uses_previous {
        (old half)[lane] * previous[lane]
      } else {
        (old half)[lane]
      },
    )
  }

  for lane in 0..width {
    half[lane] = if controls[lane] & previous_bit != 0 {
      half[lane] * previous[lane]
    } else {
      half[lane]
    }
  }
}

inline fn inputs(registers: [u64; register_count], controls: [u64; width]) -> [F64; width] {
  claim every lane in 0..width {
    half = first_half(controls[lane])
    input = F64.from_bits(registers[half.register])
    identical(result[lane], if half.is_negative { -input } else { input })
  }

  bits = pick(registers, controls)
  var signed = [0.0; width]
  for lane in 0..width { signed[lane] = with_sign(bits[lane], controls[lane]) }

  signed
}

inline fn with_sign(bits: u64, control: u64) -> F64 {
  spec input = F64.from_bits(bits)

  claim identical(result, if first_half(control).is_negative { -input } else { input })

  F64.from_bits(bits ^ (control & sign_bit))
}

// AVX-512 picks from a small array in one instruction. Narrower vectors take dozens, so they're
// better off reading from a slice, which stays in memory. A user's plain build says that it has no
// vectors, whatever the processor, so that gets the array.
inline fn pick(registers: [u64; register_count], controls: [u64; width]) -> [u64; width] {
  claim same as pick_from_array
  claim every lane in 0..width {
    result[lane] == registers[first_half(controls[lane]).register]
  }

  if has_vectors() and not has_avx512() { return pick_from_slice(registers, controls) }
  pick_from_array(registers, controls)
}

inline fn pick_from_array(
  registers: [u64; register_count],
  controls: [u64; width],
) -> [u64; width] {
  var picked = [u64(0); width]
  for lane in 0..width {
    picked[lane] = registers[Int(controls[lane] % register_count)]
  }

  picked
}

inline fn pick_from_slice(registers: [u64], controls: [u64; width]) -> [u64; width] {
  require registers.size == register_count

  var picked = [u64(0); width]
  for lane in 0..width {
    picked[lane] = registers[Int(controls[lane] % register_count)]
  }

  picked
}
