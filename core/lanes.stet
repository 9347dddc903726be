// Evaluates a plan at one F64 point, eight steps at a time.
//
// The steps are arranged in rows, and each lane of a row works out
//     ±input + ±input * stored
// where either half may also be multiplied by the lane's result from the row before. The inputs are
// the plan's most used variables and constants, which stay in registers. A stored value is any
// other input or earlier result. A step that needs less multiplies by 1 or adds -0, which changes
// no float, so the results are exactly those of taking the steps one by one.

import cpu/simd
import cpu/simd512

pub const width = 8
pub const register_count = 16

// The stored values are 1 and 0, and then the variables, the constants and each row's results.
pub type Position = u32
pub const one_position = 0
pub const zero_position = 1
pub const variables_start = 2

pub data Row { controls: [u64; width], stored: [Position; width] }

// One half of a lane's sum.
pub data Half { register: Size, is_negative: Bool, uses_previous: Bool }

// A half's control has its register in the lowest bits, and its sign where an F64's is. The second
// half's is rotated, so that both fit in one word.
const previous_bit: u64 = 1 << 4
const sign_bit: u64 = 1 << 63
const second_rotation = 32

pub fn control(first: Half, second: Half) -> u64 {
  first.control() | second.control().rotate_left(second_rotation)
}

fn Half.control(self) -> u64 {
  u64(@register) | (u64(@uses_previous) * previous_bit) | (u64(@is_negative) * sign_bit)
}

pub data Program {
  registers: [Position; register_count],
  rows: List<Row>,
  outputs: List<Position>,
  results_start: Size,
}
  where every position in registers { position < results_start },
    every number, row in rows {
      every position in row.stored { position < results_start + width * number }
    },
    every position in outputs { position < results_start + width * rows.size }

pub simd fn Program.evaluate(self, constants: [F64], point: [F64]) -> List<F64> {
  claim result.size == @outputs.size

  simd.enable_gathers()
  simd512.enable()

  var values = List<F64>(), results = List.filled(@outputs.size, 0.0)
  values.reserve_exact(@results_start + width * @rows.size)
  values.extend([1.0, 0.0])
  values.extend(point)
  values.extend(constants)
  values.grow_to(@results_start, 0.0)
  @run_rows(edit values)
  for at, position in @outputs { results[at] = values[position] }
  results
}

inline fn Program.run_rows(self, edit values: List<F64>) {
  require values.size == @results_start

  var registers = [u64(0); register_count], sums = [0.0; width]
  for at in 0..register_count { registers[at] = values[@registers[at]].bits() }

  for number, row in @rows {
    // With Program's `where`, this shows that a row only reads values that are already there.
    invariant values.size == @results_start + width * number

    var controls = row.controls, first = inputs(registers, controls)
    multiply_by_previous(edit first, sums, controls)

    for lane in 0..width {
      controls[lane] = controls[lane].rotate_right(second_rotation)
    }

    var second = inputs(registers, controls)
    for lane in 0..width { second[lane] *= values[row.stored[lane]] }
    multiply_by_previous(edit second, sums, controls)

    for lane in 0..width { sums[lane] = first[lane] + second[lane] }
    values.extend(sums)
  }
}

inline fn multiply_by_previous(
  edit half: [F64; width],
  previous: [F64; width],
  controls: [u64; width],
) {
  for lane in 0..width {
    half[lane] = if controls[lane] & previous_bit != 0 {
      half[lane] * previous[lane]
    } else {
      half[lane]
    }
  }
}

inline fn inputs(registers: [u64; register_count], controls: [u64; width]) -> [F64; width] {
  bits = pick(registers, controls)
  var signed = [0.0; width]
  for lane in 0..width {
    signed[lane] = F64.from_bits(bits[lane] ^ (controls[lane] & sign_bit))
  }

  signed
}

// AVX-512 picks from a small array in one instruction. Narrower vectors take dozens, so they're
// better off reading from a slice, which stays in memory. A user's plain build says that it has no
// vectors, whatever the processor, so that gets the array.
inline fn pick(registers: [u64; register_count], controls: [u64; width]) -> [u64; width] {
  claim same as pick_from_array

  if has_vectors() and not has_avx512() { return pick_from_slice(registers, controls) }
  pick_from_array(registers, controls)
}

inline fn pick_from_array(
  registers: [u64; register_count],
  controls: [u64; width],
) -> [u64; width] {
  var picked = [u64(0); width]
  for lane in 0..width {
    picked[lane] = registers[Int(controls[lane] % register_count)]
  }

  picked
}

inline fn pick_from_slice(registers: [u64], controls: [u64; width]) -> [u64; width] {
  require registers.size == register_count

  var picked = [u64(0); width]
  for lane in 0..width {
    picked[lane] = registers[Int(controls[lane] % register_count)]
  }

  picked
}
