part of expansion

spec fn value_in<T: Coefficient>(plan: Plan<T>, point: Point, slot: Int) -> Int {
  point.step(plan.steps, plan.constants, slot)
}

spec fn are_monomials_of<T: Coefficient>(plan: Plan<T>, monomials: [Monomial?]) -> Bool {
  every slot, found in monomials {
    if found is some(powers) {
      every point: Point { point.powers(powers) == value_in(plan, point, slot) }
    }
  }
}

spec fn are_polynomials_of<T: Coefficient>(plan: Plan<T>, known: Known<T>) -> Bool {
  every slot: Slot {
    if known.get(slot) is some(sum) {
      every point: Point { point.polynomial(sum) == value_in(plan, point, slot) }
    }
  }
}

spec fn Expander.is_exact(self) -> Bool { is_whole<T>() and are_monomials_of(@plan, @monomials) }

spec fn sum_of<T: Coefficient>(carried: [Term<Wide<T>>], point: Point) -> Int {
  carried.sum(term => term.coefficient.value() * point.monomial(term.exponents))
}

spec fn Piece.value<T: Coefficient>(self, plan: Plan<T>, point: Point) -> Int {
  sum_of(@carried, point) * value_in(plan, point, @slot)
}

spec fn total_of<T: Coefficient>(pieces: [Piece<T>], plan: Plan<T>, point: Point) -> Int {
  pieces.sum(piece => piece.value(plan, point))
}

// A step takes more work than the pieces that it's multiplied out into, so the expanding ends.
spec fn work_of(slot: Int, steps: [Step]) -> Int {
  decreases slot
  claim result >= 1

  if not 0 <= slot < steps.size { return 1 }
  match steps[slot] {
    :add(a, b) | :subtract(a, b) | :multiply(a, b) if a < slot and b < slot =>
      work_of(a, steps) + work_of(b, steps) + 1
    :negate(a) if a < slot => work_of(a, steps) + 1
    else => 1
  }
}

spec fn work_in<T: Coefficient>(pieces: [Piece<T>], steps: [Step]) -> Int {
  pieces.sum(piece => work_of(piece.slot, steps))
}
