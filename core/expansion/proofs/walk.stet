part of walk

// Whether the type has whole numbers, and all that's been worked out so far is right.
spec fn Walk.is_exact(self) -> Bool {
  @survey.is_exact() and every slot: Slot {
    if @inner_sums.get(slot) is some(sum) {
      every point: Point { point.polynomial(sum) == value_in(@survey.plan, point, slot) }
    }
  }
}

spec fn Piece.value<T: Coefficient>(self, plan: Plan<T>, point: Point) -> Int {
  sum_of(@carried, point) * value_in(plan, point, @slot)
}

spec fn total_of<T: Coefficient>(pieces: [Piece<T>], plan: Plan<T>, point: Point) -> Int {
  pieces.sum(piece => piece.value(plan, point))
}

// A step takes more work than the pieces that it's multiplied out into, so the expanding ends.
spec fn work_of(slot: Int, steps: [Step]) -> Int {
  decreases slot
  claim result >= 1

  if not 0 <= slot < steps.size { return 1 }
  match steps[slot] {
    :add(a, b) | :subtract(a, b) | :multiply(a, b) if a < slot and b < slot =>
      work_of(a, steps) + work_of(b, steps) + 1
    :negate(a) if a < slot => work_of(a, steps) + 1
    else => 1
  }
}

spec fn work_in<T: Coefficient>(pieces: [Piece<T>], steps: [Step]) -> Int {
  pieces.sum(piece => work_of(piece.slot, steps))
}
