# Reviews

## 2027-01-09, of commit 044b690
**No bug found.** Everything was tried through a separate program that imports the package.

### What was tried
- About 230,000 generated formulas, each planned with and without sums, shuffled, expanded and cut
  down with `keep_outputs`. Values were compared with the terms' in exact arithmetic, where the
  coefficients were finite and real. The types were the four built-in ones with their extreme
  values, integers modulo 2, 6, 7 and 256, fractions, complex floats, and 32-bit integers that panic
  on overflow and have an `exact_sum`.
- Both evaluators against the steps taken in order, bit for bit, on up to 20,011 points.
- 8,846 powers built from a known root. Ten took one multiplication more than planning the sum and
  the power apart, as (x + 5x⁴)⁸ takes 7 and not 6. That's within what a greedy search promises.
- Planning times for some 30 large shapes, and for 300 formulas of up to 700 terms with a dozen sums
  (0.45 s at worst). Also wrong guesses among the right sums, like terms that overflow part of the
  way, and awkward names in a `listing`.

### Gaps for the owner to decide
Each of these was seen. An owner could fairly have wanted it, but it could hurt a user.

1. **A kept plan can panic, or lose most of its digits, at a point where the whole plan is exact.**
   Plan xy - y² - 2x and x²y - 2xy² + y³ with x - y offered, and keep output 0. The kept plan is made
   again without the sum, which saves one addition and no multiplication.
   - In `Int`, at (4000000001, 4000000000), the whole plan gives -4000000002. The kept plan panics
     with an overflow.
   - Mapped to `F64`, at (10¹⁵ + 1, 10¹⁵), the whole plan gives -1000000000000002. The kept plan
     gives -985162418487296, with no warning.

   NOTES.md lets a plan overflow, and README.md says that floats "may round differently". But someone
   who offers differences for their accuracy wouldn't expect to lose it by dropping another output.
   Should keeping give up the whole plan's steps for so small a saving?
2. **Memory grows with the square of the number of outputs that are powers.** The outputs (x - k)²,
   for k from 1 to 4,000, take 0.2 GB to plan. Up to 20,000 they take 4.9 GB and 7 s, where
   (x - k)² + 1 takes 40 MB and 0.15 s. The 19,900 squared differences of 200 variables take 5 GB.
   That's far past the spec's hundreds of terms, but README.md gives no warning, and at this rate
   50,000 outputs would need 30 GB.
3. **A kept plan can take more multiplications than its terms did as they were listed.** Plan x + x
   (as two terms) and 2x² + 2x, and keep output 0. That takes 1 multiplication, where x + x takes
   none, one by one or planned alone. The ticket counts a kept plan's terms collected, so this looks
   intended, but rule 2 in NOTES.md doesn't say so.
4. **Keeping after `map` can panic on a plan that evaluates well.** Plan (x - y)⁷⁰ in `big.Integer`
   and map it to `Int`. It gives 1 at (3, 2), but keeping its output panics with an overflow.
   README.md says to keep first, which the holder of only the mapped plan can't do.
5. **An infinite coefficient panics in a user's complex floats.** Planning (∞ + 0i)x stops with "the
   plan doesn't expand to its terms". NOTES.md says that infinite coefficients are accepted,
   and names no type. They are in `F64`, `F32` and a plain wrapper of `F64`.
6. **The open question on rule 7 seldom matters.** In 1 of 50,000 small generated plans, an output
   kept from a plan with sums took more multiplications than the same output kept from a plan
   without them: 5 against 4. In x, y, z, that's output 0 of z² + xz² - 2xyz² - 2x²z + 2x²yz,
   yz² - z² and -1 - z² - 2z³, with 1 - y and xz - z² offered.
