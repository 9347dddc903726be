# Reviews

## 2027-01-09, of commit 044b690
**No bug found.** Everything was tried through a separate program that imports the package.

### What was tried
- About 230,000 generated formulas, each planned with and without sums, shuffled, expanded and cut
  down with `keep_outputs`. Values were compared with the terms' in exact arithmetic, where the
  coefficients were finite and real. The types were the four built-in ones with their extreme
  values, integers modulo 2, 6, 7 and 256, fractions, complex floats, and 32-bit integers that panic
  on overflow and have an `exact_sum`.
- Both evaluators against the steps taken in order, bit for bit, on up to 20,011 points.
- 8,846 powers built from a known root. Ten took one multiplication more than planning the sum and
  the power apart, as (x + 5x⁴)⁸ takes 7 and not 6. That's within what a greedy search promises.
- Planning times for some 30 large shapes, and for 300 formulas of up to 700 terms with a dozen sums
  (0.45 s at worst). Also wrong guesses among the right sums, like terms that overflow part of the
  way, and awkward names in a `listing`.

### Gaps for the owner to decide
Each of these was seen. An owner could fairly have wanted it, but it could hurt a user.

1. **A kept plan can panic, or lose most of its digits, at a point where the whole plan is exact.**
   Plan xy - y² - 2x and x²y - 2xy² + y³ with x - y offered, and keep output 0. The kept plan is made
   again without the sum, which saves one addition and no multiplication.
   - In `Int`, at (4000000001, 4000000000), the whole plan gives -4000000002. The kept plan panics
     with an overflow.
   - Mapped to `F64`, at (10¹⁵ + 1, 10¹⁵), the whole plan gives -1000000000000002. The kept plan
     gives -985162418487296, with no warning.

   NOTES.md lets a plan overflow, and README.md says that floats "may round differently". But someone
   who offers differences for their accuracy wouldn't expect to lose it by dropping another output.
   Should keeping give up the whole plan's steps for so small a saving?
2. **Memory grows with the square of the number of outputs that are powers.** The outputs (x - k)²,
   for k from 1 to 4,000, take 0.2 GB to plan. Up to 20,000 they take 4.9 GB and 7 s, where
   (x - k)² + 1 takes 40 MB and 0.15 s. The 19,900 squared differences of 200 variables take 5 GB.
   That's far past the spec's hundreds of terms, but README.md gives no warning, and at this rate
   50,000 outputs would need 30 GB.
3. **A kept plan can take more multiplications than its terms did as they were listed.** Plan x + x
   (as two terms) and 2x² + 2x, and keep output 0. That takes 1 multiplication, where x + x takes
   none, one by one or planned alone. The ticket counts a kept plan's terms collected, so this looks
   intended, but rule 2 in NOTES.md doesn't say so.
4. **Keeping after `map` can panic on a plan that evaluates well.** Plan (x - y)⁷⁰ in `big.Integer`
   and map it to `Int`. It gives 1 at (3, 2), but keeping its output panics with an overflow.
   README.md says to keep first, which the holder of only the mapped plan can't do.
5. **An infinite coefficient panics in a user's complex floats.** Planning (∞ + 0i)x stops with "the
   plan doesn't expand to its terms". NOTES.md says that infinite coefficients are accepted,
   and names no type. They are in `F64`, `F32` and a plain wrapper of `F64`.
6. **The open question on rule 7 seldom matters.** In 1 of 50,000 small generated plans, an output
   kept from a plan with sums took more multiplications than the same output kept from a plan
   without them: 5 against 4. In x, y, z, that's output 0 of z² + xz² - 2xyz² - 2x²z + 2x²yz,
   yz² - z² and -1 - z² - 2z³, with 1 - y and xz - z² offered.

## 2027-01-09, of commit 5c18539
**One bug found.** This review looked where the one above didn't, again through separate programs
that import the package.

### Bug: offering the steps of a recurrence takes minutes and gigabytes, and then runs out of memory
**Input.** The positions of a body after each of n time steps, in its accelerations a₁ to aₙ:
pₖ = 2pₖ₋₁ - pₖ₋₂ + aₖ, which expands to k·a₁ + (k - 1)·a₂ + … + aₖ. Each position is an output, and
is also offered as a sum, since the later ones were built from it.

```stet
import me/horner { Term }

fn position(n: Size, k: Int) -> List<Term<Int>> {
  List.filled_by(Size(k), j => Term(k - j, List.filled_by(n, v => u32(Int(v == j)))))
}

fn main() {
  n = 35
  all = List.filled_by(n, k => position(n, k + 1))
  Console.print("{horner.plan_with_sums(n, all, all).after()}")
}
```

**The right answer** is a plan within seconds, with or without the sums. These are only 630 linear
terms, and `plan` takes 1 ms on them. NOTES.md says that where a sum would "take too long, it's left
unused there, and planning doesn't fail". README.md only gives a time for a dozen sums, but sets no
limit on their number, and 300 unrelated ones take 0.3 s.

**What it did,** in a release build. Each further step takes about 1.7 times as long.

| n | Terms | Time | Memory |
|-:|-:|-:|-:|
| 20 | 210 | 0.08 s | 10 MB |
| 30 | 465 | 8 s | 0.5 GB |
| 33 | 561 | 43 s | 2.3 GB |
| 35 | 630 | 136 s | 5.9 GB |
| 40 | 820 | stopped after 129 s, out of memory | 10.5 GB in use, under an 18 GB limit on its data |

- The plans that it does return are good: 34 multiplications at n = 35, against 595 without sums.
- They're slow to use afterward too. At n = 30, `expand` takes 3.7 s, and keeping the last output
  takes 1.7 s.
- At n = 30, `F64` takes 8 s and `big.Integer` 12 s.
- With just p₃₄ and p₃₅ as outputs, and the other 33 offered, 69 terms take 31 s.
- Other recurrences do it too. 3pₖ₋₁ - pₖ₋₂ + aₖ takes 8 s at n = 30, and pₖ₋₁ + pₖ₋₂ + aₖ hadn't
  finished after 20 s at n = 50.

### What else was tried, with no bug
- 5,000 generated formulas whose sums are built from one another, planned and cut down. Their steps
  were worked out in exact arithmetic, and none was wrong or unused. The types were `Int`, `F64`,
  `F32`, fixed point, a prime field that divides, wrapping 64-bit integers and a wrapper of `F64`.
- Some 300 formulas built natively, as JavaScript and as Wasm. The plans and expansions were the same.
- A user's release with a generic complex type, a type that has all six optional functions, and
  types that are only a `Ring`. It also made a plan as a `const`, and used the package in eight tasks.
- Times for classical families (Chebyshev, Hermite, Laguerre, Bernstein, Vandermonde, symmetric
  polynomials), a series of 200,000 terms, 50,000 like terms, and exponents up to 2³².
- 6,000 small formulas with and without one more sum, and a few large ones with up to 2,340 sums.

### Gaps for the owner to decide
These are besides the six above.

7. **A wrong guess can cost multiplications, though README.md says that it "only costs planning
   time".** The ticket let the planner miss the best choice of sums, and no plan was worse than with
   no sums. But a wrong guess can lose all that the right ones saved.
   - 2x²y² - 2x²y + 2xy² takes 3 multiplications with y - x offered, and 4 with x + 1 as well. One
     extra sum cost something in 25 of the 6,000 small formulas.
   - The in-sphere test takes 48 with its 12 differences, and 60 with all 30 differences along an
     axis. With all 105 differences of its variables it takes 82, the same as with none.
8. **Past some number of sums, none is used, even if all are right.** The outputs (aᵢ - bᵢ)⁴ + 1,
   with each aᵢ - bᵢ offered, take 140 multiplications for 70 outputs. For 80 they take 640, the same
   as with no sums, though planning gives up after only 30 ms. README.md doesn't mention this.
9. **Two cases take longer than README.md suggests.** (x - 1)(x - 2)…(x - 1000) takes 8 s in
   `big.Integer`. A formula of 560 terms takes 2 s with a dozen sums, if six are wrong guesses of 200
   terms each.
