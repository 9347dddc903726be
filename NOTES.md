# Notes

## Open questions
- **What does "evaluating the terms one by one" cost?** SPEC.md doesn't say. We take the strict reading: each term raises its variables by repeated squaring, a coefficient of 1 or -1 is free, and so is a term whose coefficient is 0. A plan that meets this bound also meets the looser ones.
- **What are "the original coefficients" when two terms have the same exponents?** We take their sum. If adding them would round or overflow, they stay separate terms, so that no coefficient is ever changed.

## Rules that must always hold
1. Expanding my plan gives back exactly my coefficients, even if they're floats.
2. My plan never uses more multiplications than evaluating the terms one by one.
3. I get the same plan in whatever order I list the terms.
4. The evaluator gives my polynomials' values, as far as my number type is exact.
5. A step only uses steps that come before it, so I can run or translate them from top to bottom.
6. The operation counts that I'm shown are the real ones.
