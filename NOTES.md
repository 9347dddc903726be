# Notes

## Open questions
- **What does "evaluating the terms one by one" cost?** SPEC.md doesn't say. We take the strict reading: each term raises its variables by repeated squaring, a coefficient of 1 or -1 is free, and so is a term whose coefficient is 0. A plan that meets this bound also meets the looser ones.
- **What are "the original coefficients" when two terms have the same exponents?** We take their sum. If the total of all such terms would round or overflow, they all stay separate, so that no coefficient is ever changed.
- **May a plan overflow where the terms one by one wouldn't?** We let it, since any factoring can. 0.5x + 0.5y becomes 0.5(x + y), which is infinite where both are 1e308, and with Ints such a step panics. The alternative is to evaluate the terms one by one after an overflow, which means keeping them in the plan and testing every result.
- **Is it "the same plan" if a constant has another form?** If a user's type has several forms of one number, such as 1/2 and 2/4, the terms' order can decide which form is among the constants, though not the steps or the numbers. We take that as the same plan. The alternative is to ask such types for a function that gives a standard form.

## Rules that must always hold
1. Expanding my plan gives back exactly my coefficients, even if they're floats.
2. My plan never uses more multiplications than evaluating the terms one by one.
3. I get the same plan in whatever order I list the terms.
4. The evaluator gives my polynomials' values, as far as my number type is exact.
5. A step only uses steps that come before it, so I can run or translate them from top to bottom.
6. The operation counts that I'm shown are the real ones.

## Other rules
- A subtraction counts as an addition, and a change of sign isn't counted.
- Plans are compared by their multiplications, and then by their additions. So a plan may have more additions than the terms did, but only if it has fewer multiplications.
- The terms are left as they stand if that's cheaper. So x + x stays an addition, though it still expands to 2x.
- In a user's type whose sums can round, like terms also stay separate if a partial sum would round, unless the type has its own `exact_total`.
- An exponent is a u32, and x⁰ is 1 even where x is 0.
- A polynomial with no terms is 0. A term whose coefficient is 0 or -0 is dropped, even where a variable is infinite.
- Infinite and NaN coefficients are accepted, and all NaNs count as one number.
- A float coefficient is only split into factors if it's a multiple of 1/256 and at most 2³². Others are only shared where they're equal, apart from their sign.
- The order of the variables and of the polynomials can affect the plan. Only the order of the terms can't.
- Both evaluators give exactly what taking the steps in order gives, even for floats, on any processor and any number of cores.
- The planner counts terms and their powers in 32 bits, and panics beyond that. Such an input has at least 16 GB of exponents.
- `listing` needs a name for each variable, and panics otherwise.
- A listing's lines are called t0, t1, … and out0, out1, …. If a name or a constant has a word like that, underscores are added to avoid it, as in t_0.
- A listing puts brackets around a name or a constant that has a space, a sign or other ASCII punctuation, such as 1 - u or -3. It doesn't for 1e-30, q[2], p.x or cos(a).
