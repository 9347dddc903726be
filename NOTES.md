# Notes

## Rules that must always hold
1. Expanding my plan gives back exactly my coefficients, even floats, whatever sums I offer.
2. My plan never uses more multiplications than evaluating the terms one by one. For a kept plan, those are the terms that it expands to, with like terms collected.
3. I get the same plan in whatever order I list the terms, the sums or a sum's terms.
4. The evaluator gives my polynomials' values, as far as my number type is exact.
5. A step only uses steps that come before it, so I can run or translate them from top to bottom.
6. The operation counts that I'm shown are the real ones.
7. Offering sums never gives me a plan with more multiplications than I'd get without them. A kept plan is compared with a new plan of the kept polynomials, made without sums.
8. Each output that I keep expands to exactly what it did in the whole plan.
9. Keeping outputs never gives me more multiplications than the plan that I started from.

## Other rules
These are the ones that neither SPEC.md nor README.md gives.

### Terms and coefficients
- An exponent is a u32, and x⁰ is 1 even where x is 0.
- A polynomial with no terms is 0. A term whose coefficient is 0 or -0 is dropped, even where a variable is infinite.
- Like terms whose total would round or overflow all stay separate. In a user's type they also do if a partial sum would round, unless the type has its own `exact_total`.
- In `F64` and `F32`, infinite and NaN coefficients are accepted, and all NaNs count as one number. That isn't promised for a user's type.
- A float coefficient is only split into factors if it's a multiple of 1/256 and at most 2³². Others are only shared where they're equal, apart from their sign.
- The planner counts terms and their powers in 32 bits, and panics beyond that. Such an input has at least 16 GB of exponents.

### Plans
- A subtraction counts as an addition, and a change of sign isn't counted.
- The terms are left as they stand if that's cheaper. So x + x stays an addition, though it still expands to 2x.
- The order of the variables and of the polynomials can affect the plan.
- A constant in another form of the same number, such as 2/4 for 1/2, gives the same plan. But two plans with the same steps can be unequal, since a plan also records which of its sums other sums are built from.
- After `map`, `expand` rounds or panics as the new type does, if that can't hold the coefficients, or those of a sum that other sums are built from. `keep_outputs` panics where expanding the kept outputs would.

### Sums and powers
- A sum is ignored if, once collected, it has fewer than two terms, an infinity, a NaN, or like terms that stay apart. A polynomial's infinities, NaNs and such like terms are left as they are, and its other terms can still use sums.
- Where using a sum would round, overflow or take too long, it's left unused just there, and planning doesn't fail.
- A sum is also tried on each larger sum that it has a variable in common with.
- A sum's term with the wrong number of exponents is named by the positions of the sum and the term as they were listed. A bad term in a polynomial is reported first.
- Memory grows in step with the number of outputs that are powers.

### Listings
- `listing` needs a name for each variable, and panics otherwise.
- A listing's lines are called t0, t1, … and out0, out1, …. If a name or a constant has a word like that, underscores are added to avoid it, as in t_0.
- A listing puts brackets around a name or a constant that has a space, a sign or other ASCII punctuation, such as 1 - u or -3. It doesn't for 1e-30, q[2], p.x or cos(a).
