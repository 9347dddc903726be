# Notes

## Open questions
- **How long may fifty steps of a recurrence take, if they expand to tens of thousands of terms?** "A few seconds at most, however the sums build on one another" is taken to mean that the time follows the number of terms, and not how deep the sums go. Fifty steps of (x + y)pₖ₋₁ + 1 have 22,100 terms, and take 6 seconds, of which 2 are for the plan without sums. Rule 7 needs that plan.

## Rules that must always hold
1. Expanding my plan gives back exactly my coefficients, even floats, whatever sums I offer.
2. My plan never uses more multiplications than evaluating the terms one by one.
3. I get the same plan in whatever order I list the terms, the sums or a sum's terms.
4. The evaluator gives my polynomials' values, as far as my number type is exact.
5. A step only uses steps that come before it, so I can run or translate them from top to bottom.
6. The operation counts that I'm shown are the real ones.
7. Offering sums never gives me a plan with more multiplications than I'd get without them. A kept plan is compared with a new plan of the kept polynomials, made without sums.
8. Each output that I keep expands to exactly what it did in the whole plan.
9. Keeping outputs never gives me more multiplications than the plan that I started from.

## Other rules
- "One by one" has the strict reading: each term raises its variables by repeated squaring, a coefficient of 1 or -1 is free, and so is a term whose coefficient is 0.
- Like terms are added up only where their total is exact. If it would round or overflow, they all stay separate.
- A plan may overflow as it's evaluated where the terms wouldn't, and there's no fallback.
- A constant in another form of the same number, such as 2/4 for 1/2, is the same plan.
- A subtraction counts as an addition, and a change of sign isn't counted.
- Plans are compared by their multiplications, and then by their additions. So a plan may have more additions than the terms did, but only if it has fewer multiplications.
- The terms are left as they stand if that's cheaper. So x + x stays an addition, though it still expands to 2x.
- In a user's type whose sums can round, like terms also stay separate if a partial sum would round, unless the type has its own `exact_total`.
- An exponent is a u32, and x⁰ is 1 even where x is 0.
- A polynomial with no terms is 0. A term whose coefficient is 0 or -0 is dropped, even where a variable is infinite.
- Infinite and NaN coefficients are accepted, and all NaNs count as one number.
- A float coefficient is only split into factors if it's a multiple of 1/256 and at most 2³². Others are only shared where they're equal, apart from their sign.
- The order of the variables and of the polynomials can affect the plan.
- Both evaluators give exactly what taking the steps in order gives, even for floats, on any processor and any number of cores.
- The planner counts terms and their powers in 32 bits, and panics beyond that. Such an input has at least 16 GB of exponents.
- `listing` needs a name for each variable, and panics otherwise.
- A listing's lines are called t0, t1, … and out0, out1, …. If a name or a constant has a word like that, underscores are added to avoid it, as in t_0.
- A listing puts brackets around a name or a constant that has a space, a sign or other ASCII punctuation, such as 1 - u or -3. It doesn't for 1e-30, q[2], p.x or cos(a).

## Sums and powers
- A plan may work out an offered sum once and use it like a variable. A point still holds just the original variables. The count before is that of the polynomials alone, and the count after includes the sums.
- An unused sum leaves no step. If the sums give no cheaper plan, the plan is exactly the one without them.
- A sum is only tried on an output, or on a larger sum, that it has a variable in common with. So no number of other sums can stop an output from using its own.
- Memory grows in step with the number of outputs that are powers.
- Offering a sum twice is the same as offering it once. A sum that has fewer than two terms, once collected, is ignored.
- A sum is only used where the plan, multiplied out with no rounding at all, has the original coefficients. Where it would round, overflow or take too long, it's left unused there, and planning doesn't fail.
- Sums whose coefficients are all 1 or -1 work in a user's type, with nothing more asked of it. Others are left unused unless the type has `exact_product`.
- A user's type needs only the six required functions. If its own `plus` panics on overflow, and it has no `exact_sum`, then offering sums may cause that panic.
- A sum is left unused if it has an infinity, a NaN, or like terms that stay apart. Such terms in a polynomial are left as they are, and its other terms can still use sums.
- `expand` is exact for a plan as it was made. After `map`, it rounds or panics as the new type does, if that can't hold the coefficients, or those of a sum that other sums are built from.
- A plan records which of its sums other sums are built from. So two plans with the same steps can be unequal, if they got them from different sums.
- A sum's term with the wrong number of exponents is refused, by the positions of the sum and the term as they were listed. A bad term in a polynomial is reported first.
- A polynomial that's one term times the square or a higher power of a sum is planned that way if that's cheaper, with or without offered sums. That's required for the built-in types with whole coefficients, and for floats only up to 2³².
- For those types, a power of a sum that's planned by itself takes no more multiplications than the collected sum's own plan and repeated squaring. That leaves out a sum that's itself one term times a power.

## Keeping outputs
- A kept plan has the listed outputs in the order listed, and the same variables. It has no step or constant that those outputs don't need, so an empty list gives no steps.
- Listing a position again repeats the output. Neither that nor the list's order affects the steps.
- Its count before is that of the polynomials that it expands to, with like terms collected, once for each listed position.
- It has the whole plan's own steps, unless it's cheaper to plan the kept polynomials again: once each, in the whole plan's order, and without offered sums. So it never costs more than that plan (rule 7), or than its terms one by one (rule 2).
- A position that the plan doesn't have is refused, even a negative one. The failure gives the first in the list, and how many outputs the plan has.
- Keeping needs a type that can be planned. It expands the kept outputs, so after `map` it panics where expanding those would.
