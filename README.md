# horner

This package makes polynomials cheaper to evaluate. Generated formulas in graphics, robotics and
curve fitting often arrive as hundreds of expanded terms, and have to be evaluated millions of
times. You give the package those terms once, and it returns a *plan*, which is a list of simple
steps that works out the same polynomials with fewer multiplications. You can evaluate the plan, or
generate your own code from it.

The planner repeatedly pulls out the variable, coefficient or bracketed sum that saves the most. It
builds powers from one another, and shares powers and equal brackets between outputs. It also finds
powers such as (x + y)⁸, and can use sums that you offer it, such as x² + y².

This page first shows how to use the package. Then it gives the [limits](#limits), the
[speed](#speed) to expect, and [what's proved](#whats-proved-and-whats-tested). NOTES.md has the
finer rules.

## Planning and evaluating
Add the package to a project with `stet add PATH/TO/THIS/FOLDER me/horner`. This program then plans
one polynomial in three variables, and evaluates it at a point:

```stet
import me/horner { Term }

fn main() {
  // 10x³y + 14x³z + 15y³ + 21y²z. A term has a coefficient, and an exponent for each variable.
  plan = horner.plan(3, [
    [Term(10.0, [3, 1, 0]), Term(14.0, [3, 0, 1]), Term(15.0, [0, 3, 0]), Term(21.0, [0, 2, 1])],
  ])

  Console.print("{plan.before}")  // 14 multiplications and 3 additions
  Console.print("{plan.after()}")  // 8 multiplications and 2 additions: (2x³ + 3y²)(5y + 7z)
  Console.print("{plan.evaluate([1.0, 2.0, 3.0])}")  // [434]
}
```

A plan has one *output* for each polynomial that you give it. demo/main.stet has two, and prints
their steps. You can run it with `stet run demo/main.stet`.

`plan.before` counts the work of evaluating the terms *one by one*. That means that each term raises
its variables by repeated squaring, a coefficient of 1 or -1 is free, and so is a term whose
coefficient is 0. One plan is *cheaper* than another if it has fewer multiplications, or as many and
fewer additions.

| Call | What it gives |
|-|-|
| `horner.plan(variable_count, polynomials)` | One plan, with an output for each polynomial |
| `horner.plan_with_sums(variable_count, polynomials, sums)` | The same, using any of the sums that help |
| `horner.keep_outputs(plan, positions)` | A smaller plan, with just those outputs |
| `plan.evaluate(point)` | Each output's value |
| `plan.evaluate_many(point_count, points)` | The same for points laid end to end in one list, several times faster |
| `plan.before`, `plan.after()` | The multiplications and additions, term by term and in the plan |
| `plan.steps`, `plan.constants`, `plan.outputs` | The plan itself, to generate your own code from |
| `plan.listing(variable_names)` | The steps as text |
| `plan.map(convert)` | The plan with its constants in another type, as in `plan.map(n => F64(n))` |
| `horner.expand(plan)` | The polynomials again, each as `collect` would give it |
| `horner.collect(terms)` | The terms sorted, with like terms added up where their total is exact, and no zeros |

A step is `:variable(i)`, `:constant(i)`, `:add(a, b)`, `:subtract(a, b)`, `:multiply(a, b)` or
`:negate(a)`, where `a` and `b` are the positions of earlier steps. Each output is a position too.

A term with the wrong number of exponents fails with `WrongExponentCount`, or in an offered sum with
`WrongSumExponentCount`. A point of the wrong size fails with `WrongValueCount`. A position that a
plan doesn't have, even a negative one, fails with `NoSuchOutput`.

## Offering sums
Expanding hides the sums that a formula was built from. If you know what they might be, list them.
Each is a list of terms, just as a polynomial is:

```stet
import me/horner { Term }

fn main() {
  // k(x² + y²)³ + x, in x, y and k.
  lens: List<Term<Int>> = [
    Term(1, [6, 0, 1]), Term(3, [4, 2, 1]), Term(3, [2, 4, 1]), Term(1, [0, 6, 1]), Term(1, [1, 0, 0]),
  ]
  radius: List<Term<Int>> = [Term(1, [2, 0, 0]), Term(1, [0, 2, 0])]  // x² + y²

  plan = horner.plan_with_sums(3, [lens], [radius])
  Console.print("{plan.after()}")  // 5 multiplications and 2 additions
  Console.print("{plan.evaluate([1, 2, 3])}")  // [376]
}
```

The plan works out a sum once and uses it like a variable, in any output. It's an ordinary plan, and
its points have just your variables. Unless the sums give a cheaper plan, you get exactly the one
without them.

You needn't offer anything for a polynomial that's one term times a power of a sum, such as
5z(2x - 3y)⁴, if its coefficients are whole numbers in a built-in type, and for floats at most 2³².
Planned by itself, such a power, like (x¹⁶ + x)², takes no more multiplications than its sum's own
plan and repeated squaring, unless that sum is itself one term times a power.

## Keeping some outputs
If one caller only wants some of a plan's outputs, give it a smaller plan. All that takes is their
positions, counted from 0:

```stet
import me/horner { Term }

fn main() {
  whole = horner.plan(3, [
    [Term(1, [1, 1, 0]), Term(1, [0, 0, 1])],  // xy + z
    [Term(7, [1, 0, 1])],                      // 7xz
    [Term(1, [0, 8, 0])],                      // y⁸
  ])

  kept = horner.keep_outputs(whole, [1, 0])
  Console.print("{whole.after()}")  // 6 multiplications and 1 addition
  Console.print("{kept.after()}")  // 3 multiplications and 1 addition
  Console.print("{kept.evaluate([2, 3, 4])}")  // [56, 10]
}
```

The outputs come in the order listed, and listing one twice takes no more steps. It's an ordinary
plan, and its points still have all of your variables. Its `before` counts the terms that it expands
to, with like terms collected, once for each position listed.

It has the whole plan's own steps, including any sums, unless it's cheaper to plan the kept
polynomials again without offered sums. That can happen where they leaned on work that other outputs
shared.

## Your own coefficients
`Int`, `big.Integer`, `F64` and `F32` work as they are. Another type needs six functions, and its
multiplication has to be commutative:

```stet
import me/horner { Coefficient, Ring, Term }

data Mod7 { value: Int }

fn mod7(number: Int) -> Mod7 { Mod7 { value: number.floor_mod(7) } }

Mod7 is Ring, Coefficient {
  fn zero() -> Mod7 { mod7(0) }
  fn one() -> Mod7 { mod7(1) }
  fn plus(self, other: Mod7) -> Mod7 { mod7(@value + other.value) }
  fn minus(self, other: Mod7) -> Mod7 { mod7(@value - other.value) }
  fn times(self, other: Mod7) -> Mod7 { mod7(@value * other.value) }
  fn identity(self) -> Int { @value }  // Any sortable key that's equal just when the numbers are.
}

fn main() {
  plan = horner.plan(1, [[Term(mod7(3), [2]), Term(mod7(5), [1])]])
  Console.print("{plan.evaluate([mod7(4)])[0].value}")  // 5
}
```

core/coefficient.stet has six optional ones, which let the planner use signs and divisors, and tell
it which sums and products are exact. A type that's only evaluated in, such as an interval, needs
just `Ring`'s `zero`, `plus`, `minus` and `times`.

## Limits

### Rounding and overflow
- **The coefficients are exact, but a plan does its arithmetic in a new order.** So a float result
  may round differently from the term-by-term one, or overflow where that doesn't: 0.5x + 0.5y
  becomes 0.5(x + y). With Ints, evaluating panics if any step overflows, even one whose final
  result would fit. `big.Integer` has none of these problems.
- **A kept plan's steps may differ from the whole plan's.** Then floats may round differently, and
  an `Int` can overflow at a point where it doesn't in the whole plan.
- The evaluators take `:negate(a)` as 0 - a, so negating a float's 0 doesn't give -0.

### What the search can miss
- **The search is greedy, so a plan isn't always the shortest.** Apart from a power, it doesn't find
  a product whose terms merged or canceled, such as (x + y)(x - y), unless you offer its sums. Even
  then it can miss them where several products' terms merged with one another, as in
  (x + y)⁵ + (x - y)⁵.
- **Extra guesses can lose what the right ones saved,** since the search doesn't try every choice of
  sums. 2x²y² - 2x²y + 2xy² takes 3 multiplications with y - x offered, and 4 with x + 1 as well.
  The in-sphere test takes 48 with its 12 differences, and 82 with all 105 differences of its
  variables. The worst outcome is the plan without sums. So offer the sums that you expect to help,
  and compare `plan.after()` when you add more.
- **You can offer any number of sums, but too many that share an output's variables crowd one
  another out.** Each output is only tried with the sums that have one of its variables, and they
  split a fixed amount of work: 600 steps of long division for each of its terms, or an equal share
  of 300,000 among the outputs if that's more. A sum that needs more than its part is left unused,
  with no warning, so the limit is lower for higher powers. Outputs like (x - aᵢ)⁴ + 1, whose sums
  all have x, can use 75 of them, and eighth powers 40. Past that, plan the outputs in groups, each
  with its own sums. Outputs like (aᵢ - bᵢ)⁴ + 1 have no such limit.
- **Coefficients that were rounded when the formula was expanded can hide a sum for good.** A sum is
  only used where it gives back your coefficients with no rounding at all. Expanding 0.1(x + y)³ in
  floats gives 0.30000000000000004, which isn't three times 0.1, so the result is no longer a cube.
  To avoid that, make each measured number a variable, as k is in the example of offering sums, and
  pass its value in the point.

### Converting a plan
- **`map` is only for giving the same numbers in another type,** since a plan's constants are
  factors of the coefficients, and its signs and most 1s are in the steps. To scale a polynomial,
  scale its terms.
- Keeping outputs works in any type that can be planned. If you also `map` to a type that's only
  evaluated in, or that can't hold the coefficients, keep the outputs first.

### Your own type
- Offered sums whose coefficients are all 1 or -1 work in any type. Others are left unused unless
  the type has `exact_product`, and they often need `exact_quotient` too.
- Trying a sum can make coefficients grow. So if your type's `plus` can overflow and panic, give it
  an `exact_sum` that returns none instead.
- Planning can panic if the type's arithmetic breaks the usual laws, as a complex infinity's does.

## Speed
These figures come from bench/main.stet. The times are for F64, on one core that has AVX-512.
bench/load.stet times a mix of planning and evaluating.

| Formula | Terms | Multiplications | Planning | One point | Each of many |
|-|-:|-:|-:|-:|-:|
| 7-joint robot arm, 12 outputs | 175 | 737 → 86 | 1 ms | 100 ns | 40 ns |
| Bicubic Bézier patch | 100 | 491 → 45 | 1 ms | 170 ns | 20 ns |
| 6×6 determinant | 720 | 3,600 → 186 | 25 ms | 190 ns | 55 ns |
| Degree 8 fit in 4 variables | 495 | 2,820 → 494 | 2 ms | 330 ns | 45 ns |
| Sum of 8 products of brackets | 455 | 2,134 → 138 | 11 ms | 170 ns | 30 ns |

**Evaluating.** For F64, `evaluate` takes eight steps at a time, and is about 2.5 times slower
without AVX-512. For F64 and F32, `evaluate_many` shares a large batch among the cores. Both are as
fast on a plan that came from `map`.

**Planning.** The planner uses several cores too, but your own type's functions are only ever called
on your thread. Several thousand terms take from 5 ms to a second to plan, on four cores. Allow a
few seconds if they have thousands of variables, or several with a degree in the thousands, and then
the time grows with the square of the terms. It grows faster still if each term has hundreds of the
variables: 1,000 terms that each have 1,000 take four seconds.

**Sums and powers.** Several hundred terms with a dozen sums take 0.1 to 0.5 seconds to plan, and
20,000 outputs that are squares take half a second and 60 MB. Sums can be built from one another, as
the steps of a recurrence are. With each of fifty steps both an output and a sum, planning takes up
to half a millisecond for each term: 0.3 seconds for the 1,275 of a linear recurrence, and 3 to 12
seconds for 22,000. Expanding and keeping such a plan are much quicker.

**Keeping outputs.** This takes about as long as planning the kept polynomials, so keep the outputs
once, outside your loop.

## What's proved and what's tested
The search for a plan isn't proved, and nor is the arranging of its steps for the evaluators.
Instead, their results are checked on every call, and some of the proofs rest on those checks.

### Checked on every call
`plan` and `plan_with_sums` make three checks, for every type, and panic if one fails.

- **The expansion check** multiplies the plan back out, and sees that this gives exactly the
  original coefficients, with like terms collected. For `Int` and `big.Integer` the check itself is
  proved: a plan that passes it equals its polynomial at every point, in exact arithmetic, and so
  has the same coefficients. For other types the check is only tested. A plan that uses a sum has
  already passed it during the search, where failing just leaves the sum unused.
- **The evaluator check** sees that what the evaluators run works out the plan's steps. This check
  is proved too.
- **The order check** sees that each step uses only earlier steps, and inputs that exist.

`keep_outputs` always makes the evaluator check and the order check. Whenever it takes a new plan,
it makes the expansion check too, against the terms that `expand` gives.

### Proved
The proofs are for `Int`, `big.Integer`, `F64` and `F32`. Your own type runs the same code as `Int`,
but that's only tested unless a line here says otherwise. The proofs don't rule out a panic, such as
an `Int` that overflows, except where they say so. What's said of `plan` holds for `plan_with_sums`
too.

- **A plan never uses more multiplications than evaluating the terms one by one.** It only uses
  more additions if it saves multiplications.
- **Offering sums never gives a plan with more multiplications.** It's exactly the plan without
  them, or has fewer multiplications, or as many and fewer additions.
- **The counts are the real ones.** `before` has the multiplications and additions of the terms one
  by one, and `after()` has those in the plan's steps.
- **Listing the same terms in a different order produces the same plan,** bit for bit, with all NaNs
  as one. So does reordering the sums, or their terms. That's so for your own type too, if different
  values have different identities.
- **`evaluate` and `evaluate_many` give what taking the steps in order gives,** with one value for
  each output at each point. Floats match bit for bit, with all NaNs as one, and threads don't
  change that. This rests on the evaluator check.
- **For `Int` and `big.Integer`, evaluating gives the polynomials' exact values.** This rests on the
  expansion check and the evaluator check. `expand` and `collect` never change such a polynomial's
  value at any point.
- **Keeping outputs never gives more multiplications than the whole plan.** It only gives more
  additions if it saves multiplications.
- **Nor does it cost more than the kept polynomials, with like terms collected,** either one by one
  or in a new `plan` (once each, in the whole plan's order). Its `before` counts those collected
  terms, once for each listed position. They're what `expand` gives, so if you listed x + x, keeping
  it may take the one multiplication of 2x.
- **For `Int` and `big.Integer`, each kept output is the same polynomial as in the whole plan,** in
  the order listed and with the same variables. Where it takes a new plan, this rests on the
  expansion check.
- `keep_outputs` fails just when the plan doesn't have a listed position, and then gives the first
  such position and the number of outputs.
- `plan` fails just when a term has the wrong number of exponents, and the evaluators just when they
  get the wrong number of values.
- For floats, the evaluators always finish and can't panic, if the results could fit in memory.
- `map` keeps the steps and the counts, and converts each constant. That's proved for a few sample
  conversions.

### Only tested
- `plan` finishes and doesn't panic, which includes passing the three checks. The guards and
  loops that `stet add` warns of are nearly all in making a plan. None is known to fail short of the
  32-bit limits in NOTES.md, or of an `Int` that overflows as it's evaluated or expanded.
- Floats and your own types keep their coefficients. The tests work out both sides exactly,
  without the package's expander.
- `collect` sorts the terms, and for the four built-in types adds up like terms whenever their
  total is exact.
- Powers are found, and take no more than their sum's own plan and repeated squaring.
- Offering a sum twice is the same as offering it once, sums in other variables don't change a plan,
  and an unused sum leaves no step.
- A failure names the right term when one has the wrong number of exponents.
- For floats and your own types, each kept output is the polynomial that you asked for. In every
  type, the tests check that `expand` lists its terms exactly as it did in the whole plan.
- `keep_outputs` doesn't panic where `expand` wouldn't, and it leaves no unneeded step or constant.
  Repeating or reordering the positions leaves the steps as they are.
- A `listing`, read as formulas, gives the plan's values.
- The tests limit what typical plans cost, and how much time and memory planning takes. The planner
  also has to give the same plans as the plain one in tests/plain/, or a cheaper one if a polynomial
  is a power.
- The compiled code, which the proofs don't see, gives the same plans and values on any processor.
  test/builds.sh compares them with AVX-512, with AVX2 and with no vectors, on one core and on
  several. That has only run on x86-64.
