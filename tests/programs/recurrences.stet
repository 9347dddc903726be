// Plans, expands and keeps fifty steps of a recurrence, for test/recurrences.sh to time. The
// argument is the seed that it's drawn from.

import horner { Coefficient, Plan, Term }
import /fixtures/formulas { Formula }

data Usage {}

Usage is Shown {
  fn text(self) -> Text { "usage: recurrences SEED" }
}

fn use_each_call<T: Coefficient + Equal>(
  formula: Formula,
  outputs: [List<Term<T>>],
  sums: [List<Term<T>>],
) -> Plan<T> {
  start = Clock.monotonic()
  plan = horner.plan_with_sums(formula.variable_count, outputs, sums)
  collected = outputs.map(terms => horner.collect(terms))
  if horner.expand(plan) != collected { panic("the plan doesn't expand to its terms") }

  kept = horner.keep_outputs(plan, [outputs.size - 1])
  if horner.expand(kept) != collected.last_items(1) { panic("the kept output has changed") }

  time = Clock.monotonic() - start
  Console.print("{formula.name}: {plan.before} become {plan.after()}, in {time.ms()} ms")
  plan
}

fn main() {
  [seed] = Env.args() else fail Usage {}
  (formula, sums) = formulas.any_recurrence(seed.to_int() else fail Usage {}, 50)
  plan = use_each_call(formula, formula.outputs, sums)

  // A type that rounds is expanded in another way.
  _ = horner.expand(plan.map(number => F32(number) / 7.0))

  // These two like terms have to stay apart, however the others are added up.
  var floats = formula.in_floats(1.0)
  exponents = List.filled(formula.variable_count, u32(1))
  floats[floats.size - 1].extend([Term(0.1, exponents), Term(0.2, exponents)])
  _ = use_each_call(formula, floats, Formula { ..formula, outputs: sums }.in_floats(1.0))
}
