#!/bin/sh
# A user's release proves again some of the package's claims, for the user's own types. So one that
# holds here could still stop them from shipping. This releases a program like the README's.
set -e
package=$PWD
project=$(mktemp -d)
trap 'rm -rf "$project"' EXIT
cd "$project"
stet new . tool empty
stet add "$package" me/horner
rm -f src/*.tests
cat > src/main.stet <<'END'
import me/horner { Coefficient, Plan, Ring, Term }

data Mod7 { value: Int }

fn mod7(number: Int) -> Mod7 { Mod7 { value: number.floor_mod(7) } }

Mod7 is Ring, Coefficient {
  fn zero() -> Mod7 { mod7(0) }
  fn one() -> Mod7 { mod7(1) }
  fn plus(self, other: Mod7) -> Mod7 { mod7(@value + other.value) }
  fn minus(self, other: Mod7) -> Mod7 { mod7(@value - other.value) }
  fn times(self, other: Mod7) -> Mod7 { mod7(@value * other.value) }
  fn identity(self) -> Int { @value }
}

fn in_floats(plan: Plan<F64>, x: F64) -> List<F64> {
  claim if succeeds { result.size == plan.outputs.size }

  plan.evaluate([x])
}

fn in_mod7(terms: [Term<Int>]) -> List<Term<Mod7>> {
  terms.map(term => Term(mod7(term.coefficient), term.exponents))
}

fn main() {
  plan = horner.plan(1, [[Term(mod7(3), [2]), Term(mod7(5), [1])]])
  one = plan.evaluate([mod7(4)])[0]
  many = plan.evaluate_many(40, List.filled(40, mod7(4)))[0]
  Console.print("{one.value} {many.value} {in_floats(plan.map(n => F64(n.value)), 4.0)[0]}")

  // k(x² + y²)³ + x, in x, y and k.
  lens: List<Term<Int>> = [
    Term(1, [6, 0, 1]), Term(3, [4, 2, 1]), Term(3, [2, 4, 1]), Term(1, [0, 6, 1]), Term(1, [1, 0, 0]),
  ]
  radius: List<Term<Int>> = [Term(1, [2, 0, 0]), Term(1, [0, 2, 0])]
  whole = horner.plan_with_sums(3, [lens], [radius])
  modular = horner.plan_with_sums(3, [in_mod7(lens)], [in_mod7(radius)])
  Console.print("{whole.after()} {whole.evaluate([1, 2, 3])} {modular.after() == whole.after()}")

  kept = horner.keep_outputs(horner.plan(3, [in_mod7(lens), in_mod7(radius)]), [1])
  Console.print("{kept.after()} {kept.evaluate([1, 2, 3].map(mod7))[0].value}")
}
END
stet release
test "$(out/main)" = "5 5 68
5 multiplications and 2 additions [376] true
2 multiplications and 1 addition 5"
