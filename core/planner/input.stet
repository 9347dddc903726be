// Turns polynomials of either shape into the one that they're factored in. planner.stet says why
// there are two.

import ../coefficient { Coefficient }
import ../sparse { Polynomial }
import ../terms { Term }
import ./numbers { Numbers }
import ./table { Table }
import ./workspace { Addend }

// Collected polynomials, whose addends refer to the table's monomials and the pool's numbers.
pub data Input<T: Coefficient> { table: Table, pool: Numbers<T>, polynomials: List<List<Addend>> }

pub fn of_terms<T: Coefficient>(listed: [List<Term<T>>]) -> Input<T> {
  var table = Table(), pool = Numbers<T>.new(), polynomials = List<List<Addend>>()
  for polynomial in listed {
    var addends = List<Addend>()
    for term in terms.collected(polynomial) {
      addends.push(Addend {
        term: table.add(term.exponents),
        scalar: pool.scalar(term.coefficient),
      })
    }

    polynomials.push(addends)
  }

  Input { table, pool, polynomials }
}

// These have to be collected already, and in standard order.
pub fn of_sparse<T: Coefficient>(collected: [Polynomial<T>]) -> Input<T> {
  var table = Table(), pool = Numbers<T>.new()
  polynomials = collected.map(polynomial => polynomial.map(term => {
    Addend { term: table.add_sparse(term.powers), scalar: pool.scalar(term.coefficient) }
  }))

  Input { table, pool, polynomials }
}
