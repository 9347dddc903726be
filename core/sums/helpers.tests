import ../sparse { Polynomial }
import ../terms { Term }

// Returns the terms as a caller would list them, with an exponent for every variable.
pub fn listed<T: Owned + Copy>(polynomial: Polynomial<T>, variable_count: Size) -> List<Term<T>> {
  polynomial.map(term => {
    var exponents = List.filled(variable_count, u32(0))
    for power in term.powers { exponents[power.variable] = power.exponent }
    Term(term.coefficient, exponents)
  })
}
