// Turns expanded polynomials in many variables into plans that evaluate them with fewer
// multiplications.

pub module

import ./core/coefficient
import ./core/terms

pub trait Ring = coefficient.Ring
pub trait Coefficient = coefficient.Coefficient
pub type Term<T: Owned> = terms.Term<T>

// Returns the terms sorted by their exponents, with like terms added up and zeros left out. Like
// terms stay apart if adding them would round or overflow.
pub fn collect<T: Coefficient>(polynomial: [Term<T>]) -> List<Term<T>> { terms.collect(polynomial) }
