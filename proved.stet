// The rules that take several calls to state. A generic function is only proved for the types that
// it's used with, so this also uses each call with every type that works out of the box.

import big
import ./core/algebra { is_whole }
import ./core/coefficient { has_distinct_identities }
import ./core/terms
import ./horner { Coefficient, Term, plan }

// Listing the same terms in a different order produces the same plan.
pub proof fn order_is_ignored<T: Coefficient>(
  variable_count: Size,
  a: [List<Term<T>>],
  b: [List<Term<T>>],
) {
  require has_distinct_identities<T>()
  require a.size == b.size, every at in 0..a.size { is_permutation(a[at], b[at]) }
  claim if plan(variable_count, a) returns first and plan(variable_count, b) returns second {
    identical(first, second)
  }

  prove every at in 0..a.size {
    identical(terms.in_standard_order(a[at]), terms.in_standard_order(b[at]))
  } by {
    terms.has_one_order(a[at], b[at])
  }
}

pub proof fn each_type_has_distinct_identities() {
  claim has_distinct_identities<Int>() and has_distinct_identities<big.Integer>()
  claim has_distinct_identities<F64>() and has_distinct_identities<F32>()
}

pub proof fn integers_are_whole() { claim is_whole<Int>() and is_whole<big.Integer>() }
