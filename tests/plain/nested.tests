// Makes the nested plan, by factoring the polynomials and then writing their brackets as steps.

import horner { Term }
import ./chains
import /core/coefficient { Coefficient }
import ./monomial { Power }
import ./nesting { BracketId, Nesting, Product }
import ./numbers { Numbers }
import /core/steps { Draft, Slot }
import ./sums
import ./terms
import ./writer { Signed, Writer }

type NestedWriter<T: Coefficient> {
  writer: Writer<T>,
  pool: Numbers<T>,
  powers: Map<Power, Slot> = Map(),
  written: Map<BracketId, Signed> = Map(),
}

pub fn plan<T: Coefficient>(polynomials: [List<Term<T>>], method: nesting.Method) -> Draft<T> {
  var pool = Numbers<T>.new()
  collected = polynomials.map(each => sums.from_terms(terms.collect(each), edit pool))
  nested = nesting.nest(collected, method, edit pool)

  var out = NestedWriter { writer: Writer<T>.new(), pool }
  out.write_powers(nested)
  out.write_brackets(nested)
  results = nested.outputs.map(output => {
    if output is some(product) { out.write_product(product) } else { out.writer.sum([]) }
  })

  out.writer.finish(results)
}

// Each variable gets one chain of powers, for all of the outputs together.
fn NestedWriter.write_powers(edit self, nested: Nesting) {
  needed = nested.powers().sorted_by(power => power.variable)
  for powers in needed.chunks_by(power => power.variable) {
    variable = powers[0].variable
    @powers[Power { variable, exponent: 1 }] = @writer.variable(variable)
    for link in chains.chain(powers.map(power => power.exponent)) {
      left = @slot_of(Power { variable, exponent: link.left })
      right = @slot_of(Power { variable, exponent: link.right })
      @powers[Power { variable, exponent: link.exponent() }] = @writer.multiply(left, right)
    }
  }
}

fn NestedWriter.slot_of(self, power: Power) -> Slot {
  @powers.get(power) else panic("a power is written before it's used")
}

fn NestedWriter.write_brackets(edit self, nested: Nesting) {
  // An output such as -x(a - b) would end with a negation, which x(b - a) doesn't need.
  var turned = Set<BracketId>()
  for output in nested.outputs {
    if output is some(product) and product.common.scalar.is_negative {
      if product.brackets.first() is some(id) { turned.add(id) }
    }
  }

  // Smaller brackets go first, since larger ones use them.
  ids = List.filled_by(nested.brackets.size, id => id)
  for id in ids.sorted_by(id => nested.brackets[id].term_count) {
    addends = nested.brackets[id].products.map(product => {
      @write_product(product).negated_if(turned.has(id))
    })

    @written[id] = @writer.sum(addends).negated_if(turned.has(id))
  }
}

// The powers come first, so that products with the same powers share that part. They go from the
// last variable down, since Horner's rule tends to pull out the first ones and leave the same
// tails.
fn NestedWriter.write_product(edit self, product: Product) -> Signed {
  scalar = product.common.scalar
  var factors = product.common.powers.reversed().map(power => @slot_of(power))
  var is_negative = scalar.is_negative
  for id in product.brackets {
    bracket = @written.get(id) else panic("a bracket is written before those that hold it")
    factors.push(bracket.slot)
    is_negative = is_negative != bracket.is_negative
  }

  if scalar.magnitude != numbers.one {
    factors.push(@writer.constant(@pool.value(scalar.magnitude)))
  }

  Signed { slot: @writer.product(factors), is_negative }
}
