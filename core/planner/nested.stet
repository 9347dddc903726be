// Makes the nested plan, by factoring the polynomials and then writing their brackets as steps.

import ../coefficient { Coefficient }
import ../monomial { Power }
import ../steps { Draft, Slot }
import ./chains
import ./input { Input }
import ./nesting { BracketId, Nesting, Product }
import ./numbers { Numbers }
import ./writer { Signed, Writer }

type NestedWriter<T: Coefficient> {
  nested: read Nesting,
  pool: read Numbers<T>,
  writer: Writer<T>,
  written: List<Signed?>,  // There's one for each BracketId.
  powers: Map<Power, Slot> = Map(),
  factors: List<Slot> = [],
}

// Returns the cheaper of the two methods' plans.
pub fn plan<T: Coefficient>(take input: Input<T>) -> Draft<T> {
  var pool = take input.pool
  searched = nesting.nest(input.table, input.polynomials, :search, edit pool)
  plain = nesting.nest(input.table, input.polynomials, :plain_horner, edit pool)
  if searched == plain { return write(searched, pool) }
  steps.cheaper(write(searched, pool), write(plain, pool))
}

fn write<T: Coefficient>(nested: Nesting, pool: Numbers<T>) -> Draft<T> {
  written = List<Signed?>.filled(nested.brackets.size, none)
  var out = NestedWriter { nested, pool, writer: Writer<T>.new(), written }
  out.write_powers()
  out.write_brackets()
  results = nested.outputs.map(output => {
    if output is some(product) { out.write_product(product) } else { out.writer.sum([]) }
  })

  out.writer.finish(results)
}

// Each variable gets one chain of powers, for all of the outputs together.
fn NestedWriter.write_powers(edit self) {
  needed = Set.of(@nested.powers).keys().sorted_by(power => power.variable)
  for powers in needed.chunks_by(power => power.variable) {
    variable = powers[0].variable
    @powers[Power { variable, exponent: 1 }] = @writer.variable(variable)
    for link in chains.chain(powers.map(power => power.exponent)) {
      left = @slot_of(Power { variable, exponent: link.left })
      right = @slot_of(Power { variable, exponent: link.right })
      @powers[Power { variable, exponent: link.exponent() }] = @writer.multiply(left, right)
    }
  }
}

fn NestedWriter.slot_of(self, power: Power) -> Slot {
  @powers.get(power) else panic("a power is written before it's used")
}

fn NestedWriter.write_brackets(edit self) {
  // An output such as -x(a - b) would end with a negation, which x(b - a) doesn't need.
  var turned = Set<BracketId>()
  for output in @nested.outputs {
    if output is some(product) and product.scalar.is_negative {
      if product.brackets[0] is some(id) { turned.add(id) }
    }
  }

  // Smaller brackets go first, since larger ones use them.
  var ids = List.filled_by(@nested.brackets.size, id => u32(id)), addends = List<Signed>()
  ids.sort_by_int(id => @nested.brackets[id].term_count)
  for id in ids {
    is_turned = turned.has(id)
    products = @nested.brackets[id].products
    addends.clear()
    for at in products.start..products.end {
      addends.push(@write_product(@nested.products[at]).negated_if(is_turned))
    }

    @written[id] = @writer.sum(addends).negated_if(is_turned)
  }
}

// The powers come first, so that products with the same powers share that part. They go from the
// last variable down, since Horner's rule tends to pull out the first ones and leave the same
// tails.
fn NestedWriter.write_product(edit self, product: Product) -> Signed {
  scalar = product.scalar
  var is_negative = scalar.is_negative
  @factors.clear()
  for power in reverse product.powers.of(@nested.powers) { @factors.push(@slot_of(power)) }
  for id in product.brackets {
    bracket =
      @written[id else continue] else panic("a bracket is written before those that hold it")
    @factors.push(bracket.slot)
    is_negative = is_negative != bracket.is_negative
  }

  if scalar.magnitude != numbers.one {
    @factors.push(@writer.constant(@pool.value(scalar.magnitude)))
  }

  Signed { slot: @writer.product(@factors), is_negative }
}
