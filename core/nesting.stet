// Factors sums into nested brackets. A bracket that turns up twice is only factored once.

import ./monomial { Power }
import ./sums { Addend, Sum }

pub type BracketId = Size

// A common factor, times some brackets.
pub data Product { common: Addend, brackets: List<BracketId> }

// A sum of products. Any bracket inside it has fewer terms than it does.
pub data Bracket { term_count: Size, products: List<Product> }

// An output is none if its polynomial is 0.
pub data Nesting { brackets: List<Bracket>, outputs: List<Product?> }

// Returns each power that some product has as a factor.
pub fn Nesting.powers(self) -> List<Power> {
  var powers = Set<Power>()
  for output in @outputs {
    if output is some(product) { powers.extend(product.common.powers) }
  }

  for bracket in @brackets {
    for product in bracket.products { powers.extend(product.common.powers) }
  }

  powers.keys()
}

// A list of work stands in for recursion, since the depth can be as great as the degree.
type Nester { ids: Map<Sum, BracketId> = Map(), waiting: Deque<Sum> = Deque() }

pub fn nest(take polynomials: List<Sum>) -> Nesting {
  var nester = Nester {}, outputs = List<Product?>(), brackets = List<Bracket>()
  for sum in take polynomials {
    outputs.push(if sum.is_empty() { none } else { nester.product(sum) })
  }

  // Sums wait in the order of their ids.
  while nester.waiting.pop_front() is some(sum) { brackets.push(nester.factor(sum)) }
  Nesting { brackets, outputs }
}

fn Nester.factor(edit self, take sum: Sum) -> Bracket {
  term_count = sum.size
  var products = List<Product>()
  for group in sums.horner_groups(sum) { products.push(@product(group)) }
  Bracket { term_count, products }
}

fn Nester.product(edit self, take group: Sum) -> Product {
  var inside = take group
  common = sums.pull_common_factor(edit inside)
  Product { common, brackets: if inside.size > 1 { [@bracket(inside)] } else { [] } }
}

fn Nester.bracket(edit self, take sum: Sum) -> BracketId {
  if @ids.get(sum) is some(id) { return id }
  id = @ids.size
  @ids[sum] = id
  @waiting.push_back(sum)
  id
}
