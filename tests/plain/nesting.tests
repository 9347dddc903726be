// Factors sums into nested brackets. A bracket that turns up twice is only factored once.

import /core/coefficient { Coefficient }
import ./monomial { Power }
import ./numbers { Numbers }
import ./splits
import ./sums { Addend, Sum }

// In a sum that has more addends than this, only so many brackets in a row are judged.
const max_small_size = 1000
const max_judged_brackets = 4

pub type BracketId = Size

// A common factor, times some brackets.
pub data Product { common: Addend, brackets: List<BracketId> }

// A sum of products. Any bracket inside it has fewer terms than it does.
pub data Bracket { term_count: Size, products: List<Product> }

// An output is none if its polynomial is 0.
pub data Nesting { brackets: List<Bracket>, outputs: List<Product?> }

// Returns each power that some product has as a factor.
pub fn Nesting.powers(self) -> List<Power> {
  var powers = Set<Power>()
  for output in @outputs {
    if output is some(product) { powers.extend(product.common.powers) }
  }

  for bracket in @brackets {
    for product in bracket.products { powers.extend(product.common.powers) }
  }

  powers.keys()
}

// A search judges each sum by itself, so it can miss the brackets that the plain Horner rule would
// have shared among many, as it does the minors of a determinant. So both are worth trying.
pub type Method = plain_horner | search

// A sum that's still to be factored, and the size of the last one around it that was searched.
data Job { sum: Sum, searched_size: Size? }

// A list of jobs stands in for recursion, since the depth can be as great as the degree.
type Nester {
  method: Method,
  ids: Map<Sum, BracketId> = Map(),
  hashes: Set<u64> = Set(),
  jobs: Deque<Job> = Deque(),
}

pub fn nest<T: Coefficient>(
  take polynomials: List<Sum>,
  method: Method,
  edit pool: Numbers<T>,
) -> Nesting {
  var nester = Nester { method }, outputs = List<Product?>(), brackets = List<Bracket>()
  for sum in take polynomials {
    outputs.push(if sum.is_empty() { none } else { nester.product(sum, none) })
  }

  // Jobs wait in the order of their ids.
  while nester.jobs.pop_front() is some(job) { brackets.push(nester.factor(job, edit pool)) }
  Nesting { brackets, outputs }
}

// A search takes far longer than the plain Horner rule, and one that's repeated on nearly the same
// terms seldom finds more. So the next waits until an eighth of them have gone.
fn Job.is_worth_searching(self) -> Bool {
  searched = @searched_size else return true
  @sum.size <= searched - searched / 8
}

// Where there was one bracket, there are often more, so the search is repeated at once. But judging
// its candidates can take time with the square of the terms, and a large sum can have a thousand
// brackets. So once brackets have won several times in a row there, the largest is just taken.
fn Job.is_worth_judging_again(self, brackets_in_a_row: Int) -> Bool {
  brackets_in_a_row <= max_judged_brackets or @sum.size <= max_small_size
}

fn Nester.factor<T: Coefficient>(edit self, take whole: Job, edit pool: Numbers<T>) -> Bracket {
  term_count = whole.sum.size
  var job = take whole, products = List<Product>(), brackets_in_a_row = 0
  while @method == :search and splits.repeated_variables(job.sum).first() is some(commonest) {
    split = if job.is_worth_searching() {
      job.searched_size = job.sum.size
      splits.best(job.sum, @hashes, edit pool)
    } else if brackets_in_a_row > 0 and splits.largest_product(job.sum, edit pool) is some(found) {
      found
    } else {
      splits.by_variable(replace(edit job.sum, []), commonest)
    }

    job.sum = split.rest
    if split.bracket is some(bracket) {
      brackets_in_a_row += 1
      if job.is_worth_judging_again(brackets_in_a_row) { job.searched_size = none }
      var product = @product(split.group, none)
      product.brackets.push(@bracket(bracket, none))
      products.push(product)
    } else {
      brackets_in_a_row = 0
      products.push(@product(split.group, job.searched_size))
    }
  }

  for group in sums.horner_groups(job.sum) { products.push(@product(group, none)) }
  Bracket { term_count, products }
}

fn Nester.product(edit self, take group: Sum, searched_size: Size?) -> Product {
  var inside = take group
  common = sums.pull_common_factor(edit inside)
  Product { common, brackets: if inside.size > 1 { [@bracket(inside, searched_size)] } else { [] } }
}

fn Nester.bracket(edit self, take sum: Sum, searched_size: Size?) -> BracketId {
  if @ids.get(sum) is some(id) { return id }
  id = @ids.size
  @ids[sum] = id
  @hashes.add(sums.hash(sum))
  @jobs.push_back(Job { sum, searched_size })
  id
}
