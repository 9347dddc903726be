// Factors sums into nested brackets. A bracket that turns up twice is only factored once.

import ../coefficient { Coefficient }
import ../monomial { Power }
import ./numbers { Numbers, Scalar }
import ./span { Span }
import ./splits { Searcher, Split }
import ./table { Table }
import ./workspace { Addend, Sum, Workspace }

// In a sum that has more addends than this, only so many brackets in a row are judged.
const max_small_size = 1000
const max_judged_brackets = 4

pub type BracketId = u32

// A number, times some powers and up to two brackets.
pub data Product { scalar: Scalar, powers: Span, brackets: [BracketId?; 2] }

// A sum of products. Any bracket inside it has fewer terms than it does.
pub data Bracket { term_count: Size, products: Span }

// An output is none if its polynomial is 0.
pub data Nesting {
  powers: List<Power> = [],
  products: List<Product> = [],
  brackets: List<Bracket> = [],
  outputs: List<Product?> = [],
}

// A search judges each sum by itself, so it can miss the brackets that the plain Horner rule would
// have shared among many, as it does the minors of a determinant. So both are worth trying.
pub type Method = plain_horner | search

// A bracket's sum, and the size of the last one around it that was searched.
data Job { sum: Sum, searched_size: Size? }

// A list of jobs stands in for recursion, since the depth can be as great as the degree.
type Nester {
  method: Method,
  work: Workspace,
  searcher: Searcher,
  jobs: List<Job> = [],                    // There's one for each BracketId.
  ids: Map<u64, List<BracketId>> = Map(),  // Different sums can have the same hash.
  hashes: Set<u64> = Set(),
  nested: Nesting = Nesting {},
}

pub fn nest<T: Coefficient>(
  table: Table,
  polynomials: [List<Addend>],
  method: Method,
  edit pool: Numbers<T>,
) -> Nesting {
  var nester = Nester { method, work: Workspace(table), searcher: Searcher(table) }
  for addends in polynomials {
    sum = nester.work.add(addends, [])
    output = if addends.is_empty() { none } else { nester.product(sum, none) }
    nester.nested.outputs.push(output)
  }

  var groups = List<Sum>()
  while nester.nested.brackets.size < nester.jobs.size {
    nester.factor(nester.jobs[nester.nested.brackets.size], edit groups, edit pool)
  }

  nester.nested
}

// A search takes far longer than the plain Horner rule, and one that's repeated on nearly the same
// terms seldom finds more. So the next waits until an eighth of them have gone.
fn Job.is_worth_searching(self) -> Bool {
  searched = @searched_size else return true
  @sum.size() <= searched - searched / 8
}

// Where there was one bracket, there are often more, so the search is repeated at once. But judging
// its candidates can take time with the square of the terms, and a large sum can have a thousand
// brackets. So once brackets have won several times in a row there, the largest is just taken.
fn Job.is_worth_judging_again(self, brackets_in_a_row: Int) -> Bool {
  brackets_in_a_row <= max_judged_brackets or @sum.size() <= max_small_size
}

fn Nester.factor<T: Coefficient>(
  edit self,
  job: Job,
  edit groups: List<Sum>,
  edit pool: Numbers<T>,
) {
  start = @nested.products.size
  match @method {
    :plain_horner => @work.horner_groups(job.sum, edit groups)
    :search => {
      rest = @pull_out_best(job, edit pool)
      groups.clear()
      @work.add_coefficient_groups(rest, edit groups)
    }
  }

  for group in groups {
    product = @product(group, none)
    @nested.products.push(product)
  }

  @nested.brackets.push(Bracket {
    term_count: job.sum.size(),
    products: Span(start, @nested.products.size),
  })
}

// Adds a product for each thing that it pulls out, until no variable repeats, and returns the rest.
fn Nester.pull_out_best<T: Coefficient>(edit self, whole: Job, edit pool: Numbers<T>) -> Sum {
  var job = whole, brackets_in_a_row = 0
  loop {
    decreases job.sum.size()

    size = job.sum.size()
    @work.count_variables(edit job.sum)
    commonest = @work.commonest_variable() else return job.sum
    split = if job.is_worth_searching() {
      job.searched_size = job.sum.size()
      @searcher.take_best(edit @work, edit job.sum, @hashes, edit pool)
    } else if brackets_in_a_row > 0
        and @searcher.take_largest_product(edit @work, edit job.sum, edit pool) is some(taken) {
      taken
    } else {
      Split { group: @work.take_variable(edit job.sum, commonest) }
    }

    if job.sum.size() >= size { panic("a split takes some addends") }

    var product =
      @product(split.group, if split.bracket is none { job.searched_size } else { none })
    if split.bracket is some(bracket) {
      product.brackets[1] = @bracket(bracket, none)
      brackets_in_a_row += 1
      if job.is_worth_judging_again(brackets_in_a_row) { job.searched_size = none }
    } else {
      brackets_in_a_row = 0
    }

    @nested.products.push(product)
  }
}

fn Nester.product(edit self, group: Sum, searched_size: Size?) -> Product {
  var inside = group
  scalar = @work.pull_common_factor(edit inside)
  start = @nested.powers.size
  @nested.powers.extend(@work.common)
  bracket = if group.size() > 1 { @bracket(inside, searched_size) } else { none }
  Product { scalar, powers: Span(start, @nested.powers.size), brackets: [bracket, none] }
}

fn Nester.bracket(edit self, inside: Sum, searched_size: Size?) -> BracketId {
  var sum = inside
  hash = @work.hash(edit sum)
  edit alike = @ids.get_or_insert(hash, [])
  for id in alike {
    if @work.are_equal(@jobs[id].sum, sum) { return id }
  }

  id = u32(@jobs.size)
  alike.push(id)
  @hashes.add(hash)
  @jobs.push(Job { sum, searched_size })
  id
}
