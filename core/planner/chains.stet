// Builds the powers of a variable from one another. The shortest such chain is too hard to find,
// so each exponent takes the better of two routes from those below it.

// One multiplication, which makes the power whose exponent is left + right.
pub data Link { left: u32, right: u32 }

pub fn Link.exponent(self) -> u32 { @left + @right }

// Returns links that reach every needed exponent. Each uses only 1 and the links before it.
pub fn chain(needed: [u32]) -> List<Link> {
  var known = Set.of([u32(1)]), links = List<Link>(), previous: u32 = 1
  for exponent in needed.sorted() {
    if known.has(exponent) { continue }

    halving = route_by_halving(known, exponent)
    gap = exponent - previous
    stepping = route_by_halving(known, gap) + [Link { left: previous, right: gap }]
    for link in if stepping.size < halving.size { stepping } else { halving } {
      known.add(link.exponent())
      links.push(link)
    }

    previous = exponent
  }

  links
}

// This is repeated squaring, cut short as soon as two known powers will do.
fn route_by_halving(known: Set<u32>, exponent: u32) -> List<Link> {
  var links = List<Link>(), target = exponent
  while target > 1 and not known.has(target) {
    decreases target

    link = shortcut(known, target) else {
      if target % 2 == 0 {
        Link { left: target / 2, right: target / 2 }
      } else {
        Link { left: target - 1, right: 1 }
      }
    }

    links.push(link)
    target = link.left
  }

  links.reversed()
}

fn shortcut(known: Set<u32>, target: u32) -> Link? {
  claim if result is some(link) { link.left < target }

  for left in known {
    if left < target and target - left <= left and known.has(target - left) {
      return Link { left, right: target - left }
    }
  }

  none
}
