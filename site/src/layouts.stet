// Where the keeper and the crates stand, and the one function that moves them.
import ./chains { Chain, Link, ends_truly, follow, is_unbroken }
import ./crates { Crate }
import ./grid { Cell, Direction, Floor }
import ./plays { Move, is_chain_of, is_legal }

// A crate keeps its place in `crates` wherever it goes.
pub type Layout { pub readonly keeper: Cell, pub readonly crates: List<Crate> }
  claim are_apart(@keeper, @crates)

// No two things share a square.
spec fn are_apart(keeper: Cell, crates: [Crate]) -> Bool {
  every i, crate in crates {
    crate.at != keeper and every earlier in 0..i { crates[earlier].at != crate.at }
  }
}

pub fn Layout.new(keeper: Cell) -> Layout { Layout { keeper, crates: [] } }

pub fn Layout.has_crate(self, cell: Cell) -> Bool { @crates.any(crate => crate.at == cell) }

// Returns false, and adds nothing, if the square is taken.
pub fn Layout.add(edit self, crate: Crate) -> ignorable Bool {
  claim result == (crate.at != @keeper and every other in old @crates { other.at != crate.at })
  claim @keeper == old @keeper
  claim @crates == (if result { old @crates + [crate] } else { old @crates })

  if crate.at == @keeper or @has_crate(crate.at) { return false }
  @crates.push(crate)
  true
}

pub fn Layout.is_on(self, floor: Floor) -> Bool {
  claim result == not (floor.is_wall(@keeper) or any crate in @crates { floor.is_wall(crate.at) })

  floor.is_open(@keeper) and @crates.all(crate => floor.is_open(crate.at))
}

// Returns what `push` would do.
pub fn Layout.preview(self, floor: Floor, direction: Direction) -> Chain {
  follow(floor, @crates, @keeper, direction)
}

// The pushes that the keeper could try without taking a step, blocked or not.
pub fn Layout.pushes_in_reach(self, floor: Floor) -> List<Chain> {
  Direction.all.map(direction => @preview(floor, direction)).filter(it => not it.links.is_empty())
}

// Moves the keeper one square, along with every crate in the chain, or else moves nothing.
pub fn Layout.push(edit self, floor: Floor, direction: Direction) -> Chain {
  spec before = old @crates
  claim result == (old self).preview(floor, direction)
  claim is_unbroken(before, old @keeper, direction, result.links)
  claim ends_truly(result, floor, before)
  claim @crates.size == before.size
  claim result.direction == direction
  claim if floor.is_open(old @keeper) {
    is_chain_of(floor, old self, result)
      and if result.moves() {
        is_legal(floor, Move { before: old self, chain: result, after: self })
      }
  }

  // A push is refused just when its front meets a wall, or one of the chain's own crates.
  claim result.moves()
    == (floor.is_open(result.front())
      and every link in result.links { link.from != result.front() })

  // A chain stays entirely still, or moves entirely.
  claim if not result.moves() { identical(self, old self) }
  claim if result.moves() {
    @keeper == (old @keeper).next(direction) and every link in result.links {
      @crates[link.crate].at == before[link.crate].at.next(link.heading)
    }
  }

  // A spin reverses just when its crate moves while it's shoved against a wall.
  claim if result.moves() {
    every link in result.links {
      was = before[link.crate]
      is_rubbed = was.spin is not none and floor.is_wall(was.at.next(link.shove))
      (@crates[link.crate].spin != was.spin) == is_rubbed
    }
  }

  // Nothing outside the chain is disturbed, no wheel comes or goes, and nothing enters a wall.
  claim every i, was in before {
    @crates[i] == was or any link in result.links { link.crate == i }
  }

  claim every i, was in before { (@crates[i].spin is none) == (was.spin is none) }
  claim if (old self).is_on(floor) { @is_on(floor) }

  chain = follow(floor, @crates, @keeper, direction)
  if not chain.moves() { return chain }
  proof landings_are_clear(floor, before, chain)
  for done, link in chain.links {
    invariant every i in 0..done {
      @crates[chain.links[i].crate] == slid(before[chain.links[i].crate], chain.links[i])
    }

    invariant every i, was in before {
      @crates[i] == was or any j in 0..done { chain.links[j].crate == i }
    }

    @crates[link.crate] = slid(@crates[link.crate], link)
  }

  @keeper = @keeper.next(direction)
  chain
}

fn slid(crate: Crate, link: Link) -> Crate {
  spin = if link.rubs { crate.spin.map(spin => spin.reversed()) } else { crate.spin }
  Crate { at: link.to, spin }
}

// Everything in a moving chain lands on a square of its own, which is empty or is being left.
proof fn landings_are_clear(floor: Floor, crates: [Crate], chain: Chain) {
  spec links = chain.links
  spec first = chain.from.next(chain.direction)

  require are_apart(chain.from, crates) and chain.moves() and ends_truly(chain, floor, crates)
  require is_unbroken(crates, chain.from, chain.direction, links)
  require every link in links { floor.is_open(link.from) }

  claim floor.is_open(first) and every link in links { floor.is_open(link.to) }
  claim every link in links { link.to != first }
  claim every i, link in links {
    every j in 0..i { links[j].to != link.to }
  }

  claim every i, crate in crates {
    if crate.at == first { links.size > 0 and links[0].crate == i }
  }

  claim every i, crate in crates {
    every j, link in links {
      if crate.at == link.to { j + 1 < links.size and links[j + 1].crate == i }
    }
  }

  prove if links.is_empty() { first == chain.front() } else { first == links[0].from }

  // Each crate lands where the next one stood, and no two of them stood on the same square.
  prove every i, link in links {
    link.to == (if i + 1 < links.size { links[i + 1].from } else { chain.front() })
  }
}
