// Follows a push from crate to crate, without moving anything.
import ./crates { Crate, swerve }
import ./grid { Cell, Direction, Floor }

// One crate's part in a push. It's hit by `shove`, and leaves along `heading`. A wheel that's
// shoved against a wall `rubs` past that wall as it swerves away.
pub data Link { crate: Int, from: Cell, to: Cell, shove: Direction, heading: Direction, rubs: Bool }

pub fn Link.turns(self) -> Bool { @heading != @shove }

// What the front of a chain meets. A `ring` comes round to the square that the keeper is leaving,
// and a `knot` runs into one of its own crates, whose square is already promised to another.
pub type Ending = open | ring | wall | knot

// A push by the keeper at `from`. A plain step is a chain with no links.
pub data Chain { from: Cell, direction: Direction, links: List<Link>, ending: Ending }

pub fn Chain.moves(self) -> Bool { @ending is :open | :ring }

// The square that the last crate heads for, or the keeper if there's no crate.
pub fn Chain.front(self) -> Cell { square_after(@from, @direction, @links, @links.size) }

pub fn Chain.last_heading(self) -> Direction { @links.last()?.heading else @direction }

// Counts the wheels that pass their turned push on to another crate.
pub fn Chain.bends(self) -> Int {
  claim result == bends_in(@links)
  claim (result > 0) == any i in 1..@links.size { @links[i - 1].heading != @links[i - 1].shove }

  if @links.is_empty() { 0 } else { @links[..@links.size - 1].count(link => link.turns()) }
}

// Every link but the last has another crate to pass its push on to.
pub spec fn bends_in(links: [Link]) -> Int {
  links[..max(links.size - 1, 0)].count(link => link.heading != link.shove)
}

// The square that a push has got to, once it has passed through `count` links.
fn square_after(keeper: Cell, direction: Direction, links: [Link], count: Int) -> Cell {
  if count == 0 { keeper.next(direction) } else { links[count - 1].to }
}

// Each link is a different crate, which stands where the push has got to. It's shoved the way that
// the one before it goes, and turns that shove as its spin says.
pub spec fn is_unbroken(
  crates: [Crate],
  keeper: Cell,
  direction: Direction,
  links: [Link],
) -> Bool {
  every i, link in links {
    0 <= link.crate < crates.size
      and link.from == crates[link.crate].at
      and link.from == square_after(keeper, direction, links, i)
      and link.shove == (if i == 0 { direction } else { links[i - 1].heading })
      and link.to == link.from.next(link.heading)
      and link.heading == swerve(link.shove, crates[link.crate].spin)
      and every earlier in 0..i { links[earlier].crate != link.crate }
  }
}

// The chain really does end in what it says.
pub spec fn ends_truly(chain: Chain, floor: Floor, crates: [Crate]) -> Bool {
  front = chain.front()
  match chain.ending {
    :wall => floor.is_wall(front)
    :knot => any link in chain.links { link.from == front }
    :ring => floor.is_open(front) and front == chain.from
    :open => floor.is_open(front) and front != chain.from and every c in crates { c.at != front }
  }
}

pub fn follow(floor: Floor, crates: [Crate], keeper: Cell, direction: Direction) -> Chain {
  claim terminates
  claim result.from == keeper and result.direction == direction
  claim is_unbroken(crates, keeper, direction, result.links)
  claim ends_truly(result, floor, crates)
  claim every link in result.links { floor.is_open(link.from) }
  claim every link in result.links {
    link.rubs == (crates[link.crate].spin is not none and floor.is_wall(link.from.next(link.shove)))
  }

  var links = List<Link>(), front = keeper.next(direction), shove = direction
  var ending = Ending.wall, is_linked = List.filled(crates.size, false)
  while floor.is_open(front) {
    invariant every i in 0..crates.size {
      is_linked[i] == any link in links { link.crate == i }
    }

    decreases is_linked.count(it => not it)

    if front == keeper {
      ending = :ring
      break
    }

    crate = crates.find_where(other => other.at == front) else {
      ending = :open
      break
    }

    if is_linked[crate] {
      ending = :knot
      break
    }

    heading = swerve(shove, crates[crate].spin)
    rubs = heading != shove and floor.is_wall(front.next(shove))
    to = front.next(heading)
    links.push(Link { crate, from: front, to, shove, heading, rubs })
    is_linked[crate] = true
    front = to
    shove = heading
  }

  Chain { from: keeper, direction, links, ending }
}
