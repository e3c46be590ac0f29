// A layout together with the moves that led to it.
import ./chains { Chain }
import ./grid { Cell, Direction, Floor }
import ./layouts { Layout }

// What a run of moves has done with the crates.
pub data Tally {
  pushes: Int = 0,
  bends: Int = 0,
  rubs: Int = 0,
  longest_chain: Int = 0,
  last_chain: Int = 0,
}

pub fn Tally.plus(self, chain: Chain) -> Tally {
  claim result.bends == @bends + chain.bends()

  if chain.links.is_empty() { return self }
  Tally {
    pushes: @pushes + 1,
    bends: @bends + chain.bends(),
    rubs: @rubs + chain.links.count(link => link.rubs),
    longest_chain: max(@longest_chain, chain.links.size),
    last_chain: chain.links.size,
  }
}

pub type Attempt {
  pub readonly layout: Layout,
  pub readonly moves: List<Direction>,
  pub readonly tally: Tally,
}

pub fn Attempt.new(start: Layout) -> Attempt {
  Attempt { layout: start, moves: [], tally: Tally {} }
}

pub fn Attempt.step(edit self, floor: Floor, direction: Direction) -> ignorable Chain {
  // A move counts as one however many crates it shifts, and one that's blocked costs nothing.
  claim if result.moves() { @moves == old @moves + [direction] } else { identical(self, old self) }

  chain = @layout.push(floor, direction)
  if chain.moves() {
    @moves.push(direction)
    @tally = @tally.plus(chain)
  }

  chain
}

pub fn replay(floor: Floor, start: Layout, moves: [Direction]) -> Attempt {
  var attempt = Attempt(start)
  for direction in moves { attempt.step(floor, direction) }
  attempt
}

// A room is clear when every crate is on a pad. Any crate may take any pad.
pub fn is_clear(layout: Layout, pads: [Cell]) -> Bool {
  claim result == every crate in layout.crates {
    any pad in pads { pad == crate.at }
  }

  layout.crates.all(crate => pads.has(crate.at))
}
