// A layout together with the moves that led to it.
import ./chains { Chain, bends_in }
import ./grid { Cell, Direction, Floor }
import ./layouts { Layout }
import ./plays { Move, directions_of, end_of, is_bent, is_chain_of, is_play }

// What a run of moves has done with the crates.
pub data Tally {
  pushes: Int = 0,
  bends: Int = 0,
  rubs: Int = 0,
  longest_chain: Int = 0,
  last_chain: Int = 0,
}

pub fn Tally.plus(self, chain: Chain) -> Tally {
  claim result.bends == @bends + chain.bends()
  claim result.pushes == @pushes + (if chain.links.is_empty() { 0 } else { 1 })

  if chain.links.is_empty() { return self }
  Tally {
    pushes: @pushes + 1,
    bends: @bends + chain.bends(),
    rubs: @rubs + chain.links.count(link => link.rubs),
    longest_chain: max(@longest_chain, chain.links.size),
    last_chain: chain.links.size,
  }
}

// `play` is only for proofs, and takes no memory. Since these claims hold for every Attempt, they
// hold for any that undo, redo, a restart or the playback puts on the screen.
pub type Attempt {
  pub readonly floor: Floor,
  pub readonly start: ProofOnly<Layout>,
  pub readonly play: ProofOnly<List<Move>>,
  pub readonly layout: Layout,
  pub readonly moves: List<Direction>,
  pub readonly tally: Tally,
}
  // The layout, spins and all, is the one that the moves lead to by the rules.
  claim is_play(@floor, @start, @play) and @moves == directions_of(@play)
  claim @layout == end_of(@start, @play) and @layout.is_on(@floor)

  // The tally is of those moves, and has a bend just if a wheel passed its turn on to a crate.
  claim @tally.pushes == @play.count(move => move.chain.links.size > 0)
  claim @tally.bends == @play.sum(move => bends_in(move.chain.links))
  claim (@tally.bends > 0) == any move in @play { is_bent(move) }

pub fn Attempt.new(floor: Floor, start: Layout) -> Attempt {
  require start.is_on(floor)
  claim result.floor == floor and result.start == start and result.moves.is_empty()

  Attempt {
    floor,
    start: proof_only(start),
    play: proof_only([]),
    layout: start,
    moves: [],
    tally: Tally {},
  }
}

pub fn Attempt.step(edit self, direction: Direction) -> ignorable Chain {
  claim @floor == old @floor and @start == old @start
  claim result.direction == direction and is_chain_of(@floor, old @layout, result)

  // A move counts as one however many crates it shifts, and one that's blocked costs nothing.
  claim if result.moves() { @moves == old @moves + [direction] } else { identical(self, old self) }
  claim if result.moves() {
    @play == old @play + [Move { before: old @layout, chain: result, after: @layout }]
  }

  spec before = @layout
  chain = @layout.push(@floor, direction)
  if chain.moves() {
    @play = proof_only(@play + [Move { before, chain, after: @layout }])
    @moves.push(direction)
    @tally = @tally.plus(chain)
  }

  chain
}

// A draft that's being tried may start with no crate off a pad, and that isn't a clearance.
pub fn Attempt.has_cleared(self, pads: [Cell]) -> Bool {
  @tally.pushes > 0 and is_clear(@layout, pads)
}

// Tries each of the moves in turn, and leaves out any that's blocked.
pub fn replay(floor: Floor, start: Layout, moves: [Direction]) -> Attempt {
  claim result.floor == floor and result.start == start
  claim result.moves.size <= moves.size
  claim if result.moves.size == moves.size { result.moves == moves }

  var attempt = Attempt(floor, start)
  for direction in moves { attempt.step(direction) }
  attempt
}

// A room is clear when every crate is on a pad. Any crate may take any pad.
pub fn is_clear(layout: Layout, pads: [Cell]) -> Bool {
  claim result == every crate in layout.crates {
    any pad in pads { pad == crate.at }
  }

  layout.crates.all(crate => pads.has(crate.at))
}
