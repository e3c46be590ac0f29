// A puzzle, with its recorded solution and the move counts to aim for.
import ./attempts { is_clear, replay }
import ./grid { Cell, Direction, Floor }
import ./layouts { Layout }
import ./plays { is_bent }

pub type Room {
  pub readonly floor: Floor,
  pub readonly pads: List<Cell>,
  pub readonly start: Layout,
  pub readonly solution: List<Direction>,
}
  claim @start.is_on(@floor) and @pads.size == @start.crates.size and not is_clear(@start, @pads)

  // No move of the solution is blocked, it clears the room, and it uses a bent chain.
  claim replay(@floor, @start, @solution).moves == @solution
  claim is_clear(replay(@floor, @start, @solution).layout, @pads)
  claim replay(@floor, @start, @solution).tally.bends > 0
  claim any move in replay(@floor, @start, @solution).play { is_bent(move) }

// This is the only way to make a Room. It plays the solution through, and returns none if the room
// would break a claim above.
pub fn Room.checked(floor: Floor, pads: [Cell], start: Layout, solution: [Direction]) -> Room? {
  if not start.is_on(floor) or pads.size != start.crates.size or is_clear(start, pads) {
    return none
  }

  end = replay(floor, start, solution)
  if end.moves != solution or not is_clear(end.layout, pads) or end.tally.bends <= 0 { return none }
  Room { floor, pads, start, solution }
}

// The count to beat. It leaves some slack, since the recorded solution is as short as can be.
pub fn Room.target(self) -> Int {
  claim result > @solution.size + 1

  @solution.size + 3 + @solution.size / 4
}

pub type Stars = Int where 1 <= it <= 3

// Rates a clearance that took this many moves.
pub fn Room.stars(self, moves: Int) -> Stars {
  claim (result >= 2) == (moves < @target())
  claim (result == 3) == (moves <= @solution.size)

  if moves <= @solution.size { 3 } else if moves < @target() { 2 } else { 1 }
}
