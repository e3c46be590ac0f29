// A puzzle, with its recorded solution and the move counts to aim for.
import ./attempts { Attempt, is_clear, replay }
import ./grid { Cell, Direction, Floor }
import ./layouts { Layout }
import ./plays { is_bent, takes_at_least }

pub type Room {
  pub readonly floor: Floor,
  pub readonly pads: List<Cell>,
  pub readonly start: Layout,
  pub readonly solution: List<Direction>,
}
  claim @start.is_on(@floor) and @pads.size == @start.crates.size and not is_clear(@start, @pads)

  // No move of the solution is blocked, it clears the room, and it uses a bent chain.
  claim replay(@floor, @start, @solution).moves == @solution
  claim is_clear(replay(@floor, @start, @solution).layout, @pads)
  claim replay(@floor, @start, @solution).tally.bends > 0
  claim any move in replay(@floor, @start, @solution).play { is_bent(move) }

  // No run of moves clears the room in fewer.
  claim takes_at_least(@floor, @pads, @start, @solution.size)

// This is the only way to make a Room. It plays the solution through, and returns none if the room
// would break a claim above. That no way is shorter is for the caller to prove, by a search.
pub fn Room.checked(floor: Floor, pads: [Cell], start: Layout, solution: [Direction]) -> Room? {
  proved require takes_at_least(floor, pads, start, solution.size)
  claim if result is some(room) {
    room.floor == floor and room.pads == pads and room.start == start and room.solution == solution
  }

  if not start.is_on(floor) or pads.size != start.crates.size or is_clear(start, pads) {
    return none
  }

  end = replay(floor, start, solution)
  if end.moves != solution or not is_clear(end.layout, pads) or end.tally.bends <= 0 { return none }
  Room { floor, pads, start, solution }
}

// The same room with a player's way as its solution. Like any other solution, that has to use a
// bent chain, which not every perfect way does.
pub fn Room.with_solution(self, way: [Direction]) -> Room? {
  spec end = replay(@floor, @start, way)
  claim (result is not none)
    == (way.size == @solution.size
      and end.moves == way
      and is_clear(end.layout, @pads)
      and any move in end.play { is_bent(move) })
  claim if result is some(room) {
    room.floor == @floor and room.pads == @pads and room.start == @start and room.solution == way
  }

  // Nobody's way makes a star easier or harder to earn.
  claim if result is some(room) {
    room.target() == @target() and every moves: Int { room.stars(moves) == @stars(moves) }
  }

  if way.size != @solution.size { return none }
  Room.checked(@floor, @pads, @start, way)
}

// The count to beat. It leaves some slack, since the recorded solution is as short as can be.
pub fn Room.target(self) -> Int {
  claim result == @solution.size * 5 / 4 + 3

  @solution.size + 3 + @solution.size / 4
}

pub type Stars = Int where 1 <= it <= 3

// Rates a clearance that took this many moves.
pub fn Room.stars(self, moves: Int) -> Stars {
  claim (result >= 2) == (moves < @target())
  claim (result == 3) == (moves <= @solution.size)

  if moves <= @solution.size { 3 } else if moves < @target() { 2 } else { 1 }
}

// Nobody is told "It can't be done in fewer" when some other player could do it in fewer.
pub proof fn three_stars_are_unbeatable(room: Room, moves: Int, rival: Attempt) {
  require room.stars(moves) == 3
  require rival.floor == room.floor and rival.start == room.start
  claim if is_clear(rival.layout, room.pads) { rival.moves.size >= moves }
}
