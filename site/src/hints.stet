// Works out what to do next, from wherever the player has got to.
import ./attempts { Attempt, is_clear, replay }
import ./grid { Direction, Floor }
import ./layouts { Layout }
import ./likeness { are_alike }
import ./plays { is_hopeless }
import ./rooms { Room }
import ./search { Answer, solve, survey }
import ./walks

// Looks for a way to clear the room, which follows the recorded solution from wherever it meets it.
pub fn find_way(room: Room, layout: Layout, limit: Int) -> Answer {
  claim if result == :impossible { is_hopeless(room.floor, room.pads, layout) }
  claim if result is :solved(way) { keeps_to_solution(room, layout, way) }

  // The layouts that the recorded solution passes through.
  waypoints = layouts_along(room.floor, room.start, room.solution)

  // The lead goes to the goal or, if that's too far off, just as far as the recorded solution.
  var lead = List<Direction>()
  if place_among(waypoints, layout) is none {
    lead = match solve(room.floor, room.pads, layout, limit) {
      :solved(way) => way
      :impossible => return :impossible
      :too_far => search_back(room.floor, waypoints, layout, limit)
        else walk_back(room.floor, waypoints, layout)
        else return :too_far
    }
  }

  :solved(join_solution(room, waypoints, layout, lead))
}

// Follows the lead until it meets the recorded solution, and then that. Even a lead to the goal may
// cross the solution, and what it does after that is never shorter.
fn join_solution(
  room: Room,
  waypoints: [Layout],
  layout: Layout,
  lead: [Direction],
) -> List<Direction> {
  proved require waypoints.size == room.solution.size and every done, waypoint in waypoints {
    waypoint == replay(room.floor, room.start, room.solution[..done]).layout
  }

  claim keeps_to_solution(room, layout, result)

  for at in 0..=lead.size {
    invariant every earlier in 0..at {
      every done in 0..room.solution.size { not meets_solution(room, layout, lead, earlier, done) }
    }

    if place_among(waypoints, replay(room.floor, layout, lead[..at]).layout) is some(done) {
      joined = lead[..at] + room.solution[done..]
      prove every earlier in 0..=at { joined[..earlier] == lead[..earlier] }
      prove meets_solution(room, layout, joined, at, done) and joined[at..] == room.solution[done..]
      return joined
    }
  }

  lead
}

// The way is at the position that the recorded solution is at after `done` moves.
spec fn meets_solution(room: Room, layout: Layout, way: [Direction], at: Int, done: Int) -> Bool {
  0 <= at < way.size
    and 0 <= done < room.solution.size
    and are_alike(
      replay(room.floor, room.start, room.solution[..done]).layout,
      replay(room.floor, layout, way[..at]).layout,
    )
}

// If a way meets the recorded solution, then from there or sooner it's the rest of that solution.
spec fn keeps_to_solution(room: Room, layout: Layout, way: [Direction]) -> Bool {
  every at in 0..way.size {
    if any done in 0..room.solution.size { meets_solution(room, layout, way, at, done) } {
      any joined in 0..=at {
        any done in 0..room.solution.size {
          meets_solution(room, layout, way, joined, done) and way[joined..] == room.solution[done..]
        }
      }
    }
  }
}

// Searches for the nearest waypoint, which is often only a few moves off.
fn search_back(floor: Floor, waypoints: [Layout], layout: Layout, limit: Int) -> List<Direction>? {
  found = survey(floor, layout, limit, visit => place_among(waypoints, visit.layout) is not none)
  last = found.visits.size - 1
  if place_among(waypoints, found.visits[last].layout) is none { return none }
  found.way_to(last)
}

// Among many crates, a search can spend its limit on pushes before it has retraced a long walk. So
// this looks for a waypoint on foot, however far, and picks the one that makes the shortest way.
fn walk_back(floor: Floor, waypoints: [Layout], layout: Layout) -> List<Direction>? {
  choices = walks.reach(floor, layout).values().filter_map(walk => {
    done = try place_among(waypoints, replay(floor, layout, walk).layout)
    (copy walk, waypoints.size - done)
  })

  choices.min_by(((walk, moves_left)) => walk.size + moves_left)?.0
}

// Finds the layout that looks like this one, which `==` would miss if like crates had been swapped.
fn place_among(layouts: [Layout], layout: Layout) -> Int? {
  layouts.find_where(other => are_alike(other, layout))
}

// Nobody is told "The room can't be cleared from here" when they could go on and clear it.
pub proof fn no_way_is_denied(room: Room, layout: Layout, limit: Int, onward: Attempt) {
  require onward.floor == room.floor and onward.start == layout
  claim if is_clear(onward.layout, room.pads) { find_way(room, layout, limit) != :impossible }
}

// The layout before each of these moves.
pub fn layouts_along(floor: Floor, start: Layout, moves: [Direction]) -> List<Layout> {
  List.filled_by(moves.size, done => replay(floor, start, moves[..done]).layout)
}

// A hint gives away only the walk to the next push, and that push.
pub fn through_first_push(floor: Floor, start: Layout, moves: [Direction]) -> List<Direction> {
  var layout = start
  for i, direction in moves {
    if not layout.push(floor, direction).links.is_empty() { return moves[..=i] }
  }

  moves
}
