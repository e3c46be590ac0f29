// Works out what to do next, from wherever the player has got to.
import ./attempts { Attempt, is_clear, replay }
import ./grid { Direction, Floor }
import ./layouts { Layout }
import ./likeness { are_alike }
import ./plays { is_hopeless }
import ./rooms { Room }
import ./search { Answer, solve, survey }
import ./walks

// Looks for a way to clear the room, which follows the recorded solution from wherever it meets it.
pub fn find_way(room: Room, layout: Layout, limit: Int) -> Answer {
  claim if result == :impossible { is_hopeless(room.floor, room.pads, layout) }
  claim if result is :solved(way) { keeps_to_solution(room, layout, way) }

  answer = find_any_way(room, layout, limit)
  if answer is :solved(way) { :solved(rejoined(room, layout, way)) } else { answer }
}

// A search may cross the recorded solution and go on by another way, which is never a shorter one.
fn rejoined(room: Room, layout: Layout, way: [Direction]) -> List<Direction> {
  claim keeps_to_solution(room, layout, result)

  waypoints = layouts_along(room.floor, room.start, room.solution)
  for at, passed in layouts_along(room.floor, layout, way) {
    invariant every earlier in 0..at {
      every done in 0..room.solution.size { not meets_solution(room, layout, way, earlier, done) }
    }

    if place_among(waypoints, passed) is some(done) {
      joined = way[..at] + room.solution[done..]
      prove every earlier in 0..=at { joined[..earlier] == way[..earlier] }
      prove meets_solution(room, layout, joined, at, done) and joined[at..] == room.solution[done..]
      return joined
    }
  }

  way
}

// The way is at the position that the recorded solution is at after `done` moves.
spec fn meets_solution(room: Room, layout: Layout, way: [Direction], at: Int, done: Int) -> Bool {
  0 <= at < way.size
    and 0 <= done < room.solution.size
    and are_alike(
      replay(room.floor, room.start, room.solution[..done]).layout,
      replay(room.floor, layout, way[..at]).layout,
    )
}

// If a way meets the recorded solution, then from there or sooner it's the rest of that solution.
spec fn keeps_to_solution(room: Room, layout: Layout, way: [Direction]) -> Bool {
  every at in 0..way.size {
    if any done in 0..room.solution.size { meets_solution(room, layout, way, at, done) } {
      any joined in 0..=at {
        any done in 0..room.solution.size {
          meets_solution(room, layout, way, joined, done) and way[joined..] == room.solution[done..]
        }
      }
    }
  }
}

// If the goal is too far off to search for, this looks for a way back onto the recorded solution,
// which is often only a short walk.
fn find_any_way(room: Room, layout: Layout, limit: Int) -> Answer {
  waypoints = layouts_along(room.floor, room.start, room.solution)
  if place_among(waypoints, layout) is some(done) { return :solved(room.solution[done..]) }
  direct = solve(room.floor, room.pads, layout, limit)
  if direct != :too_far { return direct }

  found =
    survey(room.floor, layout, limit, visit => place_among(waypoints, visit.layout) is not none)
  last = found.visits.size - 1
  if place_among(waypoints, found.visits[last].layout) is some(done) {
    return :solved(found.way_to(last) + room.solution[done..])
  }

  walk_back(room, waypoints, layout)
}

// Among many crates, a search can spend its limit on pushes before it has retraced a long walk. So
// this looks for a way back onto the recorded solution on foot, however far that is.
fn walk_back(room: Room, waypoints: [Layout], layout: Layout) -> Answer {
  ways = walks.reach(room.floor, layout).values().filter_map(walk => {
    done = try place_among(waypoints, replay(room.floor, layout, walk).layout)
    walk + room.solution[done..]
  })

  :solved(ways.min_by(way => way.size) else return :too_far)
}

// Finds the layout that looks like this one, which `==` would miss if like crates had been swapped.
fn place_among(layouts: [Layout], layout: Layout) -> Int? {
  layouts.find_where(other => are_alike(other, layout))
}

// Nobody is told "The room can't be cleared from here" when they could go on and clear it.
pub proof fn no_way_is_denied(room: Room, layout: Layout, limit: Int, onward: Attempt) {
  require onward.floor == room.floor and onward.start == layout
  claim if is_clear(onward.layout, room.pads) { find_way(room, layout, limit) != :impossible }
}

// The layout before each of these moves.
pub fn layouts_along(floor: Floor, start: Layout, moves: [Direction]) -> List<Layout> {
  List.filled_by(moves.size, done => replay(floor, start, moves[..done]).layout)
}

// A hint gives away only the walk to the next push, and that push.
pub fn through_first_push(floor: Floor, start: Layout, moves: [Direction]) -> List<Direction> {
  var layout = start
  for i, direction in moves {
    if not layout.push(floor, direction).links.is_empty() { return moves[..=i] }
  }

  moves
}
