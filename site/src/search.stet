// A breadth-first search of the layouts that can be reached, so each is found by a shortest way.
import ./attempts { Tally, is_clear }
import ./grid { Cell, Direction, Floor }
import ./layouts { Layout }

// `arrival` has the visit before this one and the move from there, and is none for the start.
pub data Visit { layout: Layout, arrival: (Int, Direction)?, moves: Int, tally: Tally }

// The visits are in order of their moves. If `is_complete`, nothing else can be reached.
pub data Survey { visits: List<Visit>, is_complete: Bool }

// Stops once it has about `limit` layouts, or at the first one for which `is_goal` is true.
pub fn survey(floor: Floor, start: Layout, limit: Int, is_goal: fn(Layout) -> Bool) -> Survey {
  var visits: List<Visit> = [Visit { layout: start, arrival: none, moves: 0, tally: Tally {} }]
  if is_goal(start) { return Survey { visits, is_complete: false } }
  var seen = Set.of([fingerprint(floor, start)]), next = 0
  while next < visits.size and visits.size < limit {
    for direction in Direction.all {
      var layout = visits[next].layout
      chain = layout.push(floor, direction)
      if not chain.moves() or not seen.add(fingerprint(floor, layout)) { continue }
      is_found = is_goal(layout)
      (moves, tally) = (visits[next].moves + 1, visits[next].tally.plus(chain))
      visits.push(Visit { layout, arrival: (next, direction), moves, tally })
      if is_found { return Survey { visits, is_complete: false } }
    }

    next += 1
  }

  is_complete = next == visits.size
  Survey { visits, is_complete }
}

// Crates of one kind are interchangeable, so layouts that differ only by a swap get the same print.
fn fingerprint(floor: Floor, layout: Layout) -> List<Int> {
  var codes = layout.crates.map(crate => {
    kind = if crate.spin is some(spin) { 1 + Int(spin) } else { 0 }
    floor.index(crate.at) * 3 + kind
  })

  codes.sort()
  codes.push(floor.index(layout.keeper))
  codes
}

pub fn Survey.way_to(self, visit: Int) -> List<Direction> {
  var way = List<Direction>(), at = visit
  while @visits[at].arrival is some((before, direction)) {
    way.push(direction)
    at = before
  }

  way.reversed()
}

pub type Answer = solved(List<Direction>) | impossible | too_far

// Looks for a shortest way to clear the room, among the nearest `limit` layouts.
pub fn solve(floor: Floor, pads: [Cell], start: Layout, limit: Int) -> Answer {
  found = survey(floor, start, limit, layout => is_clear(layout, pads))
  last = found.visits.size - 1
  if is_clear(found.visits[last].layout, pads) { return :solved(found.way_to(last)) }
  if found.is_complete { :impossible } else { :too_far }
}
