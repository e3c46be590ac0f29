// Finds the keeper's way across the floor, without touching a crate.
import ./grid { Cell, Direction, Floor }
import ./layouts { Layout }

// Returns a shortest walk to each square that the keeper can get to.
pub fn reach(floor: Floor, layout: Layout) -> Map<Cell, List<Direction>> {
  var walks = Map<Cell, List<Direction>>(), waiting = Deque<(Cell, List<Direction>)>()
  waiting.push_back((layout.keeper, []))
  while waiting.pop_front() is some((cell, walk)) {
    if walks.has(cell) or floor.is_wall(cell) or layout.has_crate(cell) { continue }
    for direction in Direction.all {
      waiting.push_back((cell.next(direction), walk + [direction]))
    }

    walks[cell] = walk
  }

  walks
}
