// Finds the keeper's way across the floor, without touching a crate.
import ./grid { Cell, Direction, Floor }
import ./layouts { Layout }

// Returns a shortest walk to each square that the keeper can get to.
pub fn reach(floor: Floor, layout: Layout) -> Map<Cell, List<Direction>> {
  var walks = Map<Cell, List<Direction>>(), waiting = Deque<(Cell, List<Direction>)>()
  waiting.push_back((layout.keeper, []))
  while waiting.pop_front() is some((cell, walk)) {
    if walks.has(cell) or floor.is_wall(cell) or layout.has_crate(cell) { continue }
    for direction in Direction.all {
      waiting.push_back((cell.next(direction), walk + [direction]))
    }

    walks[cell] = walk
  }

  walks
}

// Returns the moves that a tap on this square asks for. A crate within reach is pushed, and one
// that's further off is only walked up to, since it matters so much which side it's pushed from.
pub fn moves_for_tap(floor: Floor, layout: Layout, cell: Cell) -> List<Direction> {
  if Direction.all.first_where(it => layout.keeper.next(it) == cell) is some(way) { return [way] }
  walks = reach(floor, layout)
  if not layout.has_crate(cell) { return walks.get(cell) else [] }
  Direction.all.filter_map(side => walks.get(cell.next(side))).min_by(walk => walk.size) else []
}
