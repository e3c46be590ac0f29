// Decides whether a drawing is a room. It's the only way that a built room is made.
import ./attempts { is_clear, replay }
import ./drawings { Drawing }
import ./rooms { Room }
import ./search { solve, solve_with_bend }
import ./sketches { Sketch }

// The number of positions that each of a check's two searches may look at. Lowering it would
// refuse links that people have already sent.
pub const search_limit = 300000

// All but the last are faults of the drawing, in the order in which they're looked for.
pub type Refusal =
  | no_keeper
  | unmatched(crates: Int, pads: Int)
  | nothing_to_do
  | impossible
  | unbent(shortest: Int)
  | too_much

pub type Verdict = passed(Room) | refused(Refusal)

pub fn check(drawing: Drawing, limit: Int = search_limit) -> Verdict {
  sketch = drawing.sketch() else return :refused(:no_keeper)
  (crates, pads) = (sketch.layout.crates.size, sketch.pads.size)
  if crates != pads { return :refused(:unmatched(crates, pads)) }
  if is_clear(sketch.layout, sketch.pads) { return :refused(:nothing_to_do) }
  search_for_room(sketch, limit)
}

fn search_for_room(sketch: Sketch, limit: Int) -> Verdict {
  Sketch { floor, pads, layout } = sketch
  shortest = match solve(floor, pads, layout, limit) {
    :solved(way) => way
    :impossible => return :refused(:impossible)
    :too_far => return :refused(:too_much)
  }

  if Room.checked(floor, pads, layout, shortest) is some(room) { return :passed(room) }
  if not is_clear(replay(floor, layout, shortest).layout, pads) { panic("a way doesn't work") }

  // The first way that was found has no bent chain, but one that ties with it may.
  match solve_with_bend(floor, pads, layout, shortest.size, limit) {
    :solved(way) => :passed(Room.checked(floor, pads, layout, way) else panic("a way doesn't work"))
    :impossible => :refused(:unbent(shortest.size))
    :too_far => :refused(:too_much)
  }
}
