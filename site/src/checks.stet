// Decides whether a drawing is a room. It's the only way that a built room is made.
import ./attempts { Attempt, is_clear, replay }
import ./drawings { Drawing }
import ./plays { Move, clears, is_hopeless, never_bends_within, takes_at_least }
import ./rooms { Room }
import ./search { solve, solve_with_bend }
import ./sketches { Sketch }

// The number of positions that each of a check's two searches may look at. Lowering it would
// refuse links that people have already sent.
pub const search_limit = 300000

// All but the last are faults of the drawing, in the order in which they're looked for.
pub type Refusal =
  | no_keeper
  | unmatched(crates: Int, pads: Int)
  | nothing_to_do
  | impossible
  | unbent(shortest: Int)
  | too_much

pub type Verdict = passed(Room) | refused(Refusal)

// The verdict on a drawing that has a keeper is true, and no earlier reason applies. A Room has
// claims of its own, that its solution is as short as any and uses a bent chain.
spec fn is_true_of(sketch: Sketch, verdict: Verdict) -> Bool {
  Sketch { floor, pads, layout } = sketch
  is_matched = layout.crates.size == pads.size
  is_puzzle = is_matched and not is_clear(layout, pads)
  match verdict {
    :passed(room) => room.floor == floor and room.pads == pads and room.start == layout
    :refused(:no_keeper) => false
    :refused(:unmatched(crates, count)) =>
      not is_matched and crates == layout.crates.size and count == pads.size
    :refused(:nothing_to_do) => is_matched and is_clear(layout, pads)
    :refused(:impossible) => is_puzzle and is_hopeless(floor, pads, layout)
    :refused(:unbent(shortest)) => is_puzzle
      and (any play: List<Move> { clears(floor, pads, layout, play) and play.size == shortest })
      and takes_at_least(floor, pads, layout, shortest)
      and never_bends_within(floor, pads, layout, shortest)
    :refused(:too_much) => is_puzzle
  }
}

pub fn check(drawing: Drawing, limit: Int = search_limit) -> Verdict {
  claim (result is :refused(:no_keeper))
    == every square in drawing.squares { not square.has_keeper() }
  claim if drawing.sketch() is some(sketch) { is_true_of(sketch, result) }

  sketch = drawing.sketch() else return :refused(:no_keeper)
  (crates, pads) = (sketch.layout.crates.size, sketch.pads.size)
  if crates != pads { return :refused(:unmatched(crates, pads)) }
  if is_clear(sketch.layout, sketch.pads) { return :refused(:nothing_to_do) }
  search_for_room(sketch, limit)
}

fn search_for_room(sketch: Sketch, limit: Int) -> Verdict {
  require sketch.layout.crates.size == sketch.pads.size and not is_clear(sketch.layout, sketch.pads)
  claim is_true_of(sketch, result)

  Sketch { floor, pads, layout } = sketch
  shortest = match solve(floor, pads, layout, limit) {
    :solved(way) => way
    :impossible => return :refused(:impossible)
    :too_far => return :refused(:too_much)
  }

  if Room.checked(floor, pads, layout, shortest) is some(room) { return :passed(room) }
  if not is_clear(replay(floor, layout, shortest).layout, pads) { panic("a way doesn't work") }

  // The first way that was found has no bent chain, but one that ties with it may.
  match solve_with_bend(floor, pads, layout, shortest.size, limit) {
    :solved(way) => :passed(Room.checked(floor, pads, layout, way) else panic("a way doesn't work"))
    :impossible => :refused(:unbent(shortest.size))
    :too_far => :refused(:too_much)
  }
}

// Nobody who has cleared a draft is told that it can't be cleared. Nor, if they used a bent chain,
// are they told of a way without one unless that really is shorter.
pub proof fn no_clearance_is_denied(drawing: Drawing, limit: Int, sketch: Sketch, played: Attempt) {
  require drawing.sketch() == sketch
    and played.floor == sketch.floor
    and played.start == sketch.layout
  require is_clear(played.layout, sketch.pads)
  claim check(drawing, limit) is not :refused(:impossible)
  claim if played.tally.bends > 0 and check(drawing, limit) is :refused(:unbent(shortest)) {
    shortest < played.moves.size
  }
}
