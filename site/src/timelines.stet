// An attempt, with the earlier and later ones that undo and redo lead to.
import extra/undo { History }
import ./attempts { Attempt, replay }
import ./chains { Chain }
import ./grid { Direction }
import ./sketches { Sketch }

const undo_limit = 10000

// Each step of undo is a copy of the attempt, so a long one would be costly to rebuild in full.
const resumed_undo_limit = 200

pub type Timeline { pub readonly attempt: Attempt, history: History<Attempt> }

// Plays these moves from the start. The latest of them can be undone, one at a time.
pub fn Timeline.new(sketch: Sketch, moves: [Direction]) -> Timeline {
  settled = max(moves.size - resumed_undo_limit, 0)
  var timeline = Timeline {
    attempt: replay(sketch.floor, sketch.layout, moves[..settled]),
    history: History<Attempt>.new(max_steps: undo_limit),
  }

  for direction in moves[settled..] { timeline.step(direction) }

  // Damaged moves may be blocked. Those are left out, and mustn't use up any of the limit.
  counted = timeline.attempt.moves
  if counted.size < moves.size { Timeline(sketch, counted) } else { timeline }
}

pub fn Timeline.can_undo(self) -> Bool { @history.can_undo() }

pub fn Timeline.can_redo(self) -> Bool { @history.can_redo() }

pub fn Timeline.can_restart(self) -> Bool { not @attempt.moves.is_empty() }

// Makes a move that one undo takes back. A blocked one changes nothing.
pub fn Timeline.step(edit self, direction: Direction) -> ignorable Chain {
  before = copy @attempt
  chain = @attempt.step(direction)
  if chain.moves() { @history.record(before) }
  chain
}

// Makes a further move of a walk, which is undone together with the one before it.
pub fn Timeline.walk_on(edit self, direction: Direction) -> Chain { @attempt.step(direction) }

// These three return false if there was nothing to do.
pub fn Timeline.undo(edit self) -> Bool { @history.undo(edit @attempt) }

pub fn Timeline.redo(edit self) -> Bool { @history.redo(edit @attempt) }

// A restart can be undone too, since its key is easy to hit by mistake.
pub fn Timeline.restart(edit self, sketch: Sketch) -> Bool {
  if not @can_restart() { return false }
  @history.record(@attempt)
  @attempt = Attempt(sketch.floor, sketch.layout)
  true
}
