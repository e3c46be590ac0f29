// Saves and scores the player's attempt at the current room. A trial leaves no trace.
import ./attempts { Attempt }
import ./current
import ./grid { Direction }
import ./progress
import ./rooms { Stars }

// They may be another tab's.
pub fn last_saved_moves() -> List<Direction> {
  progress.read_moves_again()
  progress.moves_in(current.key else return [])
}

pub fn save_moves(attempt: Attempt) {
  key = current.key else return
  progress.remember_moves(key, moves_to_save(attempt))
}

// This is false once another tab has played the room since this attempt was saved.
pub fn is_last_saved(attempt: Attempt) -> Bool { last_saved_moves() == moves_to_save(attempt) }

// A cleared room is left to start afresh, since its score has been recorded.
fn moves_to_save(attempt: Attempt) -> List<Direction> {
  if attempt.has_cleared(current.sketch.pads) { [] } else { attempt.moves }
}

// Records a clearance's score and way, and returns the stars that it earns.
pub fn score(clearance: Attempt) -> Stars? {
  :room(key, room) = current.setting else return none
  stars = room.stars(clearance.moves.size)
  progress.record(key, clearance.moves.size, stars)
  progress.keep_way(key, room, clearance.moves)
  stars
}
