// The hint that the player has asked for.
import worker
import ./current
import ./game
import ./grid { Direction }
import ./hints { find_way, layouts_along, through_first_push }
import ./layouts { Layout }
import ./links { RoomKey }
import ./playback
import ./search { Answer }

// The number of layouts that a search may look at.
const patience = 60000

// An answer, with the position that it's for and the solution that it was worked out from.
data Hint { key: RoomKey, solution: List<Direction>, layout: Layout, answer: Answer }

var hint: Hint? = none

// The hint as it applies now. It shortens as it's followed, and is none once the keeper leaves it.
pub live advice = current_advice()

fn current_advice() -> Answer? {
  given = try @hint
  if given.key != current.key or given.solution != current.room?.solution or playback.is_running {
    return none
  }

  :solved(way) = given.answer else {
    return if given.layout == game.attempt.layout { given.answer } else { none }
  }

  moves = through_first_push(current.sketch.floor, given.layout, way)
  done = try layouts_along(current.sketch.floor, given.layout, moves).find(game.attempt.layout)
  Answer.solved(moves[done..])
}

pub action ask() {
  restart if running

  (some(key), some(room)) = (current.key, current.room) else return
  game.stand_still()
  if game.is_cleared { return }
  layout = game.attempt.layout
  found = await worker.run(() => find_way(room, layout, patience))
  answer = found else find_way(room, layout, patience)
  @hint = Hint { key, solution: room.solution, layout, answer }
}
