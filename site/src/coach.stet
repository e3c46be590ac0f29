// The hint that the player has asked for.
import worker
import ./game
import ./hints { find_way, layouts_along, through_first_push }
import ./layouts { Layout }
import ./search { Answer }
import ./zones { RoomId }

// The number of layouts that a search may look at.
const patience = 60000

// An answer, and the position that it's for.
data Hint { id: RoomId, layout: Layout, answer: Answer }

var hint: Hint? = none

// The hint as it applies now. It shortens as it's followed, and is none once the keeper leaves it.
pub live advice = current_advice()

fn current_advice() -> Answer? {
  given = try @hint
  if given.id != game.id or game.is_watching { return none }
  :solved(way) = given.answer else {
    return if given.layout == game.attempt.layout { given.answer } else { none }
  }

  moves = through_first_push(game.room.floor, given.layout, way)
  done = try layouts_along(game.room.floor, given.layout, moves).find(game.attempt.layout)
  Answer.solved(moves[done..])
}

pub action ask() {
  restart if running

  game.stand_still()
  if game.is_cleared { return }
  (id, room, layout) = (game.id, game.room, game.attempt.layout)
  found = await worker.run(() => find_way(room, layout, patience))
  @hint = Hint { id, layout, answer: found else find_way(room, layout, patience) }
}
