// The state of the room that's being played.
import extra/undo { History }
import ./attempts { Attempt, is_clear }
import ./catalog
import ./chains { Chain }
import ./grid { Direction }
import ./progress
import ./rooms { Room }
import ./zones { RoomId }

// A push that was tried, for its animation. Each has a new `serial`.
pub data Shove { serial: Int, chain: Chain }

const undo_limit = 10000

pub var id = zones.first_room
pub var room = catalog.room_for(@id)
pub var attempt = Attempt(@room.start)
pub var facing = Direction.right
pub var shove: Shove? = none
var shove_count = 0
var history = History<Attempt>.new(max_steps: undo_limit)

pub live is_cleared = is_clear(@attempt.layout, @room.pads)
pub live can_undo = @history.can_undo()
pub live can_redo = @history.can_redo()
pub live can_restart = not @attempt.moves.is_empty()

pub fn enter(new_id: RoomId, new_room: Room) {
  @id = new_id
  @room = new_room
  @attempt = Attempt(new_room.start)
  @shove = none
  @history.clear()
}

pub fn step(direction: Direction) {
  if @is_cleared { return }
  before = copy @attempt
  chain = @attempt.step(@room.floor, direction)
  if chain.moves() { @history.record(before) }
  show(chain)
  moves = @attempt.moves.size
  if @is_cleared { progress.record(@id, moves, @room.stars(moves)) }
}

fn show(chain: Chain) {
  @facing = chain.direction
  if chain.links.is_empty() { return }
  @shove_count += 1
  @shove = Shove { serial: @shove_count, chain }
}

pub fn undo() {
  @shove = none
  @history.undo(edit @attempt)
}

pub fn redo() {
  @shove = none
  @history.redo(edit @attempt)
}

// A restart can be undone too, since its key is easy to hit by mistake.
pub fn restart() {
  @shove = none
  if not @can_restart { return }
  @history.record(@attempt)
  @attempt = Attempt(@room.start)
}
