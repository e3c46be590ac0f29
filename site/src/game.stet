// The state of the room that's being played.
import extra/undo { History }
import ./attempts { Attempt, is_clear }
import ./catalog
import ./chains { Chain }
import ./grid { Direction }
import ./progress
import ./rooms { Room }
import ./zones { RoomId }

// A push that was tried, for its animation. Each has a new `serial`.
pub data Shove { serial: Int, chain: Chain }

const undo_limit = 10000
const stride_time = 90ms

pub var id = zones.first_room
pub var room = catalog.room_for(@id)
pub var attempt = Attempt(@room.start)
pub var facing = Direction.right
pub var shove: Shove? = none
var shove_count = 0
var history = History<Attempt>.new(max_steps: undo_limit)

pub live is_cleared = is_clear(@attempt.layout, @room.pads)
pub live can_undo = @history.can_undo()
pub live can_redo = @history.can_redo()
pub live can_restart = not @attempt.moves.is_empty()

pub fn enter(new_id: RoomId, new_room: Room) {
  settle()
  @id = new_id
  @room = new_room
  @attempt = Attempt(new_room.start)
  @history.clear()
}

pub fn step(direction: Direction) { walk([direction]) }

// Makes the first move at once, and the rest at a walking pace. One undo takes them all back.
pub action walk(moves: List<Direction>) {
  restart if running

  for i, direction in moves {
    if i > 0 { await sleep(stride_time) }
    if @is_cleared { return }
    before = copy @attempt
    if advance(direction) and i == 0 { @history.record(before) }
  }
}

// Returns false if the move was blocked.
fn advance(direction: Direction) -> Bool {
  chain = @attempt.step(@room.floor, direction)
  show(chain)
  moves = @attempt.moves.size
  if @is_cleared { progress.record(@id, moves, @room.stars(moves)) }
  chain.moves()
}

fn show(chain: Chain) {
  @facing = chain.direction
  if chain.links.is_empty() { return }
  @shove_count += 1
  @shove = Shove { serial: @shove_count, chain }
}

// Ends whatever is under way, before the layout is replaced.
fn settle() {
  walk.stop()
  @shove = none
}

pub fn undo() {
  settle()
  @history.undo(edit @attempt)
}

pub fn redo() {
  settle()
  @history.redo(edit @attempt)
}

// A restart can be undone too, since its key is easy to hit by mistake.
pub fn restart() {
  settle()
  if not @can_restart { return }
  @history.record(@attempt)
  @attempt = Attempt(@room.start)
}
