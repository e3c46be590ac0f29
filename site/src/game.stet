// The state of the room that's being played.
import extra/undo { History }
import ./attempts { Attempt, is_clear, replay }
import ./catalog
import ./chains { Chain }
import ./grid { Direction }
import ./links { RoomKey }
import ./progress
import ./rooms { Room }
import ./sounds
import ./zones

// A push that was tried, for its animation. Each has a new `serial`.
pub data Shove { serial: Int, chain: Chain }

const undo_limit = 10000

// Each step of undo is a copy of the attempt, so a long one would be costly to rebuild in full.
const resumed_undo_limit = 200

const stride_time = 90ms
const demo_step_time = 280ms
const demo_pause = 900ms

pub var key = RoomKey.own(zones.first_room)
pub var room = catalog.room_for(zones.first_room)
pub var attempt = replay(@room.floor, @room.start, progress.moves_in(@key))
pub var facing = Direction.right
pub var shove: Shove? = none
var shove_count = 0
var history = history_of(@room, @attempt.moves)

// The recorded solution, as far as it has been shown. The player's own attempt waits meanwhile.
var demo: Attempt? = none

pub live shown = @demo else @attempt
pub live is_watching = @demo is not none
pub live is_cleared = is_clear(@attempt.layout, @room.pads)
pub live can_undo = @history.can_undo()
pub live can_redo = @history.can_redo()
pub live can_restart = not @attempt.moves.is_empty()

// Goes on from wherever the player left this room.
pub fn enter(new_key: RoomKey, new_room: Room) {
  stand_still()
  @key = new_key
  @room = new_room
  @attempt = replay(new_room.floor, new_room.start, progress.moves_in(new_key))
  @history = history_of(new_room, @attempt.moves)
}

// Lets the latest of these moves be undone, one at a time.
fn history_of(played_in: Room, moves: [Direction]) -> History<Attempt> {
  var steps = History<Attempt>.new(max_steps: undo_limit)
  var played = Attempt(played_in.floor, played_in.start)
  for i, direction in moves {
    if moves.size - i <= resumed_undo_limit { steps.record(played) }
    played.step(direction)
  }

  steps
}

// A cleared room is left to start afresh, since its score has been recorded.
fn save_moves() {
  progress.remember_moves(@key, if @is_cleared { [] } else { @attempt.moves })
}

pub fn step(direction: Direction) { walk([direction]) }

// Makes the first move at once, and the rest at a walking pace. One undo takes them all back.
pub action walk(moves: List<Direction>) {
  restart if running

  // The player can't see their own position during a demo, so the first key only brings it back.
  if @is_watching { return end_demo() }
  for i, direction in moves {
    if i > 0 { await sleep(stride_time) }
    if @is_cleared { return }
    before = copy @attempt
    if advance(direction) and i == 0 { @history.record(before) }
  }
}

// Returns false if the move was blocked.
fn advance(direction: Direction) -> Bool {
  chain = @attempt.step(direction)
  show(chain)
  if @is_cleared { celebrate() }
  if chain.moves() { save_moves() }
  chain.moves()
}

fn celebrate() {
  moves = @attempt.moves.size
  stars = @room.stars(moves)
  progress.record(@key, moves, stars)
  sounds.play_fanfare(stars)
}

fn show(chain: Chain) {
  sounds.play_move(chain)
  @facing = chain.direction
  if chain.links.is_empty() { return }
  @shove_count += 1
  @shove = Shove { serial: @shove_count, chain }
}

action run_demo() {
  restart if running

  var played = Attempt(@room.floor, @room.start)
  @demo = played
  await sleep(demo_pause)
  for direction in copy @room.solution {
    chain = played.step(direction)
    @demo = played
    show(chain)
    await sleep(if chain.links.is_empty() { demo_step_time } else { demo_pause })
  }

  await sleep(demo_pause)
  end_demo()
}

fn end_demo() {
  @demo = none
  @shove = none
  run_demo.stop()
}

pub fn toggle_demo() {
  was_watching = @is_watching
  stand_still()
  if not was_watching { run_demo() }
}

// Ends any walk or demo that's under way.
pub fn stand_still() {
  walk.stop()
  end_demo()
}

pub fn undo() {
  if @is_watching { return end_demo() }
  stand_still()
  if @history.undo(edit @attempt) { save_moves() }
}

pub fn redo() {
  if @is_watching { return end_demo() }
  stand_still()
  if @history.redo(edit @attempt) { save_moves() }
}

// A restart can be undone too, since its key is easy to hit by mistake.
pub fn restart() {
  if @is_watching { return end_demo() }
  stand_still()
  if not @can_restart { return }
  @history.record(@attempt)
  @attempt = Attempt(@room.floor, @room.start)
  save_moves()
}
