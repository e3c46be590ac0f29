// The player's attempt at the current room or draft.
import extra/undo { History }
import ./attempts { Attempt, replay }
import ./catalog
import ./chains { Chain }
import ./current { Setting }
import ./effects
import ./grid { Direction }
import ./links { RoomKey }
import ./playback
import ./progress
import ./rooms { Room }
import ./sketches { Sketch }
import ./sounds

const undo_limit = 10000

// Each step of undo is a copy of the attempt, so a long one would be costly to rebuild in full.
const resumed_undo_limit = 200

const stride_time = 90ms

pub var attempt = resume()
var history = history_of(@attempt.moves)

pub live shown = playback.attempt else @attempt
pub live is_cleared = @attempt.has_cleared(current.sketch.pads)
pub live can_undo = @history.can_undo()
pub live can_redo = @history.can_redo()
pub live can_restart = not @attempt.moves.is_empty()

pub fn enter(new_key: RoomKey, new_room: Room) { begin(:room(new_key, new_room)) }

pub fn try_out(draft: Sketch) { begin(:trial(draft)) }

pub fn reenter() { begin(copy current.setting) }

// Enters the room again only if another tab has played it since this one did.
pub fn catch_up() {
  progress.read_moves_again()
  if current.key is some(played_in) and progress.moves_in(played_in) != moves_to_save() {
    reenter()
  }
}

fn begin(new_setting: Setting) {
  stand_still()
  progress.read_moves_again()
  current.change_to(new_setting)
  @attempt = resume()
  @history = history_of(@attempt.moves)
}

fn fresh_attempt() -> Attempt { Attempt(current.sketch.floor, current.sketch.layout) }

// Goes on from wherever the player left this room.
fn resume() -> Attempt {
  played_in = current.key else return fresh_attempt()
  replay(current.sketch.floor, current.sketch.layout, progress.moves_in(played_in))
}

// Lets the latest of these moves be undone, one at a time.
fn history_of(moves: [Direction]) -> History<Attempt> {
  var steps = History<Attempt>.new(max_steps: undo_limit)
  var played = fresh_attempt()
  for i, direction in moves {
    if moves.size - i <= resumed_undo_limit { steps.record(played) }
    played.step(direction)
  }

  steps
}

// A cleared room is left to start afresh, since its score has been recorded.
fn moves_to_save() -> List<Direction> {
  if @is_cleared { [] } else { @attempt.moves }
}

fn save_moves() {
  played_in = current.key else return
  progress.remember_moves(played_in, moves_to_save())
}

pub fn step(direction: Direction) { walk([direction]) }

// Makes the first move at once, and the rest at a walking pace. One undo takes them all back.
pub action walk(moves: List<Direction>) {
  restart if running

  // The player can't see their own position during the playback, so a key only brings it back.
  if playback.is_running { return playback.stop() }
  for i, direction in moves {
    if i > 0 { await sleep(stride_time) }
    if @is_cleared { return }
    before = copy @attempt
    if advance(direction) and i == 0 { @history.record(before) }
  }
}

// Returns false if the move was blocked.
fn advance(direction: Direction) -> Bool {
  chain = @attempt.step(direction)
  effects.show(chain)
  if @is_cleared { celebrate() }
  if chain.moves() { save_moves() }
  chain.moves()
}

fn celebrate() {
  :room(played_in, cleared) = current.setting else return sounds.play_fanfare(0)
  moves = @attempt.moves.size
  stars = cleared.stars(moves)
  progress.record(played_in, moves, stars)
  progress.keep_way(played_in, cleared, @attempt.moves)
  sounds.play_fanfare(stars)
}

pub fn toggle_playback() {
  room = current.room else return
  was_running = playback.is_running
  stand_still()
  if not was_running { playback.start(room, current.has_own_way) }
}

// Ends any walk or playback that's under way.
pub fn stand_still() {
  walk.stop()
  playback.stop()
}

pub fn undo() {
  if playback.is_running { return playback.stop() }
  stand_still()
  if @history.undo(edit @attempt) { save_moves() }
}

pub fn redo() {
  if playback.is_running { return playback.stop() }
  stand_still()
  if @history.redo(edit @attempt) { save_moves() }
}

// A restart can be undone too, since its key is easy to hit by mistake.
pub fn restart() {
  if playback.is_running { return playback.stop() }
  stand_still()
  if not @can_restart { return }
  @history.record(@attempt)
  @attempt = fresh_attempt()
  save_moves()
}
