// Does what the player asks in the current room or draft.
import ./bookkeeping
import ./current { Setting }
import ./effects
import ./grid { Direction }
import ./playback
import ./sounds
import ./timelines { Timeline }

// What a player can do to their attempt. A single step is a walk of one move.
pub type Request = walk(List<Direction>) | undo | redo | restart

const stride_time = 90ms

// No moves are read until the player comes to a room, which is before its board is drawn.
var timeline = Timeline(current.sketch, [])

pub live attempt = @timeline.attempt
pub live shown = playback.attempt else @attempt
pub live is_cleared = @attempt.has_cleared(current.sketch.pads)
pub live can_undo = @timeline.can_undo()
pub live can_redo = @timeline.can_redo()
pub live can_restart = @timeline.can_restart()

// Begins from the moves that any tab last saved there, with nothing to redo.
pub fn begin(setting: Setting) {
  stand_still()
  current.change_to(setting)
  @timeline = Timeline(current.sketch, bookkeeping.last_saved_moves())
}

pub fn obey(request: Request) {
  // The player can't see their own position during the playback, so a request only brings it back.
  if playback.is_running { return playback.stop() }
  has_changed = match request {
    :walk(moves) => return walk(moves)
    :undo => @timeline.undo()
    :redo => @timeline.redo()
    :restart => @timeline.restart(current.sketch)
  }

  stand_still()
  if has_changed { bookkeeping.save_moves(@attempt) }
}

// Makes the first move at once, and the rest at a walking pace. One undo takes them all back.
action walk(moves: List<Direction>) {
  restart if running

  for i, direction in moves {
    if i > 0 { await sleep(stride_time) }
    if @is_cleared { return }
    chain = if i == 0 { @timeline.step(direction) } else { @timeline.walk_on(direction) }
    effects.show(chain)
    if @is_cleared { sounds.play_fanfare(bookkeeping.score(@attempt) else 0) }
    if chain.moves() { bookkeeping.save_moves(@attempt) }
  }
}

pub fn toggle_playback() {
  room = current.room else return
  was_running = playback.is_running
  stand_still()
  if not was_running { playback.start(room, current.has_own_way) }
}

// Ends any walk or playback that's under way, and puts away the last push's trail.
pub fn stand_still() {
  walk.stop()
  playback.stop()
}
