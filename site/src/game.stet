// The state of the room that's being played, or the draft that's being tried.
import extra/undo { History }
import ./attempts { Attempt, replay }
import ./catalog
import ./chains { Chain }
import ./grid { Direction }
import ./links { RoomKey }
import ./progress
import ./rooms { Room }
import ./sketches { Sketch }
import ./sounds
import ./zones

// A push that was tried, for its animation. Each has a new `serial`.
pub data Shove { serial: Int, chain: Chain }

// A room here has the game's solution. A trial has no score, hint or solution, and its moves aren't
// remembered.
type Setting = room(RoomKey, Room) | trial(Sketch)

const undo_limit = 10000

// Each step of undo is a copy of the attempt, so a long one would be costly to rebuild in full.
const resumed_undo_limit = 200

const stride_time = 90ms
const demo_step_time = 280ms
const demo_pause = 900ms

var setting = Setting.room(:numbered(zones.first_room), catalog.room_for(zones.first_room))

live with_own_way: Room? = if @setting is :room(its_key, its_room) {
  progress.with_own_way(its_key, its_room)
} else {
  none
}

// These two are none in a trial. The room's solution is the player's own, if they've kept one.
pub live key: RoomKey? = if @setting is :room(its_key, _) { its_key } else { none }

pub live room: Room? = if @setting is :room(_, its_room) {
  @with_own_way else its_room
} else {
  none
}

// The floor, the pads and the start.
pub live sketch = match @setting {
  :room(_, it) => Sketch { floor: it.floor, pads: it.pads, layout: it.start }
  :trial(it) => it
}

pub var attempt = resume()
pub var facing = Direction.right
pub var shove: Shove? = none
var shove_count = 0
var history = history_of(@attempt.moves)

// The recorded solution, as far as it has been shown. The player's own attempt waits meanwhile.
var demo: Attempt? = none

// Whose solution that is. It's noted as it begins, since another tab may keep a way meanwhile.
pub var is_own_demo = false

pub live shown = @demo else @attempt
pub live is_watching = @demo is not none
pub live is_cleared = @attempt.has_cleared(@sketch.pads)
pub live can_undo = @history.can_undo()
pub live can_redo = @history.can_redo()
pub live can_restart = not @attempt.moves.is_empty()

pub fn enter(new_key: RoomKey, new_room: Room) { begin(:room(new_key, new_room)) }

pub fn try_out(draft: Sketch) { begin(:trial(draft)) }

pub fn reenter() { begin(copy @setting) }

// Enters the room again only if another tab has played it since this one did.
pub fn catch_up() {
  progress.read_moves_again()
  if @key is some(played_in) and progress.moves_in(played_in) != moves_to_save() { reenter() }
}

fn begin(new_setting: Setting) {
  stand_still()
  progress.read_moves_again()
  @setting = new_setting
  @attempt = resume()
  @history = history_of(@attempt.moves)
}

fn fresh_attempt() -> Attempt { Attempt(@sketch.floor, @sketch.layout) }

// Goes on from wherever the player left this room.
fn resume() -> Attempt {
  played_in = @key else return fresh_attempt()
  replay(@sketch.floor, @sketch.layout, progress.moves_in(played_in))
}

// Lets the latest of these moves be undone, one at a time.
fn history_of(moves: [Direction]) -> History<Attempt> {
  var steps = History<Attempt>.new(max_steps: undo_limit)
  var played = fresh_attempt()
  for i, direction in moves {
    if moves.size - i <= resumed_undo_limit { steps.record(played) }
    played.step(direction)
  }

  steps
}

// A cleared room is left to start afresh, since its score has been recorded.
fn moves_to_save() -> List<Direction> {
  if @is_cleared { [] } else { @attempt.moves }
}

fn save_moves() {
  played_in = @key else return
  progress.remember_moves(played_in, moves_to_save())
}

pub fn step(direction: Direction) { walk([direction]) }

// Makes the first move at once, and the rest at a walking pace. One undo takes them all back.
pub action walk(moves: List<Direction>) {
  restart if running

  // The player can't see their own position during a demo, so the first key only brings it back.
  if @is_watching { return end_demo() }
  for i, direction in moves {
    if i > 0 { await sleep(stride_time) }
    if @is_cleared { return }
    before = copy @attempt
    if advance(direction) and i == 0 { @history.record(before) }
  }
}

// Returns false if the move was blocked.
fn advance(direction: Direction) -> Bool {
  chain = @attempt.step(direction)
  show(chain)
  if @is_cleared { celebrate() }
  if chain.moves() { save_moves() }
  chain.moves()
}

fn celebrate() {
  :room(played_in, cleared) = @setting else return sounds.play_fanfare(0)
  moves = @attempt.moves.size
  stars = cleared.stars(moves)
  progress.record(played_in, moves, stars)
  progress.keep_way(played_in, cleared, @attempt.moves)
  sounds.play_fanfare(stars)
}

fn show(chain: Chain) {
  sounds.play_move(chain)
  @facing = chain.direction
  if chain.links.is_empty() { return }
  @shove_count += 1
  @shove = Shove { serial: @shove_count, chain }
}

action run_demo(solution: List<Direction>) {
  restart if running

  var played = fresh_attempt()
  @demo = played
  await sleep(demo_pause)
  for direction in solution {
    chain = played.step(direction)
    @demo = played
    show(chain)
    await sleep(if chain.links.is_empty() { demo_step_time } else { demo_pause })
  }

  await sleep(demo_pause)
  end_demo()
}

fn end_demo() {
  @demo = none
  @shove = none
  run_demo.stop()
}

pub fn toggle_demo() {
  solution = copy (@room else return).solution
  was_watching = @is_watching
  stand_still()
  if was_watching { return }
  @is_own_demo = @with_own_way is not none
  run_demo(solution)
}

// Ends any walk or demo that's under way.
pub fn stand_still() {
  walk.stop()
  end_demo()
}

pub fn undo() {
  if @is_watching { return end_demo() }
  stand_still()
  if @history.undo(edit @attempt) { save_moves() }
}

pub fn redo() {
  if @is_watching { return end_demo() }
  stand_still()
  if @history.redo(edit @attempt) { save_moves() }
}

// A restart can be undone too, since its key is easy to hit by mistake.
pub fn restart() {
  if @is_watching { return end_demo() }
  stand_still()
  if not @can_restart { return }
  @history.record(@attempt)
  @attempt = fresh_attempt()
  save_moves()
}
