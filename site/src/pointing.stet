// Plays by mouse or finger. A tap walks or pushes, and a swipe takes one step.
import extra/gestures
import ./current
import ./game
import ./geometry { cell_under }
import ./grid { Direction }
import ./walks { moves_for_tap }

// A drag of fewer pixels than this is only a shaky tap.
const shortest_swipe = 24.0

var pointers = gestures.Pointers.new()

// How far the pointer has been dragged. It's none unless just one was pressed on the board.
var drag: (F64, F64)? = none

pub fn press(event: PointerEvent) {
  if event.button != 0 { return }
  @pointers.press(event)
  @drag = if @pointers.count() == 1 { (0.0, 0.0) } else { none }
}

pub fn move(event: PointerEvent) {
  motion = @pointers.move(event) else return
  @drag = @drag.map(((dx, dy)) => (dx + motion.dx, dy + motion.dy))
}

pub fn lift(event: PointerEvent) {
  @pointers.lift(event)
  (dx, dy) = @drag.take() else return
  if max(dx.abs(), dy.abs()) >= shortest_swipe {
    game.obey(:walk([direction_of(dx, dy)]))
  } else {
    cell = cell_under(current.sketch.floor, event.x / event.width, event.y / event.height)
    game.obey(:walk(moves_for_tap(current.sketch.floor, game.attempt.layout, cell)))
  }
}

pub fn cancel(event: PointerEvent) {
  @pointers.cancel(event)
  @drag = none
}

// Forgets the pointers of a board that was taken away while they were down.
pub fn forget() {
  @pointers = gestures.Pointers.new()
  @drag = none
}

fn direction_of(dx: F64, dy: F64) -> Direction {
  if dx.abs() > dy.abs() {
    return if dx > 0.0 { :right } else { :left }
  }

  if dy > 0.0 { :down } else { :up }
}
