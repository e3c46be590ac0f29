// The state of the draft that's being drawn.
import storage
import worker
import extra/undo { History }
import ./checks { Verdict }
import ./drawings { Drawing, Height, Width, is_inside }
import ./edits { Brush, painted }
import ./geometry { cells_along }
import ./grid { Cell, Direction }

// A drag that's under way. `before` is the draft as it found it.
data Stroke { pointer: Int, before: Drawing, last: Cell }

// What another tab draws arrives as a change like any other, so nothing drawn here is lost to it.
live saved_text = storage.slot("gyroscope-draft", Text(), on.outside_change: change(saved_draft()))

pub var draft = saved_draft()
pub var brush = Brush.wall
var history = History<Drawing>.new(max_steps: Size.largest())
var stroke: Stroke? = none
var aim = Cell { x: 1, y: 1 }

// What Check said about the draft as it is now.
pub var verdict: Verdict? = none

// The square that's pointed at, which stays inside the wall as the draft shrinks.
pub live cursor = nearest_inside(@aim)
pub live is_dragging = @stroke is not none
pub live can_try = @draft.squares.any(square => square.has_keeper())
pub live can_undo = @history.can_undo()
pub live can_redo = @history.can_redo()

fn saved_draft() -> Drawing {
  drawings.parse(@saved_text.value) catch _ { edits.blank() }
}

fn nearest_inside(cell: Cell) -> Cell {
  Cell { x: cell.x.clamp(1, @draft.width - 2), y: cell.y.clamp(1, @draft.height - 2) }
}

// Every change to the draft comes through here, and withdraws the answer to any check.
fn set_draft(drawing: Drawing) {
  if drawing == @draft { return }
  @draft = drawing
  check.stop()
  @verdict = none
  if @saved_text.value != drawing.text() { @saved_text.set(drawing.text()) }
}

// Makes a change that one undo takes back.
pub fn change(drawing: Drawing) {
  end_stroke()
  if drawing != @draft { @history.record(@draft) }
  set_draft(drawing)
}

pub fn undo() {
  end_stroke()
  var earlier = copy @draft
  if @history.undo(edit earlier) { set_draft(earlier) }
}

pub fn redo() {
  end_stroke()
  var later = copy @draft
  if @history.redo(edit later) { set_draft(later) }
}

pub fn resize(width: Width, height: Height) { change(edits.resized(@draft, width, height)) }

pub fn choose(chosen: Brush) {
  end_stroke()
  @brush = chosen
}

pub fn move_cursor(direction: Direction) { @aim = nearest_inside(@cursor.next(direction)) }

pub fn paint_at_cursor() { change(painted(@draft, @cursor, @brush)) }

pub fn begin_stroke(pointer: Int, cell: Cell) {
  end_stroke()
  @stroke = Stroke { pointer, before: @draft, last: cell }
  point(pointer, cell)
}

// Moves the cursor, and paints the squares on the way if this pointer is down.
pub fn point(pointer: Int, cell: Cell) {
  is_in = is_inside(@draft.width, @draft.height, cell)
  if is_in { @aim = cell }
  current = copy @stroke else return
  if current.pointer != pointer { return }
  @stroke = Stroke { ..current, last: cell }

  // The keeper is carried, and so spoils nothing on the way.
  if @brush == :keeper {
    if is_in { set_draft(painted(current.before, cell, :keeper)) }
    return
  }

  var drawing = @draft
  for passed in cells_along(current.last, cell) { drawing = painted(drawing, passed, @brush) }
  set_draft(drawing)
}

// A whole drag is one change.
pub fn end_stroke() {
  ended = @stroke.take() else return
  if ended.before != @draft { @history.record(ended.before) }
}

// A search can take seconds, so it's done off the page's own thread if it can be.
pub action check() {
  skip if running

  @verdict = none
  drawing = copy @draft
  @verdict = (await worker.run(() => checks.check(drawing))) else checks.check(drawing)
}
