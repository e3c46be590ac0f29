// Draws the draft, and paints on it by mouse, finger or keyboard.
import browser
import ./edits { Brush }
import ./geometry { cell_under, center }
import ./grid { Cell, Direction }
import ./pieces { CrateArt, KeeperArt }
import ./scenery { Pad, Picture }
import ./squares { Square }
import ./workshop

pub view Easel() {
  floor = workshop.draft.floor()
  cursor = workshop.cursor

  <Picture
    floor={floor}
    id="easel"
    class="easel"
    role="application"
    aria-label="The draft"
    aria-describedby="cursor-place"
    tabindex="0"
    on.mount={workshop.end_stroke()}
    on.pointerdown={if event.button == 0 { workshop.begin_stroke(event.id, cell_of(event)) }}
    on.pointermove={workshop.point(event.id, cell_of(event))}
    on.pointerup={workshop.end_stroke()}
    on.pointercancel={workshop.end_stroke()}
    on.touchstart={
      // As on the board, no click may follow a tap. It was the click that gave the draft the focus.
      event.prevent_default()
      document.get_element_by_id("easel")?.focus(prevent_scroll: true)
    }
    on.keydown.space.prevent={workshop.paint_at_cursor()}
    on.keydown.enter.prevent={workshop.paint_at_cursor()}
  >
    for cell in floor.open_cells() key (cell.x, cell.y) {
      <Contents cell={cell} square={workshop.draft.at(cell)}/>
    }
    <rect
      class="cursor"
      x={cursor.x * geometry.square}
      y={cursor.y * geometry.square}
      width={geometry.square}
      height={geometry.square}
      rx="12"
    />
  </Picture>
  <p id="cursor-place" class="sr-only" aria-live="polite">
    "Column {cursor.x}, row {cursor.y}: {workshop.draft.at(cursor).name.replace("_", " ")}"
  </p>
}

// The focus goes to the draft too, since Space would otherwise press whichever button had it.
pub fn aim(direction: Direction) {
  workshop.move_cursor(direction)
  Window.focus("easel")
}

pub fn take_up(brush: Brush) {
  workshop.choose(brush)
  Window.focus("easel")
}

fn cell_of(event: PointerEvent) -> Cell {
  cell_under(workshop.draft.floor(), event.x / event.width, event.y / event.height)
}

// Whatever is on a square of floor.
pub view Contents(cell: Cell, square: Square) {
  if square.has_pad { <Pad cell={cell} is_filled={square.has_crate()}/> }
  if square.piece is some(piece) {
    <g class="piece" transform="translate({center(cell).text()})">
      match piece {
        :keeper => <KeeperArt facing={:right}/>
        :crate(spin) => <CrateArt spin={spin}/>
      }
    </g>
  }
}
