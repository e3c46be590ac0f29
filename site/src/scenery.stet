// Draws the parts of a room that never move.
import ./geometry { center }
import ./grid { Cell, Direction, Floor }

// The lines between the bricks of one square of wall.
const courses = "M-50-50h100M-50-25h100M-50 0h100M-50 25h100"
const joints = "M-50-50v25M0-50v25M-25-25v25M25-25v25M-50 0v25M0 0v25M-25 25v25M25 25v25"

// The picture of a floor, with `children` standing on it. app.css sizes it by the two variables.
pub view Picture(floor: Floor, children: view(), ...svg) {
  frame = geometry.frame(floor)

  <svg
    viewBox="{frame.left} {frame.top} {frame.width} {frame.height}"
    style.--units={frame.width}
    style.--aspect={F64(frame.width) / F64(frame.height)}
    ...
  >
    <Ground floor={floor}/>
    children()
  </svg>
}

view Ground(floor: Floor) {
  <rect
    class="masonry"
    width={floor.width * geometry.square}
    height={floor.height * geometry.square}
  />
  for cell in floor.cells() if floor.is_wall(cell) key (cell.x, cell.y) { <Bricks cell={cell}/> }
  for cell in floor.open_cells() key (cell.x, cell.y) { <Tile floor={floor} cell={cell}/> }
}

pub view Bricks(cell: Cell) {
  <path class="mortar" transform="translate({center(cell).text()})" d="{courses}{joints}"/>
}

// A square of floor, with the edges of the walls around it. The wall above shows its face.
view Tile(floor: Floor, cell: Cell) {
  at = center(cell)

  <g class="tile" class.shaded={(cell.x + cell.y) % 2 == 0} transform="translate({at.x} {at.y})">
    <rect class="concrete" x="-50" y="-50" width="100" height="100"/>
    if floor.is_wall(cell.next(:left)) {
      <rect class="shadow" x="-50" y="-50" width="9" height="100"/>
    }
    if floor.is_wall(cell.next(:up)) {
      <rect class="shadow" x="-50" y="-50" width="100" height="12"/>
      <rect class="wall-face" x="-50" y="-72" width="100" height="22"/>
      <path
        class="wall-stripes"
        d="M-50-50l10-9h13l-10 9zm25 0l10-9h13l-10 9zm25 0l10-9h13l-10 9zm25 0l10-9h13l-10 9z"
      />
      <path class="wall-edge" d="M-50-72h100"/>
    }
    if floor.is_wall(cell.next(:down)) { <path class="wall-edge" d="M-50 51h100"/> }
  </g>
}

pub view Pad(cell: Cell, is_filled: Bool) {
  at = center(cell)

  <g class="pad" class.filled={is_filled} transform="translate({at.x} {at.y})">
    <rect x="-45" y="-45" width="90" height="90" rx="12"/>
    <path d="M0-17l17 17L0 17l-17-17z"/>
  </g>
}
