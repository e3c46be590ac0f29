// Draws a room, with everything in it.
import ./geometry { center }
import ./grid { Direction }
import ./layouts { Layout }
import ./pieces { CrateArt, KeeperArt }
import ./rooms { Room }
import ./scenery { Ground, Pad }

pub view Board(room: Room, layout: Layout, facing: Direction) {
  frame = geometry.frame(room.floor)

  <svg
    class="board"
    viewBox="{frame.left} {frame.top} {frame.width} {frame.height}"
    style.--aspect={F64(frame.width) / F64(frame.height)}
    role="img"
    aria-label="The room. The keeper is in column {layout.keeper.x}, row {layout.keeper.y}."
  >
    <Ground floor={room.floor}/>
    for i, pad in room.pads key i { <Pad cell={pad} is_filled={layout.has_crate(pad)}/> }
    for i, crate in layout.crates key i {
      at = center(crate.at)
      <g class="crate" style.transform="translate({at.x}px, {at.y}px)">
        <CrateArt spin={crate.spin}/>
      </g>
    }
    keeper = center(layout.keeper)
    <g class="keeper" style.transform="translate({keeper.x}px, {keeper.y}px)">
      <KeeperArt facing={facing}/>
    </g>
  </svg>
}
