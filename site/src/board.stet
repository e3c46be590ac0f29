// Draws a room, with everything in it.
import ./attempts { Attempt }
import ./chains { Chain }
import ./coach
import ./crates { Crate }
import ./effects
import ./geometry { center }
import ./grid { Cell }
import ./pieces { CrateArt, KeeperArt }
import ./pointing
import ./scenery { Pad, Picture }
import ./trails { Flash, Forecast, Signposts }

pub view Board(pads: [Cell], attempt: Attempt) {
  (floor, layout) = (attempt.floor, attempt.layout)
  keeper = center(layout.keeper)
  is_done = attempt.has_cleared(pads)

  <Picture
    floor={floor}
    class="board"
    class.cleared={is_done}
    role="img"
    aria-label="The room. The keeper is in column {layout.keeper.x}, row {layout.keeper.y}."
    on.mount={pointing.forget()}
    on.pointerdown={pointing.press(event)}
    on.pointermove={pointing.move(event)}
    on.pointerup={pointing.lift(event)}
    on.pointercancel={pointing.cancel(event)}
    // Otherwise a click follows each tap, on whatever has scrolled under the finger by then.
    on.touchstart={event.prevent_default()}
  >
    for i, pad in pads key i { <Pad cell={pad} is_filled={layout.has_crate(pad)}/> }
    for i, crate in layout.crates key i { <PlacedCrate crate={crate} order={place_in_chain(i)}/> }
    if effects.shove is some(shove) {
      <Flash key={shove.serial} chain={shove.chain}/>
    }
    <g class="keeper" style.transform="translate({keeper.x}px, {keeper.y}px)">
      <KeeperArt facing={effects.facing}/>
    </g>
    if not is_done { <Forecasts pushes={layout.pushes_in_reach(floor)}/> }
    if coach.advice is some(:solved(moves)) { <Signposts start={layout.keeper} moves={moves}/> }
  </Picture>
}

// Where lines might cross, the one that the keeper faces stands out.
view Forecasts(pushes: [Chain]) {
  faces_one = pushes.any(chain => chain.direction == effects.facing)

  for chain in pushes key (chain.from.x, chain.from.y, chain.direction) {
    <Forecast chain={chain} is_faint={faces_one and chain.direction != effects.facing}/>
  }
}

// Each crate sets off a moment after the one that hits it, so that the eye can follow the push.
view PlacedCrate(crate: Crate, order: Int) {
  at = center(crate.at)

  <g class="crate" style.--order={order} style.transform="translate({at.x}px, {at.y}px)">
    <g class="hop" style.--column={crate.at.x}><CrateArt spin={crate.spin}/></g>
  </g>
}

fn place_in_chain(crate: Int) -> Int {
  shove = effects.shove else return 0
  shove.chain.links.find_where(link => link.crate == crate) else 0
}
