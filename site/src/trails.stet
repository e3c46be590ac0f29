// Draws the line that a push takes, both as a forecast and as it happens.
import ./chains { Chain }
import ./geometry { footprints, placement, rub_point, tip, trail }
import ./grid { Cell, Direction }

// What would happen if the keeper made this push.
pub view Forecast(chain: Chain, is_faint: Bool = false) {
  <g class="forecast" class.faint={is_faint} class.blocked={not chain.moves()}>
    <path class="outline" d={trail(chain)}/>
    <path class="dots" d={trail(chain)}/>
    <path
      class="tip"
      transform={placement(tip(chain), chain.last_heading())}
      d={
        if chain.moves() {
          "M0-18L14 6H-14z"
        } else {
          "M-14-8l6-6 8 8 8-8 6 6-8 8 8 8-6 6-8-8-8 8-6-6 8-8z"
        }
      }
    />
    for link in chain.links if link.rubs and chain.moves() key link.crate {
      <path
        class="rub"
        transform={placement(rub_point(link), link.shove)}
        d="M0-19l4 12 11-6-6 11 12 4-13 3 5 11-11-6-4 12-3-13-11 5 6-11-12-5 13-2-5-11 10 6z"
      />
    }
  </g>
}

// A bolt that runs along a push that has just been made, and the sparks from its rubs.
pub view Flash(chain: Chain) {
  <g class="flash" class.blocked={not chain.moves()} style.--links={chain.links.size}>
    <path class="glow" pathLength="1" d={trail(chain)}/>
    <path class="core" pathLength="1" d={trail(chain)}/>
    for order, link in chain.links if link.rubs and chain.moves() key order {
      <g class="sparks" style.--order={order} transform={placement(rub_point(link), link.shove)}>
        for ray in 0..9 {
          <path pathLength="1" transform="rotate({ray * 40 + 10})" d="M0-4v-{34 + ray % 3 * 13}"/>
        }
      </g>
    }
  </g>
}

// The arrows of a hint. The last one is its push.
pub view Signposts(start: Cell, moves: [Direction]) {
  for i, spot in footprints(start, moves) key i {
    <g class="signpost" class.push={i == moves.size - 1} style.--order={i} transform={spot}>
      <path d="M0-18L18 2H7v14H-7V2h-11z"/>
    </g>
  }
}
