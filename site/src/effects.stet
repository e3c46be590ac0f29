// What's seen and heard of the latest move, whether the player or the playback made it.
import ./chains { Chain }
import ./grid { Direction }
import ./sounds

// A push that was tried, for its animation. Each has a new `serial`.
pub data Shove { serial: Int, chain: Chain }

pub var facing = Direction.right
pub var shove: Shove? = none
var shove_count = 0

pub fn show(chain: Chain) {
  sounds.play_move(chain)
  @facing = chain.direction
  if chain.links.is_empty() { return }
  @shove_count += 1
  @shove = Shove { serial: @shove_count, chain }
}

pub fn forget_shove() { @shove = none }
