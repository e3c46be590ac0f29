// The state of the room that's being played.
import ./attempts { Attempt, is_clear }
import ./catalog
import ./chains { Chain }
import ./grid { Direction }
import ./zones

pub var room = catalog.room_for(zones.first_room)
pub var attempt = Attempt(@room.start)
pub var facing = Direction.right

// The latest push that was tried, for its animation. Each has a new `serial`.
pub data Shove { serial: Int, chain: Chain }

pub var shove: Shove? = none
var shove_count = 0

pub live is_cleared = is_clear(@attempt.layout, @room.pads)

pub fn step(direction: Direction) {
  if @is_cleared { return }
  @facing = direction
  chain = @attempt.step(@room.floor, direction)
  if chain.links.is_empty() { return }
  @shove_count += 1
  @shove = Shove { serial: @shove_count, chain }
}
