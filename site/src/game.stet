// The state of the room that's being played.
import ./attempts { Attempt, is_clear }
import ./catalog
import ./grid { Direction }
import ./zones

pub var room = catalog.room_for(zones.first_room)
pub var attempt = Attempt(@room.start)
pub var facing = Direction.right

pub live is_cleared = is_clear(@attempt.layout, @room.pads)

pub fn step(direction: Direction) {
  if @is_cleared { return }
  @facing = direction
  @attempt.step(@room.floor, direction)
}
