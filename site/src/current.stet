// The room that's being played, or the draft that's being tried.
import ./address
import ./catalog
import ./links { RoomKey }
import ./progress
import ./rooms { Room }
import ./sketches { Sketch }
import ./zones

// A room here has the game's solution. A trial has no score, hint or solution, and its moves aren't
// remembered.
pub type Setting = room(RoomKey, Room) | trial(Sketch)

// It starts as the first lesson whatever the address, so that no view or command has to allow for
// there being no setting. That's also where a new player begins, who so never waits for a room.
pub var setting = Setting.room(:numbered(zones.first_room), catalog.room_for(zones.first_room))

live with_own_way: Room? = match @setting {
  :room(its_key, its_room) => progress.with_own_way(its_key, its_room)
  :trial(_) => none
}

// These two are none in a trial. The room's solution is the player's own, if they've kept one.
pub live key: RoomKey? = if @setting is :room(its_key, _) { its_key } else { none }
pub live room: Room? = if @setting is :room(_, it) { @with_own_way else it } else { none }
pub live has_own_way = @with_own_way is not none

// The floor, the pads and the start.
pub live sketch = match @setting {
  :room(_, it) => Sketch { floor: it.floor, pads: it.pads, layout: it.start }
  :trial(it) => it
}

// Whether the address asks for this setting. Otherwise it's out of sight, and mustn't be played.
pub live is_on_screen = match address.place {
  :room(asked_for) => asked_for == @key
  :trial => @key is none
  else => false
}

// This is for game.stet, which replaces the player's moves at the same time.
pub fn change_to(new_setting: Setting) { @setting = new_setting }
