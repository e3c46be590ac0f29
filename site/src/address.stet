// What the page's address asks for.
import router
import ./links { Fault, RoomKey }
import ./progress

pub type Place = room(RoomKey) | workshop | trial | nowhere(Fault)

pub const workshop_link: Href = "?workshop=draw"
pub const trial_link: Href = "?workshop=try"

// The name that it gives a built room, which may be an old one.
pub live name = router.query("name")

live asked_for = read_place(router.query("room"), @name, router.query("workshop"))
pub live is_bare = @asked_for is none

// A bare address goes on from where the last visit ended.
var resumed = progress.last_room()
pub live place = @asked_for else Place.room(@resumed)
pub live room: RoomKey? = if @place is :room(key) { key } else { none }

fn read_place(room: Str?, name: Str?, activity: Str?) -> Place? {
  if activity is some(word) {
    return if word == "try" { Place.trial } else { Place.workshop }
  }

  key = links.read(room, name) catch fault { return Place.nowhere(fault) }
  Place.room(try key)
}
