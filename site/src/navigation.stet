// Keeps what the page shows in step with its address.
import router
import worker
import ./catalog
import ./checks { Refusal, Verdict }
import ./coach
import ./game
import ./links { Fault, RoomKey }
import ./progress
import ./wording

pub type Place = room(RoomKey) | nowhere(Fault)

// An address that asks for nothing goes on from where the last visit ended.
var resumed = progress.last_room()
live named = place_named(router.query("room"), router.query("name"))
pub live wanted = @named else Place.room(@resumed)
pub live wanted_room: RoomKey? = if @wanted is :room(key) { key } else { none }

// Why the room that's wanted didn't pass its check.
pub var refusal: Refusal? = none

// Whether the board on the screen is the game's. Otherwise the game mustn't be played.
pub live is_playing = @wanted_room == game.key

pub live title = match @wanted {
  :room(key) => title_of(key)
  :nowhere(fault) => fault.title
}

pub live next_room = @wanted_room.map(key => room_after(key)) else none
pub live previous_room = @wanted_room.map(key => room_before(key)) else none

fn place_named(room: Str?, name: Str?) -> Place? {
  key = links.read(room, name) catch fault { return Place.nowhere(fault) }
  Place.room(try key)
}

fn room_after(key: RoomKey) -> RoomKey? {
  :own(id) = key else return none
  RoomKey.own(id.next())
}

fn room_before(key: RoomKey) -> RoomKey? {
  :own(id) = key else return none
  RoomKey.own(try id.previous())
}

pub fn title_of(key: RoomKey) -> Text {
  match key {
    :own(id) => id.title()
    :built(_) => wording.room_name(router.query("name") else "")
  }
}

fn link_to(key: RoomKey) -> Href { "?room={key.slug()}" }

pub fn go_to(key: RoomKey) {
  if key != @wanted_room { router.push(link_to(key)) }
}

pub fn go_on() {
  if @next_room is some(key) { go_to(key) }
}

pub fn go_back() {
  if @previous_room is some(key) { go_to(key) }
}

// Anyone can alter a link, so a built room is checked each time that it's opened.
fn make(key: RoomKey) -> Verdict {
  match key {
    :own(id) => :passed(catalog.room_for(id))
    :built(drawing) => checks.check(drawing)
  }
}

// A hard room takes a moment to make, so that's done off the page's own thread if it can be.
task open_wanted_place {
  restart on @wanted

  // Nothing goes on unseen in the room that's being left.
  game.stand_still()
  coach.ask.stop()
  @refusal = none

  key = @wanted_room else return
  if @named is none { router.replace(link_to(key)) }
  if key is :own(_) { progress.remember_room(key) }
  if key == game.key { return }
  match (await worker.run(() => make(key))) else make(key) {
    :passed(room) => game.enter(key, room)
    :refused(reason) => @refusal = reason
  }
}
