// Keeps the room that's being played in step with the page's address.
import router
import worker
import ./catalog
import ./coach
import ./game
import ./progress
import ./zones { RoomId, parse_slug }

// An address that names no room goes on from where the last visit ended.
var resumed = progress.last_room()
live named = parse_slug(router.query("room") else "")
pub live wanted = @named else @resumed

pub live is_loading = @wanted != game.id

fn link_to(id: RoomId) -> Href { "?room={id.slug()}" }

pub fn go_to(id: RoomId) {
  if id != @wanted { router.push(link_to(id)) }
}

pub fn go_on() { go_to(@wanted.next()) }

pub fn go_back() {
  if @wanted.previous() is some(id) { go_to(id) }
}

// A hard room takes a moment to generate, so that's done off the page's own thread if it can be.
task open_wanted_room {
  restart on @wanted

  // Nothing goes on unseen in the room that's being left.
  game.stand_still()
  coach.ask.stop()

  id = @wanted
  if @named is none { router.replace(link_to(id)) }
  progress.remember_room(id)
  if id == game.id { return }
  room = (await worker.run(() => catalog.room_for(id))) else catalog.room_for(id)
  game.enter(id, room)
}
