// Keeps what the page shows in step with its address.
import browser
import router
import worker
import ./catalog
import ./checks { Refusal, Verdict }
import ./coach
import ./current
import ./game
import ./links { Fault, RoomKey }
import ./progress
import ./wording
import ./workshop

pub type Place = room(RoomKey) | workshop | trial | nowhere(Fault)

const workshop_link: Href = "?workshop=draw"

// An address that asks for nothing goes on from where the last visit ended.
var resumed = progress.last_room()
live named = place_named(router.query("room"), router.query("name"), router.query("workshop"))
pub live wanted = @named else Place.room(@resumed)
pub live wanted_room: RoomKey? = if @wanted is :room(key) { key } else { none }

// Why the room that's wanted didn't pass its check.
pub var refusal: Refusal? = none

// Whether the board on the screen is the game's. Otherwise the game mustn't be played.
pub live is_playing = match @wanted {
  :room(key) => key == current.key
  :trial => current.key is none
  else => false
}

pub live title = match @wanted {
  :room(key) => title_of(key)
  :workshop | :trial => "Workshop"
  :nowhere(fault) => fault.title
}

pub live next_room = @wanted_room.map(key => room_after(key)) else none
pub live previous_room = @wanted_room.map(key => room_before(key)) else none

fn place_named(room: Str?, name: Str?, activity: Str?) -> Place? {
  if activity is some(word) {
    return if word == "try" { Place.trial } else { Place.workshop }
  }

  key = links.read(room, name) catch fault { return Place.nowhere(fault) }
  Place.room(try key)
}

fn room_after(key: RoomKey) -> RoomKey? {
  :numbered(id) = key else return listed_beside(key, 1)
  RoomKey.numbered(id.next())
}

fn room_before(key: RoomKey) -> RoomKey? {
  :numbered(id) = key else return listed_beside(key, -1)
  RoomKey.numbered(try id.previous())
}

fn listed_beside(key: RoomKey, offset: Int) -> RoomKey? {
  place = try progress.my_rooms.find_where(((listed, _)) => listed == key)
  progress.my_rooms.get(place + offset)?.0
}

// A built room that isn't listed can only be the one in the address.
fn name_of(key: RoomKey) -> Text { progress.listed_name(key) else router.query("name") else "" }

pub fn title_of(key: RoomKey) -> Text { key.id()?.title() else wording.room_name(name_of(key)) }

// The name goes first, so that a link that's cut short can't pass for a room with another name.
fn link_to(key: RoomKey) -> Href {
  if key is :numbered(_) { "?room={key.slug()}" } else { "?name={name_of(key)}&room={key.slug()}" }
}

// The whole address of a room, to send to someone.
pub fn full_link(key: RoomKey) -> Text {
  (path, _) = router.url.cut('?')
  "{window.origin}{path}{link_to(key)}"
}

pub fn go_to(key: RoomKey) {
  if key != @wanted_room { router.push(link_to(key)) } else if @is_playing { game.catch_up() }
}

pub fn open_workshop() {
  if @wanted != :workshop { router.push(workshop_link) }
}

pub fn begin_trial() {
  if workshop.can_try { router.push("?workshop=try") }
}

pub fn end_trial() { router.return_to(workshop_link) }

pub fn go_to_next() {
  if @next_room is some(key) { go_to(key) }
}

pub fn go_to_previous() {
  if @previous_room is some(key) { go_to(key) }
}

// Leaves the room too, if it's the one that's open, since a reload there would list it again.
pub fn remove(key: RoomKey) {
  neighbor = room_after(key) else room_before(key)
  progress.unlist_room(key)
  if key == @wanted_room { router.replace(link_to(neighbor else progress.last_room())) }
}

// Anyone can alter a link, so a built room is checked each time that it's opened.
fn make(key: RoomKey) -> Verdict {
  match key {
    :numbered(id) => :passed(catalog.room_for(id))
    :built(drawing) => checks.check(drawing)
  }
}

// A hard room takes a moment to make, so that's done off the page's own thread if it can be.
task open_wanted_place {
  restart on @wanted

  // Nothing goes on unseen in the room that's being left.
  game.stand_still()
  coach.ask.stop()
  @refusal = none

  if @wanted == :trial {
    game.try_out(workshop.draft.sketch() else return router.replace(workshop_link))
  }

  key = @wanted_room else return
  if @named is none { router.replace(link_to(key)) }
  if key is :numbered(_) { progress.remember_room(key) }
  if key != current.key {
    match (await worker.run(() => make(key))) else make(key) {
      :passed(room) => game.enter(key, room)
      :refused(reason) => {
        @refusal = reason
        return
      }
    }
  } else {
    game.reenter()
  }

  if key is :built(_) { adopt(key) }
}

// Back and Forward can come to a room with no change in what's wanted: the browser may have kept
// the whole page, or both entries may be for that room.
task come_back {
  loop {
    await Window.wait_for(["pageshow", "popstate"])
    if @is_playing and @wanted_room is not none { game.reenter() }
  }
}

// Lists a built room that has passed. It never renames one, since the address may be an old one.
fn adopt(key: RoomKey) {
  progress.list_if_new(key, name_of(key))
  progress.remember_room(key)
}

// Opening a link renames a room that's listed. That doesn't wait for the check, since the page may
// be left during it, and finish it only when Back returns there.
task take_name_from_link {
  (some(key), some(name)) = (@wanted_room, router.query("name")) else return
  if progress.listed_name(key) is not none and is_opened_afresh() {
    progress.list_or_rename(key, name)
  }
}

// Back, Forward and a reload can load the page too, and only the browser can say which did.
fn is_opened_afresh() -> Bool {
  window.performance.get_entries_by_type("navigation").any(entry => {
    entry.as<PerformanceNavigationTiming>()?.type == NavigationTimingType.navigate
  })
}

// Otherwise an address that's copied or bookmarked would bring back a name that has been changed.
task keep_name_in_address {
  run while @is_playing and @wanted_room is some(:built(_))
  restart on @title, router.query("name")

  key = @wanted_room else return
  if router.query("name") != name_of(key) { router.replace(link_to(key)) }
}
