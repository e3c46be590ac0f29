// What each room is called, and the link that carries its name.
//
// A built room has the name that it's listed under in "My rooms", and the address follows that.
// Only two things rename it: saving it in the workshop, and opening a link to it. Back, Forward and
// a reload never do, since their address may be an old one.
import browser
import router
import ./address
import ./current
import ./links { RoomKey }
import ./progress
import ./wording

// A built room that isn't listed can only be the one in the address.
fn name_of(key: RoomKey) -> Text { progress.listed_name(key) else address.name else "" }

pub fn save_as(key: RoomKey, name: Str) { progress.list_or_rename(key, name) }

// This doesn't wait for the room's check, since the page may be left during it, and finish it only
// when Back returns there.
task rename_by_opened_link {
  (some(key), some(name)) = (address.room, address.name) else return
  if progress.listed_name(key) is not none and is_opened_afresh() {
    progress.list_or_rename(key, name)
  }
}

// Back, Forward and a reload can load the page too, and only the browser can say which did.
fn is_opened_afresh() -> Bool {
  window.performance.get_entries_by_type("navigation").any(entry => {
    entry.as<PerformanceNavigationTiming>()?.type == NavigationTimingType.navigate
  })
}

// A room that has passed its check gets its first name from the address, however it was reached.
pub fn list_if_new(key: RoomKey) { progress.list_if_new(key, name_of(key)) }

// Otherwise an address that's copied or bookmarked would bring back a name that has been changed.
task keep_name_in_address {
  run while current.is_on_screen and address.room is some(:built(_))
  restart on @page_title, address.name

  key = address.room else return
  if address.name != name_of(key) { router.replace(link_to(key)) }
}

pub fn title_of(key: RoomKey) -> Text { key.id()?.title() else wording.room_name(name_of(key)) }

pub live page_title = match address.place {
  :room(key) => title_of(key)
  :workshop | :trial => "Workshop"
  :nowhere(fault) => fault.title
}

// The name goes first, so that a link that's cut short can't pass for a room with another name.
pub fn link_to(key: RoomKey) -> Href {
  if key is :numbered(_) { "?room={key.slug()}" } else { "?name={name_of(key)}&room={key.slug()}" }
}

// The whole address of a room, to send to someone.
pub fn full_link(key: RoomKey) -> Text {
  (path, _) = router.url.cut('?')
  "{window.origin}{path}{link_to(key)}"
}
