// Takes the player from place to place, by changing the address. arrival.stet does the rest.
import router
import ./address { trial_link, workshop_link }
import ./arrival
import ./links { RoomKey }
import ./naming { link_to }
import ./progress
import ./workshop

pub live next_room = address.room.map(key => room_after(key)) else none
pub live previous_room = address.room.map(key => room_before(key)) else none

pub fn room_after(key: RoomKey) -> RoomKey? {
  :numbered(id) = key else return listed_beside(key, 1)
  RoomKey.numbered(id.next())
}

pub fn room_before(key: RoomKey) -> RoomKey? {
  :numbered(id) = key else return listed_beside(key, -1)
  RoomKey.numbered(try id.previous())
}

fn listed_beside(key: RoomKey, offset: Int) -> RoomKey? {
  place = try progress.my_rooms.find_where(((listed, _)) => listed == key)
  progress.my_rooms.get(place + offset)?.0
}

pub fn go_to(key: RoomKey) {
  if key == address.room { arrival.by_choosing_open_room() } else { router.push(link_to(key)) }
}

pub fn go_to_next() {
  if @next_room is some(key) { go_to(key) }
}

pub fn go_to_previous() {
  if @previous_room is some(key) { go_to(key) }
}

pub fn open_workshop() {
  if address.place != :workshop { router.push(workshop_link) }
}

pub fn begin_trial() {
  if workshop.can_try { router.push(trial_link) }
}

pub fn end_trial() { router.return_to(workshop_link) }
