// What the browser remembers between visits.
import json { Json }
import storage
import widgets/toasts
import ./collections { Collection, Entry }
import ./grid { Direction, read_moves, spell_moves }
import ./links { RoomKey, parse_key }
import ./rooms { Room, Stars }
import ./scores { Best, Scores }
import ./zones

// The moves so far in each room that has been begun and not cleared. The keys are the rooms' slugs.
data Unfinished { moves: Map<Text, List<Direction>> = Map() }
Unfinished is Json

live saved_scores = storage.slot("gyroscope-scores", Scores {})
live saved_room = storage.slot("gyroscope-room", Text())
live saved_moves = storage.slot("gyroscope-moves", Unfinished {})
live saved_collection = storage.slot("gyroscope-my-rooms", Collection())

// Each of the player's perfect ways is stored under a name of its own, and not in a slot, so that
// one that's damaged can't spoil another, or a score.
const way_prefix = "gyroscope-way-"

var saved_ways = read_ways()
live other_tabs = storage.watch(way_prefix, on.outside_change: @saved_ways = read_ways())

pub live scores = @saved_scores.value

// Each room's key and name, oldest first.
pub live my_rooms = @saved_collection.value.entries.filter_map(entry => {
  (try parse_key(entry.slug), copy entry.name)
})

pub fn listed_name(key: RoomKey) -> Text? {
  @my_rooms.first_where(((listed, _)) => listed == key)?.1
}

pub fn list_or_rename(key: RoomKey, name: Str) {
  @saved_collection.change(it => it.add_or_rename(Entry { slug: key.slug(), name }))
}

pub fn list_if_new(key: RoomKey, name: Str) {
  @saved_collection.change(it => it.add_if_new(Entry { slug: key.slug(), name }))
}

// Its score and moves stay, in case its link is opened again.
pub fn unlist_room(key: RoomKey) { @saved_collection.change(it => it.remove(key.slug())) }

pub fn record(key: RoomKey, moves: Int, stars: Stars) {
  @saved_scores.change(it => it.record(key.slug(), Best { moves, stars }))
}

fn way_name(key: RoomKey) -> Text { way_prefix + key.slug() }

// Keeping one room's way never overwrites another's.
pub proof fn ways_are_apart(a: RoomKey, b: RoomKey) {
  claim if way_name(a) == way_name(b) { a == b }

  links.slugs_differ(a, b)
}

fn read_ways() -> Map<Text, Text> {
  var ways = Map<Text, Text>()
  for name in Storage.keys(:local) {
    if name.starts_with(way_prefix) and Storage.get(:local, name) is some(letters) {
      ways[name] = letters
    }
  }

  ways
}

// The room with the player's way as its solution, or none if they've kept no way that's sound.
pub fn with_own_way(key: RoomKey, room: Room) -> Room? {
  room.with_solution(try read_moves(try @saved_ways.get(way_name(key))))
}

// Moves that can't be the room's solution leave any earlier way as it is.
pub fn keep_way(key: RoomKey, room: Room, moves: [Direction]) {
  claim before Storage.set(_, name, letters) {
    name == way_name(key)
      and letters == spell_moves(moves)
      and room.with_solution(moves) is not none
  }

  if room.with_solution(moves) is none { return }
  (name, letters) = (way_name(key), spell_moves(moves))
  @saved_ways[name] = letters
  if not Storage.set(:local, name, letters) {
    toasts.show("This browser wouldn't save your solution.", kind: :error)
  }
}

pub fn last_room() -> RoomKey {
  if parse_key(@saved_room.value) is some(key)
      and (key is :numbered(_) or listed_name(key) is not none) {
    return key
  }

  :numbered(zones.first_room)
}

pub fn remember_room(key: RoomKey) { @saved_room.set(key.slug()) }

// A page that the browser has frozen doesn't hear what other tabs save.
pub fn read_moves_again() { @saved_moves.read_again() }

pub fn moves_in(key: RoomKey) -> List<Direction> {
  @saved_moves.value.moves.get(key.slug()) else []
}

pub fn remember_moves(key: RoomKey, moves: [Direction]) {
  @saved_moves.change(it => {
    if moves.is_empty() {
      _ = it.moves.swap_remove(key.slug())
    } else {
      it.moves[key.slug()] = moves
    }
  })
}
