// What the browser remembers between visits.
import storage
import ./rooms { Stars }
import ./scores { Best, Scores }
import ./zones { RoomId, parse_slug }

live saved_scores = storage.slot("gyroscope-scores", Scores {})
live saved_room = storage.slot("gyroscope-room", Text())

pub live scores = @saved_scores.value

pub fn record(id: RoomId, moves: Int, stars: Stars) {
  @saved_scores.change(it => it.record(id.slug(), Best { moves, stars }))
}

pub fn last_room() -> RoomId { parse_slug(@saved_room.value) else zones.first_room }

pub fn remember_room(id: RoomId) { @saved_room.set(id.slug()) }
