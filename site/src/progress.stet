// What the browser remembers between visits.
import json { Json }
import storage
import ./grid { Direction }
import ./rooms { Stars }
import ./scores { Best, Scores }
import ./zones { RoomId, parse_slug }

// The moves so far in each room that has been begun and not cleared. The keys are the rooms' slugs.
data Unfinished { moves: Map<Text, List<Direction>> = Map() }
Unfinished is Json

live saved_scores = storage.slot("gyroscope-scores", Scores {})
live saved_room = storage.slot("gyroscope-room", Text())
live saved_moves = storage.slot("gyroscope-moves", Unfinished {})

pub live scores = @saved_scores.value

pub fn record(id: RoomId, moves: Int, stars: Stars) {
  @saved_scores.change(it => it.record(id.slug(), Best { moves, stars }))
}

pub fn last_room() -> RoomId { parse_slug(@saved_room.value) else zones.first_room }

pub fn remember_room(id: RoomId) { @saved_room.set(id.slug()) }

pub fn moves_in(id: RoomId) -> List<Direction> { @saved_moves.value.moves.get(id.slug()) else [] }

pub fn remember_moves(id: RoomId, moves: [Direction]) {
  @saved_moves.change(it => {
    if moves.is_empty() { _ = it.moves.swap_remove(id.slug()) } else { it.moves[id.slug()] = moves }
  })
}
