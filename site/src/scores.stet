// The best clearance of each room.
import json { Json }
import ./links { RoomKey }
import ./rooms { Stars }
import ./zones { RoomId, Zone, parse_slug }

// The stars are kept too, since working them out would mean generating the room.
pub data Best { moves: Int, stars: Stars }
Best is Json

// The keys are the rooms' slugs.
pub data Scores { bests: Map<Text, Best> = Map() }
Scores is Json

pub fn Scores.best(self, key: RoomKey) -> Best? { @bests.get(key.slug()) }

pub fn Scores.record(edit self, slug: Str, clearance: Best) {
  claim @bests.get(slug) is some(best) and best.moves <= clearance.moves
  claim @bests.get(slug) == clearance or @bests.get(slug) == (old @bests).get(slug)

  // No score is ever lost or made worse: no other room's changes, and this one's only gives way to
  // a shorter one.
  claim every room: Text { room == slug or @bests.get(room) == (old @bests).get(room) }
  claim if (old @bests).get(slug) is some(was) and was.moves <= clearance.moves {
    @bests.get(slug) == was
  }

  if @bests.get(slug) is some(best) and best.moves <= clearance.moves { return }
  @bests[slug] = clearance
}

pub fn Scores.first_uncleared(self, zone: Zone) -> RoomId {
  for number in 1..=zone.room_count() {
    if @best(:numbered(RoomId { zone, number })) is none { return RoomId { zone, number } }
  }

  RoomId { zone, number: 1 }
}

pub fn Scores.stars_in(self, zone: Zone) -> Int {
  var total = 0
  for slug, best in @bests {
    if parse_slug(slug)?.zone == zone { total += best.stars }
  }

  total
}

// A built room is in no zone, so its stars aren't counted.
pub fn Scores.total_stars(self) -> Int { Zone.all.sum(zone => @stars_in(zone)) }
