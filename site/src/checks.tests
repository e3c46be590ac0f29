import random
import ./catalog
import ./edits { Brush, copy_of }
import ./grid { Cell, Direction }
import ./layouts { Layout }
import ./rooms_as_text { drawing }
import ./zones { RoomId, Zone }

fn outcome(verdict: Verdict) -> Text {
  match verdict {
    :passed(room) => room.solution.map(it => "{it.letter}").join("")
    :refused(:no_keeper) => "reason 1"
    :refused(:unmatched(crates, pads)) => "reason 2, {crates} and {pads}"
    :refused(:nothing_to_do) => "reason 3"
    :refused(:impossible) => "reason 4"
    :refused(:unbent(shortest)) => "reason 5, in {shortest}"
    :refused(:too_much) => "too much"
  }
}

fn outcome_of(rows: Str) -> Text { outcome(check(drawing(rows))) }

test outcome_of {
  "##### #+r.# #RR.# #####"                   => "R"
  "###### #.@..# #._r.# #._r.# #....# ######" => "DRD"
  "###### #..@.# #.l_.# #.l_.# #....# ######" => "DLD"
  "###### #..@.# #._r.# #._r.# #....# ######" => "reason 5, in 2"
  "##### #@o_# #####"                         => "reason 5, in 1"
  "##### #.r_# #####"                         => "reason 1"
  "##### #.rr# #####"                         => "reason 1"
  "##### #+rr# #####"                         => "reason 2, 2 and 1"
  "##### #@R_# #####"                         => "reason 2, 1 and 2"
  "##### #@._# #####"                         => "reason 2, 0 and 1"
  "##### #@R.# #####"                         => "reason 3"
  "##### #@..# #####"                         => "reason 3"
  "##### #@..# #._.# #..o# #####"             => "reason 4"
}

test "a room that can be cleared by a long way is too much to search, and not impossible" {
  set_time_limit(120s)
  expect outcome_of(rooms_as_text.vast_room) == "too much"
}

test "whatever its limit, a check gives the same answer or none" {
  drawn = drawing(
    each(
      "###### #.@..# #._r.# #._r.# #....# ######",
      "###### #..@.# #._r.# #._r.# #....# ######",
      "##### #@..# #._.# #..o# #####",
    )
  )
  outcomes = Set.of(List.filled_by(200, limit => outcome(check(drawn, limit))))
  expect outcomes == Set.of(["too much", outcome(check(drawn))])
}

// The generator finds a room's solution among its first 25,000 positions, in the same order. So a
// tenth of the limit is enough.
test "a copy of one of the game's rooms passes, with the same count" {
  set_time_limit(120s)
  room = catalog.room_for(RoomId { zone: each(Zone.all), number: each(1..=6) })
  :passed(copied) = check(copy_of(room), search_limit / 10) else panic("it was refused")
  expect copied.solution.size == room.solution.size
}

// A slow model. It keeps each layout that exactly so many moves can reach, with whether a wheel hit
// a crate on the way, and knows nothing of which layouts are alike. None means more than `most`.
fn shortest_and_is_bent(sketch: Sketch, most: Int) -> (Int, Bool)? {
  var reached = Set.of([(sketch.layout, false)])
  for moves in 1..=most {
    var onward = Set<(Layout, Bool)>(), endings = List<Bool>()
    for (before, was_bent) in reached {
      for direction in Direction.all {
        var after = before
        chain = after.push(sketch.floor, direction)
        if not chain.moves() { continue }
        passers = chain.links[..max(chain.links.size - 1, 0)]
        is_bent_now = was_bent or passers.any(it => before.crates[it.crate].spin is not none)
        onward.add((after, is_bent_now))
        if sketch.pads.all(pad => after.has_crate(pad)) { endings.push(is_bent_now) }
      }
    }

    if not endings.is_empty() { return (moves, endings.has(true)) }
    reached = onward
  }

  none
}

// Scatters a keeper, a wall and three crates. Most of the time the pads are where some random moves
// leave the crates, since few rooms could be cleared otherwise.
fn random_drawing(seed: Int) -> Drawing {
  var rng = random.new(seed), drawn = edits.resized(edits.blank(), 6, 6)
  var cells = List.filled_by(16, i => Cell { x: 1 + i % 4, y: 1 + i / 4 })
  rng.shuffle(edit cells)
  crates: List<Brush> = [:plain, :clockwise, :counterclockwise]
  for i, brush in [Brush.keeper, Brush.wall] + List.filled_by(3, _ => crates[rng.below(3)]) {
    drawn = edits.painted(drawn, cells[i], brush)
  }

  sketch = drawn.sketch() else panic("there's a keeper")
  moves = List.filled_by(60, _ => Direction.all[rng.below(4)])
  ends = replay(sketch.floor, sketch.layout, moves).layout.crates.map(crate => crate.at)
  for pad in if seed % 5 == 0 { cells[3..6] } else { ends[..] } {
    drawn = edits.painted(drawn, pad, :pad)
  }

  drawn
}

test "a check agrees with a slow model" {
  set_time_limit(120s)
  var kinds = Set<Text>()
  for seed in 0..400 {
    drawn = random_drawing(seed)
    sketch = drawn.sketch() else panic("there's a keeper")
    verdict = check(drawn)
    kinds.add(if verdict is :passed(_) { "passed" } else { outcome(verdict)[..8] })
    match verdict {
      :passed(room) => expect shortest_and_is_bent(sketch, 60) == (room.solution.size, true)
      :refused(:unbent(shortest)) => expect shortest_and_is_bent(sketch, 60) == (shortest, false)
      :refused(:impossible) => expect shortest_and_is_bent(sketch, 14) is none
      else => expect sketch.pads.all(pad => sketch.layout.has_crate(pad))
    }
  }

  expect kinds == Set.of(["passed", "reason 3", "reason 4", "reason 5"])
}

// A lower limit would refuse links that have already been sent.
test "the limit is never lowered" { expect search_limit >= 300000 }
