// A breadth-first search of the layouts that can be reached, so each is found by a shortest way.
import ./attempts { Tally, is_clear }
import ./chains { Chain }
import ./crates { Crate }
import ./grid { Cell, Direction, Floor, indexes_differ }
import ./layouts { Layout }
import ./likeness { are_alike, chains_agree, stay_alike }
import ./plays {
  Move, clears, end_of, is_chain_of, is_hopeless, is_legal, is_play, layout_after, takes_at_least,
}

part proofs/search

// `arrival` has the visit before this one and the move from there, and is none for the start.
pub data Visit { layout: Layout, arrival: (Int, Direction)?, moves: Int, tally: Tally }

pub type Survey {
  pub readonly floor: ProofOnly<Floor>,
  pub readonly start: ProofOnly<Layout>,
  pub readonly visits: List<Visit>,
  pub readonly is_complete: Bool,
}
  claim @visits.size > 0 and are_in_order(@visits)

  // Nothing is missed that's nearer than the last visit, or at all if the survey is complete.
  claim misses_nothing(@floor, @start, @visits, @is_complete)

// The visits are in order of their moves, and each took one more than the one that it came from.
spec fn are_in_order(visits: [Visit]) -> Bool {
  every i, visit in visits {
    (every earlier in 0..i { visits[earlier].moves <= visit.moves }) and match visit.arrival {
      some((before, _)) => 0 <= before < i and visit.moves == visits[before].moves + 1
      none => visit.moves == 0
    }
  }
}

spec fn is_found(visits: [Visit], layout: Layout, moves: Int) -> Bool {
  any visit in visits { are_alike(layout, visit.layout) and visit.moves <= moves }
}

spec fn misses_nothing(floor: Floor, start: Layout, visits: [Visit], is_complete: Bool) -> Bool {
  every play: List<Move> {
    if is_play(floor, start, play)
        and (is_complete or any visit in visits { play.size < visit.moves }) {
      is_found(visits, end_of(start, play), play.size)
    }
  }
}

// A survey that's under way. Every move has been tried from the visits before `next`.
type Search {
  floor: Floor,
  start: ProofOnly<Layout>,
  visits: List<Visit>,
  seen: Set<List<Int>>,
  next: Int,
}
  claim is_surveyed_up_to(@floor, @start, @visits, @next) and are_prints(@floor, @seen, @visits)

// Stops once it has about `limit` layouts, or at the first one for which `is_goal` is true.
pub fn survey(floor: Floor, start: Layout, limit: Int, is_goal: fn(Layout) -> Bool) -> Survey {
  require start.is_on(floor)
  claim result.floor == floor and result.start == start

  // It doesn't give up early.
  claim result.is_complete
    or result.visits.size >= limit
    or is_goal(result.visits[result.visits.size - 1].layout)

  var search = Search {
    floor,
    start: proof_only(start),
    visits: [Visit { layout: start, arrival: none, moves: 0, tally: Tally {} }],
    seen: Set.of([fingerprint(floor, start)]),
    next: 0,
  }

  if is_goal(start) { return search.finish() }
  while search.next < search.visits.size and search.visits.size < limit {
    for turn, direction in Direction.all {
      // So all four have been tried by the time that it moves on.
      invariant search.has_tried_first(turn)

      is_new = search.try_move(direction)
      if is_new and is_goal(search.visits[search.visits.size - 1].layout) { return search.finish() }
    }

    search.move_on()
  }

  search.finish()
}

// Makes one move from the visit at `next`. Returns true if that led somewhere new, which it adds.
fn Search.try_move(edit self, direction: Direction) -> Bool {
  proved require @has_tried_first(Int(direction))
  claim @has_tried_first(Int(direction) + 1) and @floor == old @floor and @start == old @start

  spec from = @visits[@next]
  var layout = @visits[@next].layout
  chain = layout.push(@floor, direction)
  if not chain.moves() {
    proof blocked_is_tried(@floor, @visits, from, chain)
    return false
  }

  spec move = Move { before: from.layout, chain, after: layout }
  if not @seen.add(fingerprint(@floor, layout)) {
    proof seen_is_found(@floor, @seen, @visits, layout, fingerprint(@floor, layout), from.moves + 1)
    proof found_is_tried(@floor, @visits, from, move)
    return false
  }

  (moves, tally) = (@visits[@next].moves + 1, @visits[@next].tally.plus(chain))
  @visits.push(Visit { layout, arrival: (@next, direction), moves, tally })
  proof still_tried(@floor, old @visits, @visits)
  proof found_is_tried(@floor, @visits, from, move)
  true
}

fn Search.move_on(edit self) {
  proved require @has_tried_first(Direction.all.size)
  claim @floor == old @floor and @start == old @start

  @next += 1
}

fn Search.finish(take self) -> Survey {
  claim result.floor == @floor and result.start == @start and result.visits == @visits
  claim result.is_complete == (@next == @visits.size)

  proof nothing_is_missed(@floor, @start, @visits, @next)
  is_complete = @next == @visits.size
  Survey { floor: proof_only(@floor), start: @start, visits: take @visits, is_complete }
}

// Crates of one kind are interchangeable, so layouts that differ only by a swap get the same print.
fn fingerprint(floor: Floor, layout: Layout) -> List<Int> {
  claim is_print_of(floor, layout, result)

  var codes = layout.crates.map(crate => code_for(floor, crate))
  codes.sort()
  codes.push(floor.index(layout.keeper))
  codes
}

fn code_for(floor: Floor, crate: Crate) -> Int {
  claim result == exact_code(floor, crate)

  kind = if crate.spin is some(spin) { 1 + Int(spin) } else { 0 }
  floor.index(crate.at) * 3 + kind
}

pub fn Survey.way_to(self, visit: Int) -> List<Direction> {
  require 0 <= visit < @visits.size
  claim result.size == @visits[visit].moves

  var way = List<Direction>(), at = visit
  while @visits[at].arrival is some((before, direction)) {
    invariant 0 <= at < @visits.size and way.size + @visits[at].moves == @visits[visit].moves

    way.push(direction)
    at = before
  }

  way.reversed()
}

pub type Answer = solved(List<Direction>) | impossible | too_far

// Says what the survey shows about getting the crates onto these pads.
pub fn Survey.answer(self, pads: [Cell]) -> Answer {
  claim if result is :solved(way) { takes_at_least(@floor, pads, @start, way.size) }
  claim if result == :impossible { is_hopeless(@floor, pads, @start) }
  claim (result is :solved(_)) == any visit in @visits { is_clear(visit.layout, pads) }
  claim if @is_complete { result != :too_far }

  first = @visits.find_where(visit => is_clear(visit.layout, pads)) else {
    return if @is_complete { :impossible } else { :too_far }
  }

  :solved(@way_to(first))
}

// Looks for a shortest way to clear the room, among the nearest `limit` layouts.
pub fn solve(floor: Floor, pads: [Cell], start: Layout, limit: Int) -> Answer {
  claim if result is :solved(way) { takes_at_least(floor, pads, start, way.size) }
  claim if result == :impossible { is_hopeless(floor, pads, start) }

  survey(floor, start, limit, layout => is_clear(layout, pads)).answer(pads)
}
