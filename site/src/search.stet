// A breadth-first search of the layouts that can be reached, so each is found by a shortest way.
import ./attempts { Tally, is_clear }
import ./chains { Chain }
import ./crates { Crate }
import ./grid { Cell, Direction, Floor, indexes_differ }
import ./layouts { Layout }
import ./likeness { are_alike, bends_agree, chains_agree, stay_alike }
import ./plays {
  Move, clears, end_of, has_bent, is_bent, is_chain_of, is_hopeless, is_legal, is_play,
  layout_after, never_bends_within, takes_at_least,
}

part proofs/search

// `arrival` has the visit before this one and the move from there, and is none for the start.
pub data Visit { layout: Layout, arrival: (Int, Direction)?, moves: Int, tally: Tally }

pub fn Visit.has_bend(self) -> Bool { @tally.bends > 0 }

// A survey that `minds_bends` visits a layout twice if it can be reached both with a bent chain and
// without one.
pub type Survey {
  pub readonly floor: ProofOnly<Floor>,
  pub readonly start: ProofOnly<Layout>,
  pub readonly visits: List<Visit>,
  pub readonly is_complete: Bool,
  pub readonly minds_bends: Bool,
}
  claim @visits.size > 0 and are_in_order(@visits)

  // Nothing is missed that's nearer than the last visit, or at all if the survey is complete.
  claim misses_nothing(@floor, @start, @visits, @is_complete, @minds_bends)

// The visits are in order of their moves, and each took one more than the one that it came from.
spec fn are_in_order(visits: [Visit]) -> Bool {
  every i, visit in visits {
    (every earlier in 0..i { visits[earlier].moves <= visit.moves }) and match visit.arrival {
      some((before, _)) => 0 <= before < i and visit.moves == visits[before].moves + 1
      none => visit.moves == 0
    }
  }
}

spec fn is_found(visits: [Visit], layout: Layout, moves: Int, needs_bend: Bool) -> Bool {
  any visit in visits {
    are_alike(layout, visit.layout)
      and visit.moves <= moves
      and (visit.has_bend() or not needs_bend)
  }
}

spec fn misses_nothing(
  floor: Floor,
  start: Layout,
  visits: [Visit],
  is_complete: Bool,
  minds_bends: Bool,
) -> Bool {
  every play: List<Move> {
    if is_play(floor, start, play)
        and (is_complete or any visit in visits { play.size < visit.moves }) {
      is_found(visits, end_of(start, play), play.size, minds_bends and has_bent(play, play.size))
    }
  }
}

// A survey that's under way. Every move has been tried from the visits before `next`.
type Search {
  floor: Floor,
  start: ProofOnly<Layout>,
  visits: List<Visit>,
  seen: Set<List<Int>>,
  next: Int,
  minds_bends: Bool,
}
  claim is_surveyed_up_to(@floor, @start, @visits, @next, @minds_bends)
  claim are_prints(@floor, @seen, @visits)

// Stops once it has about `limit` visits, or at the first one for which `is_goal` is true.
pub fn survey(
  floor: Floor,
  start: Layout,
  limit: Int,
  is_goal: fn(Visit) -> Bool,
  minds_bends: Bool = false,
) -> Survey {
  require start.is_on(floor)
  claim result.floor == floor and result.start == start and result.minds_bends == minds_bends

  // It doesn't give up early.
  claim result.is_complete
    or result.visits.size >= limit
    or is_goal(result.visits[result.visits.size - 1])

  var search = Search {
    floor,
    start: proof_only(start),
    visits: [Visit { layout: start, arrival: none, moves: 0, tally: Tally {} }],
    seen: Set.of([fingerprint(floor, start)]),
    next: 0,
    minds_bends,
  }

  if is_goal(search.visits[0]) { return search.finish() }
  while search.next < search.visits.size and search.visits.size < limit {
    for turn, direction in Direction.all {
      // So all four have been tried by the time that it moves on.
      invariant search.has_tried_first(turn)

      is_new = search.try_move(direction)
      if is_new and is_goal(search.visits[search.visits.size - 1]) { return search.finish() }
    }

    search.move_on()
  }

  search.finish()
}

// Makes one move from the visit at `next`. Returns true if that led somewhere new, which it adds.
fn Search.try_move(edit self, direction: Direction) -> Bool {
  proved require @has_tried_first(Int(direction))
  claim @has_tried_first(Int(direction) + 1) and @floor == old @floor and @start == old @start
  claim @minds_bends == old @minds_bends

  spec from = @visits[@next]
  var layout = @visits[@next].layout
  chain = layout.push(@floor, direction)
  if not chain.moves() {
    proof blocked_is_tried(@floor, @visits, from, chain, @minds_bends)
    return false
  }

  spec move = Move { before: from.layout, chain, after: layout }
  has_bend = @minds_bends and (@visits[@next].has_bend() or chain.bends() > 0)
  if not @seen.add(fingerprint(@floor, layout, has_bend)) {
    spec print = fingerprint(@floor, layout, has_bend)
    proof seen_is_found(@floor, @seen, @visits, layout, has_bend, print, from.moves + 1)
    proof found_is_tried(@floor, @visits, from, move, @minds_bends)
    return false
  }

  (moves, tally) = (@visits[@next].moves + 1, @visits[@next].tally.plus(chain))
  @visits.push(Visit { layout, arrival: (@next, direction), moves, tally })
  proof still_tried(@floor, old @visits, @visits, @minds_bends)
  proof found_is_tried(@floor, @visits, from, move, @minds_bends)
  true
}

fn Search.move_on(edit self) {
  proved require @has_tried_first(Direction.all.size)
  claim @floor == old @floor and @start == old @start and @minds_bends == old @minds_bends

  @next += 1
}

fn Search.finish(take self) -> Survey {
  claim result.floor == @floor and result.start == @start and result.visits == @visits
  claim result.is_complete == (@next == @visits.size) and result.minds_bends == @minds_bends

  proof nothing_is_missed(@floor, @start, @visits, @next, @minds_bends)
  is_complete = @next == @visits.size
  Survey {
    floor: proof_only(@floor),
    start: @start,
    visits: take @visits,
    is_complete,
    minds_bends: @minds_bends,
  }
}

// Crates of one kind are interchangeable, so layouts that differ only by a swap get the same print.
fn fingerprint(floor: Floor, layout: Layout, has_bend: Bool = false) -> List<Int> {
  claim is_print_of(floor, layout, has_bend, result)

  var codes = layout.crates.map(crate => code_for(floor, crate))
  codes.sort()
  codes.push(floor.index(layout.keeper) * 2 + (if has_bend { 1 } else { 0 }))
  codes
}

fn code_for(floor: Floor, crate: Crate) -> Int {
  claim result == exact_code(floor, crate)

  kind = if crate.spin is some(spin) { 1 + Int(spin) } else { 0 }
  floor.index(crate.at) * 3 + kind
}

pub fn Survey.way_to(self, visit: Int) -> List<Direction> {
  require 0 <= visit < @visits.size
  claim result.size == @visits[visit].moves

  var way = List<Direction>(), at = visit
  while @visits[at].arrival is some((before, direction)) {
    invariant 0 <= at < @visits.size and way.size + @visits[at].moves == @visits[visit].moves

    way.push(direction)
    at = before
  }

  way.reversed()
}

pub type Answer = solved(List<Direction>) | impossible | too_far

// Says what the survey shows about getting the crates onto these pads.
pub fn Survey.answer(self, pads: [Cell]) -> Answer {
  claim if result is :solved(way) { takes_at_least(@floor, pads, @start, way.size) }
  claim if result == :impossible { is_hopeless(@floor, pads, @start) }
  claim (result is :solved(_)) == any visit in @visits { is_clear(visit.layout, pads) }
  claim if @is_complete { result != :too_far }

  first = @visits.find_where(visit => is_clear(visit.layout, pads)) else {
    return if @is_complete { :impossible } else { :too_far }
  }

  :solved(@way_to(first))
}

// Looks for a shortest way to clear the room, among the nearest `limit` layouts.
pub fn solve(floor: Floor, pads: [Cell], start: Layout, limit: Int) -> Answer {
  claim if result is :solved(way) { takes_at_least(floor, pads, start, way.size) }
  claim if result == :impossible { is_hopeless(floor, pads, start) }

  survey(floor, start, limit, visit => is_clear(visit.layout, pads)).answer(pads)
}

// Looks for a way to clear the room that uses a bent chain, and takes no more than `moves`.
pub fn solve_with_bend(
  floor: Floor,
  pads: [Cell],
  start: Layout,
  moves: Int,
  limit: Int,
) -> Answer {
  claim if result is :solved(way) { way.size <= moves }
  claim if result == :impossible { never_bends_within(floor, pads, start, moves) }

  found = survey(
    floor,
    start,
    limit,
    visit => visit.moves > moves or is_bent_goal(visit, pads),
    minds_bends: true,
  )
  if found.visits.find_where(visit => visit.moves <= moves and is_bent_goal(visit, pads))
      is some(goal) {
    return :solved(found.way_to(goal))
  }

  has_gone_past = found.visits[found.visits.size - 1].moves > moves
  if found.is_complete or has_gone_past { :impossible } else { :too_far }
}

fn is_bent_goal(visit: Visit, pads: [Cell]) -> Bool {
  visit.has_bend() and is_clear(visit.layout, pads)
}
