// Why the search misses nothing.
part of search

spec fn exact_code(floor: Floor, crate: Crate) -> Int {
  kind = if crate.spin is some(spin) { 1 + Int(spin) } else { 0 }
  (crate.at.y * floor.width + crate.at.x) * 3 + kind
}

// A print has the codes of the crates in some order, and then one for the keeper's square and the
// bend.
spec fn is_print_of(floor: Floor, layout: Layout, has_bend: Bool, print: [Int]) -> Bool {
  keeper = layout.keeper.y * floor.width + layout.keeper.x
  print.size > 0
    and print[print.size - 1] == keeper * 2 + (if has_bend { 1 } else { 0 })
    and (every crate in layout.crates { print[..print.size - 1].has(exact_code(floor, crate)) })
    and every code in print[..print.size - 1] {
      any crate in layout.crates { code == exact_code(floor, crate) }
    }
}

// A visit's print only shows a bend if the visit has one.
spec fn is_left_by(floor: Floor, visit: Visit, print: [Int]) -> Bool {
  is_print_of(floor, visit.layout, false, print)
    or (visit.has_bend() and is_print_of(floor, visit.layout, true, print))
}

// On the floor each square has its own number, so a print leaves out only the order of the crates.
proof fn same_print_is_alike(floor: Floor, a: Layout, has_bend: Bool, b: Visit, print: [Int]) {
  require a.is_on(floor) and b.layout.is_on(floor)
  require is_print_of(floor, a, has_bend, print) and is_left_by(floor, b, print)
  claim are_alike(a, b.layout) and (b.has_bend() or not has_bend)

  // The print's last number fixes the keeper, and each of the others fixes a crate in the same way.
  indexes_differ(floor, a.keeper, b.layout.keeper)
}

// Each print that has been seen is that of a visit.
spec fn are_prints(floor: Floor, seen: Set<List<Int>>, visits: [Visit]) -> Bool {
  every print in seen {
    any visit in visits { is_left_by(floor, visit, print) }
  }
}

// Wherever this move leads, from this visit or any layout like it, has been found as soon.
spec fn has_tried(
  floor: Floor,
  visits: [Visit],
  from: Visit,
  direction: Direction,
  minds_bends: Bool,
) -> Bool {
  every move: Move {
    if is_legal(floor, move)
        and are_alike(move.before, from.layout)
        and move.chain.direction == direction {
      is_found(
        visits,
        move.after,
        from.moves + 1,
        minds_bends and (from.has_bend() or is_bent(move)),
      )
    }
  }
}

// The first `count` directions have been tried from the visit at `next`.
spec fn Search.has_tried_first(self, count: Int) -> Bool {
  opaque

  @next < @visits.size and every direction: Direction {
    if Int(direction) < count {
      has_tried(@floor, @visits, @visits[@next], direction, @minds_bends)
    }
  }
}

// Every move has been tried from the visits before `next`, and none is more than a move beyond it.
spec fn is_surveyed_up_to(
  floor: Floor,
  start: Layout,
  visits: [Visit],
  next: Int,
  minds_bends: Bool,
) -> Bool {
  0 <= next <= visits.size
    and visits.size > 0
    and visits[0].layout == start
    and visits[0].moves == 0
    and are_in_order(visits)
    and (every visit in visits { visit.layout.is_on(floor) and visit.tally.bends >= 0 })
    and (every visit in visits { next == visits.size or visit.moves <= visits[next].moves + 1 })
    and every i in 0..next {
      every direction: Direction { has_tried(floor, visits, visits[i], direction, minds_bends) }
    }
}

proof fn blocked_is_tried(
  floor: Floor,
  visits: [Visit],
  from: Visit,
  chain: Chain,
  minds_bends: Bool,
) {
  require is_chain_of(floor, from.layout, chain) and not chain.moves()
  claim has_tried(floor, visits, from, chain.direction, minds_bends)

  prove every move: Move {
    if is_legal(floor, move)
        and are_alike(move.before, from.layout)
        and move.chain.direction == chain.direction {
      move.chain.moves() == chain.moves()
    }
  } by {
    chains_agree(floor, move.before, move.chain, from.layout, chain)
  }
}

proof fn seen_is_found(
  floor: Floor,
  seen: Set<List<Int>>,
  visits: [Visit],
  layout: Layout,
  has_bend: Bool,
  print: List<Int>,
  moves: Int,
) {
  require are_prints(floor, seen, visits)
    and seen.has(print)
    and is_print_of(floor, layout, has_bend, print)
  require layout.is_on(floor)
    and every visit in visits { visit.layout.is_on(floor) and visit.moves <= moves }
  claim is_found(visits, layout, moves, has_bend)

  // The visit that left this print looks just like the layout.
  prove every visit in visits {
    if is_left_by(floor, visit, print) {
      are_alike(layout, visit.layout) and (visit.has_bend() or not has_bend)
    }
  } by {
    same_print_is_alike(floor, layout, has_bend, visit, print)
  }
}

proof fn found_is_tried(floor: Floor, visits: [Visit], from: Visit, made: Move, minds_bends: Bool) {
  require is_legal(floor, made) and made.before == from.layout
  require is_found(
    visits,
    made.after,
    from.moves + 1,
    minds_bends and (from.has_bend() or made.chain.bends() > 0),
  )
  claim has_tried(floor, visits, from, made.chain.direction, minds_bends)

  prove every move: Move {
    if is_legal(floor, move)
        and are_alike(move.before, from.layout)
        and move.chain.direction == made.chain.direction {
      are_alike(move.after, made.after) and is_bent(move) == (made.chain.bends() > 0)
    }
  } by {
    stay_alike(floor, move, made)
    bends_agree(floor, move, made)
  }
}

proof fn still_tried(floor: Floor, visits: [Visit], more: [Visit], minds_bends: Bool) {
  require visits.is_prefix_of(more)
  claim every from in visits {
    every direction: Direction {
      if has_tried(floor, visits, from, direction, minds_bends) {
        has_tried(floor, more, from, direction, minds_bends)
      }
    }
  }
}

// By induction on its moves, a play stays among the visits for as long as they've been followed up.
proof fn keeps_up(
  floor: Floor,
  start: Layout,
  visits: [Visit],
  next: Int,
  minds_bends: Bool,
  play: [Move],
  count: Int,
) {
  require is_surveyed_up_to(floor, start, visits, next, minds_bends) and is_play(floor, start, play)
  require 0 <= count <= play.size and (next == visits.size or count <= visits[next].moves)
  claim is_found(
    visits,
    layout_after(start, play, count),
    count,
    minds_bends and has_bent(play, count),
  )

  if count > 0 {
    keeps_up(floor, start, visits, next, minds_bends, play, count - 1)
    spec move = play[count - 1]
    spec needs_bend = minds_bends and has_bent(play, count - 1)
    if visits.find_where(
      visit => are_alike(move.before, visit.layout)
        and visit.moves < count
        and (visit.has_bend() or not needs_bend)
    ) is some(i) {
      // That visit took fewer moves than the one at `next`, so it has been followed up.
      prove i < next
      prove has_tried(floor, visits, visits[i], move.chain.direction, minds_bends)
    }
  }
}

proof fn nothing_is_missed(
  floor: Floor,
  start: Layout,
  visits: [Visit],
  next: Int,
  minds_bends: Bool,
) {
  require is_surveyed_up_to(floor, start, visits, next, minds_bends)
  claim misses_nothing(floor, start, visits, next == visits.size, minds_bends)

  prove every play: List<Move> {
    if is_play(floor, start, play) and (next == visits.size or play.size <= visits[next].moves) {
      is_found(visits, end_of(start, play), play.size, minds_bends and has_bent(play, play.size))
    }
  } by {
    keeps_up(floor, start, visits, next, minds_bends, play, play.size)
  }
}
