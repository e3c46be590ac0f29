// Why the search misses nothing.
part of search

spec fn exact_code(floor: Floor, crate: Crate) -> Int {
  kind = if crate.spin is some(spin) { 1 + Int(spin) } else { 0 }
  (crate.at.y * floor.width + crate.at.x) * 3 + kind
}

// A print has the codes of the crates in some order, and then the keeper's square.
spec fn is_print_of(floor: Floor, layout: Layout, print: [Int]) -> Bool {
  print.size > 0
    and print[print.size - 1] == layout.keeper.y * floor.width + layout.keeper.x
    and (every crate in layout.crates { print[..print.size - 1].has(exact_code(floor, crate)) })
    and every code in print[..print.size - 1] {
      any crate in layout.crates { code == exact_code(floor, crate) }
    }
}

// On the floor each square has its own number, so a print leaves out only the order of the crates.
proof fn same_print_is_alike(floor: Floor, a: Layout, b: Layout, print: [Int]) {
  require a.is_on(floor) and b.is_on(floor)
  require is_print_of(floor, a, print) and is_print_of(floor, b, print)
  claim are_alike(a, b)

  // The print's last number fixes the keeper, and each of the others fixes a crate in the same way.
  indexes_differ(floor, a.keeper, b.keeper)
}

// Each print that has been seen is that of a visit.
spec fn are_prints(floor: Floor, seen: Set<List<Int>>, visits: [Visit]) -> Bool {
  every print in seen {
    any visit in visits { is_print_of(floor, visit.layout, print) }
  }
}

// Wherever this move leads, from this visit or any layout like it, has been found as soon.
spec fn has_tried(floor: Floor, visits: [Visit], from: Visit, direction: Direction) -> Bool {
  every move: Move {
    if is_legal(floor, move)
        and are_alike(move.before, from.layout)
        and move.chain.direction == direction {
      is_found(visits, move.after, from.moves + 1)
    }
  }
}

// The first `count` directions have been tried from the visit at `next`.
spec fn Search.has_tried_first(self, count: Int) -> Bool {
  opaque

  @next < @visits.size and every direction: Direction {
    if Int(direction) < count { has_tried(@floor, @visits, @visits[@next], direction) }
  }
}

// Every move has been tried from the visits before `next`, and none is more than a move beyond it.
spec fn is_surveyed_up_to(floor: Floor, start: Layout, visits: [Visit], next: Int) -> Bool {
  0 <= next <= visits.size
    and visits.size > 0
    and visits[0].layout == start
    and visits[0].moves == 0
    and are_in_order(visits)
    and (every visit in visits { visit.layout.is_on(floor) })
    and (every visit in visits { next == visits.size or visit.moves <= visits[next].moves + 1 })
    and every i in 0..next {
      every direction: Direction { has_tried(floor, visits, visits[i], direction) }
    }
}

proof fn blocked_is_tried(floor: Floor, visits: [Visit], from: Visit, chain: Chain) {
  require is_chain_of(floor, from.layout, chain) and not chain.moves()
  claim has_tried(floor, visits, from, chain.direction)

  prove every move: Move {
    if is_legal(floor, move)
        and are_alike(move.before, from.layout)
        and move.chain.direction == chain.direction {
      move.chain.moves() == chain.moves()
    }
  } by {
    chains_agree(floor, move.before, move.chain, from.layout, chain)
  }
}

proof fn seen_is_found(
  floor: Floor,
  seen: Set<List<Int>>,
  visits: [Visit],
  layout: Layout,
  print: List<Int>,
  moves: Int,
) {
  require are_prints(floor, seen, visits) and seen.has(print) and is_print_of(floor, layout, print)
  require layout.is_on(floor)
    and every visit in visits { visit.layout.is_on(floor) and visit.moves <= moves }
  claim is_found(visits, layout, moves)

  // The visit that left this print looks just like the layout.
  prove every visit in visits {
    if is_print_of(floor, visit.layout, print) { are_alike(layout, visit.layout) }
  } by {
    same_print_is_alike(floor, layout, visit.layout, print)
  }
}

proof fn found_is_tried(floor: Floor, visits: [Visit], from: Visit, made: Move) {
  require is_legal(floor, made) and made.before == from.layout
  require is_found(visits, made.after, from.moves + 1)
  claim has_tried(floor, visits, from, made.chain.direction)

  prove every move: Move {
    if is_legal(floor, move)
        and are_alike(move.before, from.layout)
        and move.chain.direction == made.chain.direction {
      are_alike(move.after, made.after)
    }
  } by {
    stay_alike(floor, move, made)
  }
}

proof fn still_tried(floor: Floor, visits: [Visit], more: [Visit]) {
  require visits.is_prefix_of(more)
  claim every from in visits {
    every direction: Direction {
      if has_tried(floor, visits, from, direction) { has_tried(floor, more, from, direction) }
    }
  }
}

// By induction on its moves, a play stays among the visits for as long as they've been followed up.
proof fn keeps_up(
  floor: Floor,
  start: Layout,
  visits: [Visit],
  next: Int,
  play: [Move],
  count: Int,
) {
  require is_surveyed_up_to(floor, start, visits, next) and is_play(floor, start, play)
  require 0 <= count <= play.size and (next == visits.size or count <= visits[next].moves)
  claim is_found(visits, layout_after(start, play, count), count)

  if count > 0 {
    keeps_up(floor, start, visits, next, play, count - 1)
    spec move = play[count - 1]
    if visits.find_where(visit => are_alike(move.before, visit.layout) and visit.moves < count)
        is some(i) {
      // That visit took fewer moves than the one at `next`, so it has been followed up.
      prove i < next
      prove has_tried(floor, visits, visits[i], move.chain.direction)
    }
  }
}

proof fn nothing_is_missed(floor: Floor, start: Layout, visits: [Visit], next: Int) {
  require is_surveyed_up_to(floor, start, visits, next)
  claim misses_nothing(floor, start, visits, next == visits.size)

  prove every play: List<Move> {
    if is_play(floor, start, play) and (next == visits.size or play.size <= visits[next].moves) {
      is_found(visits, end_of(start, play), play.size)
    }
  } by {
    keeps_up(floor, start, visits, next, play, play.size)
  }
}
