// What it means to play by the rules. The claims about attempts, searches and rooms rest on this.
import ./attempts { is_clear }
import ./chains { Chain, ends_truly, is_unbroken }
import ./grid { Cell, Direction, Floor }
import ./layouts { Layout }

// A step or a push, with the layouts on either side of it.
pub data Move { before: Layout, chain: Chain, after: Layout }

// The chain is the one that the keeper sets off from this layout, whether or not it's blocked. The
// squares are tested first, so that no sum overflows when a claim tries this on every chain.
pub spec fn is_chain_of(floor: Floor, layout: Layout, chain: Chain) -> Bool {
  floor.is_open(layout.keeper)
    and (every link in chain.links { floor.is_open(link.from) })
    and chain.from == layout.keeper
    and is_unbroken(layout.crates, layout.keeper, chain.direction, chain.links)
    and ends_truly(chain, floor, layout.crates)
}

// The keeper and each crate in the chain have gone one square, a wheel that was shoved against a
// wall has reversed, and nothing else has changed.
pub spec fn is_legal(floor: Floor, move: Move) -> Bool {
  (before, after, links) = (move.before.crates, move.after.crates, move.chain.links)
  is_chain_of(floor, move.before, move.chain)
    and move.chain.moves()
    and move.after.keeper == move.before.keeper.next(move.chain.direction)
    and after.size == before.size
    and (every link in links {
      (was, now) = (before[link.crate], after[link.crate])
      is_rubbed = was.spin is not none and floor.is_wall(link.from.next(link.shove))
      now.at == link.to
        and (now.spin is none) == (was.spin is none)
        and (now.spin != was.spin) == is_rubbed
    })
    and every i, was in before {
      after[i] == was or any link in links { link.crate == i }
    }
}

// The layout once the first `count` moves of a play have been made.
pub spec fn layout_after(start: Layout, play: [Move], count: Int) -> Layout {
  if 0 < count <= play.size { play[count - 1].after } else { start }
}

pub spec fn end_of(start: Layout, play: [Move]) -> Layout { layout_after(start, play, play.size) }

// Each move is legal, and begins where the one before it ended.
pub spec fn is_play(floor: Floor, start: Layout, play: [Move]) -> Bool {
  every i, move in play {
    is_legal(floor, move) and move.before == layout_after(start, play, i)
  }
}

pub spec fn directions_of(play: [Move]) -> [Direction] { play.map(move => move.chain.direction) }

pub spec fn clears(floor: Floor, pads: [Cell], start: Layout, play: [Move]) -> Bool {
  is_play(floor, start, play) and is_clear(end_of(start, play), pads)
}

// What the page means by "It can't be done in fewer."
pub spec fn takes_at_least(floor: Floor, pads: [Cell], start: Layout, count: Int) -> Bool {
  every play: List<Move> {
    if clears(floor, pads, start, play) { play.size >= count }
  }
}

// What the page means by "The room can't be cleared from here."
pub spec fn is_hopeless(floor: Floor, pads: [Cell], start: Layout) -> Bool {
  every play: List<Move> { not clears(floor, pads, start, play) }
}

// No way to clear the room in `count` moves or fewer uses a bent chain.
pub spec fn never_bends_within(floor: Floor, pads: [Cell], start: Layout, count: Int) -> Bool {
  every play: List<Move> {
    if clears(floor, pads, start, play) and play.size <= count { not has_bent(play, play.size) }
  }
}

// One of the first `count` moves of a play is a bent chain.
pub spec fn has_bent(play: [Move], count: Int) -> Bool {
  any i, move in play { i < count and is_bent(move) }
}

// A wheel is shoved, and passes the push on to another crate at a right angle to that shove.
pub spec fn is_bent(move: Move) -> Bool {
  any i in 1..move.chain.links.size {
    (wheel, next) = (move.chain.links[i - 1], move.chain.links[i])
    move.before.crates.get(wheel.crate) is some(crate)
      and crate.spin is not none
      and next.crate != wheel.crate
      and next.shove.dx * wheel.shove.dx + next.shove.dy * wheel.shove.dy == 0
  }
}
