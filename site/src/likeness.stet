// The search takes layouts that differ only by a swap of like crates as one. Here is why it may.
import ./chains { Chain }
import ./grid { Floor }
import ./layouts { Layout }
import ./plays { Move, is_bent, is_chain_of, is_legal }

// The two look the same on the screen, though their crates may be listed in another order.
pub fn are_alike(a: Layout, b: Layout) -> Bool {
  a.keeper == b.keeper
    and a.crates.all(crate => b.crates.has(crate))
    and b.crates.all(crate => a.crates.has(crate))
}

// The first `count` links take the same path through the same kinds of crate.
spec fn run_together(a: Layout, in_a: Chain, b: Layout, in_b: Chain, count: Int) -> Bool {
  count <= in_a.links.size and count <= in_b.links.size and every i in 0..count {
    (x, y) = (in_a.links[i], in_b.links[i])
    x.from == y.from
      and x.to == y.to
      and x.shove == y.shove
      and x.heading == y.heading
      and a.crates.get(x.crate) == b.crates.get(y.crate)
  }
}

proof fn links_agree(floor: Floor, a: Layout, in_a: Chain, b: Layout, in_b: Chain, count: Int) {
  require are_alike(a, b) and in_a.direction == in_b.direction
  require is_chain_of(floor, a, in_a) and is_chain_of(floor, b, in_b)
  require 0 <= count <= in_a.links.size and count <= in_b.links.size
  claim run_together(a, in_a, b, in_b, count)

  if count > 0 { links_agree(floor, a, in_a, b, in_b, count - 1) }
}

// One chain can't stop where the other goes on, since the crate that's there is in both layouts.
proof fn is_no_shorter(floor: Floor, a: Layout, in_a: Chain, b: Layout, in_b: Chain) {
  require are_alike(a, b) and in_a.direction == in_b.direction
  require is_chain_of(floor, a, in_a) and is_chain_of(floor, b, in_b)
  claim in_a.links.size >= in_b.links.size

  spec size = in_a.links.size
  if size < in_b.links.size {
    links_agree(floor, a, in_a, b, in_b, size)
    prove a.crates.has(b.crates[in_b.links[size].crate])
  }
}

// The same push takes the same path in both, and is blocked in both or in neither.
pub proof fn chains_agree(floor: Floor, a: Layout, in_a: Chain, b: Layout, in_b: Chain) {
  require are_alike(a, b) and in_a.direction == in_b.direction
  require is_chain_of(floor, a, in_a) and is_chain_of(floor, b, in_b)
  claim in_a.links.size == in_b.links.size and run_together(a, in_a, b, in_b, in_a.links.size)
  claim in_a.moves() == in_b.moves()

  is_no_shorter(floor, a, in_a, b, in_b)
  is_no_shorter(floor, b, in_b, a, in_a)
}

// The same push is bent in both or in neither.
pub proof fn bends_agree(floor: Floor, a: Move, b: Move) {
  require is_legal(floor, a) and is_legal(floor, b)
  require are_alike(a.before, b.before) and a.chain.direction == b.chain.direction
  claim is_bent(a) == (b.chain.bends() > 0)

  chains_agree(floor, a.before, a.chain, b.before, b.chain)
}

// A crate's twin in the other layout goes where it goes, or stays as it stays.
proof fn lands_in_both(floor: Floor, a: Move, b: Move, crate: Int) {
  require is_legal(floor, a) and is_legal(floor, b) and 0 <= crate < a.after.crates.size
  require are_alike(a.before, b.before) and a.chain.direction == b.chain.direction
  claim b.after.crates.has(a.after.crates[crate])

  chains_agree(floor, a.before, a.chain, b.before, b.chain)
  if a.chain.links.find_where(link => link.crate == crate) is some(i) {
    prove a.after.crates[crate] == b.after.crates[b.chain.links[i].crate]
  } else if b.before.crates.find(a.before.crates[crate]) is some(twin) {
    prove every i, link in b.chain.links { link.crate != twin }
  }
}

// Layouts that are alike still are after the same move.
pub proof fn stay_alike(floor: Floor, a: Move, b: Move) {
  require is_legal(floor, a) and is_legal(floor, b)
  require are_alike(a.before, b.before) and a.chain.direction == b.chain.direction
  claim are_alike(a.after, b.after)

  prove every i, crate in a.after.crates { b.after.crates.has(crate) } by {
    lands_in_both(floor, a, b, i)
  }

  // And the same the other way round.
  prove every i, crate in b.after.crates { a.after.crates.has(crate) } by {
    lands_in_both(floor, b, a, i)
  }
}
