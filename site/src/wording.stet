// The sentences that the page says about a game.
import ./chains { Chain }

// Says what a push did, or why it did nothing. A plain step needs no comment.
pub fn describe(chain: Chain) -> Text {
  count = chain.links.size
  if count == 0 { return "" }
  crates = count.with_noun("crate", "crates")
  match chain.ending {
    :wall if count == 1 => "A wall stops that crate."
    :wall => "A wall stops the last of {crates}, so none of them moves."
    :knot => "That chain runs into itself, so none of it moves."
    :ring => "A ring of {crates} turned as one.{describe_rubs(chain)}"
    :open => "{crates} moved{describe_bends(chain)}.{describe_rubs(chain)}"
  }
}

fn describe_bends(chain: Chain) -> Text {
  if chain.bends() == 0 { "" } else { " round {chain.bends().with_noun("bend", "bends")}" }
}

fn describe_rubs(chain: Chain) -> Text {
  rubs = chain.links.count(link => link.rubs)
  if rubs == 0 {
    ""
  } else {
    " {rubs.with_noun("wheel", "wheels")} rubbed a wall and reversed."
  }
}
