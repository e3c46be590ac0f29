// The sentences that the page says about a game.
import ./attempts { Tally }
import ./chains { Chain }
import ./checks { Refusal }
import ./drawings { Drawing, Flaw, max_height, max_width, min_height, min_width }
import ./rooms { Room }
import ./search { Answer }

// Says what a push did, or why it did nothing. A plain step needs no comment.
pub fn describe(chain: Chain) -> Text {
  count = chain.links.size
  if count == 0 { return "" }
  crates = count.with_noun("crate", "crates")
  match chain.ending {
    :wall if count == 1 => "A wall stops that crate."
    :wall => "A wall stops the last of {crates}, so none of them moves."
    :knot => "That chain runs into itself, so none of it moves."
    :ring => "A ring of {crates} turned as one.{describe_rubs(chain)}"
    :open => "{crates} moved{describe_bends(chain)}.{describe_rubs(chain)}"
  }
}

fn describe_bends(chain: Chain) -> Text {
  if chain.bends() == 0 { "" } else { " round {chain.bends().with_noun("bend", "bends")}" }
}

fn describe_rubs(chain: Chain) -> Text {
  rubs = chain.links.count(link => link.rubs)
  if rubs == 0 {
    ""
  } else {
    " {rubs.with_noun("wheel", "wheels")} rubbed a wall and reversed."
  }
}

pub fn moves(count: Int) -> Text { "{count} {if count == 1 { "move" } else { "moves" }}" }

pub fn verdict(room: Room, count: Int) -> Text {
  stars = room.stars(count)
  if stars == 3 { return "{moves(count)}. It can't be done in fewer." }
  if stars == 2 {
    return "{count} moves beats {room.target()}. Can you find the way in {room.solution.size}?"
  }

  "{count} moves. Do it in fewer than {room.target()} for a second star."
}

pub fn feats(tally: Tally) -> Text {
  (pushes, bends) =
    (tally.pushes.with_noun("push", "pushes"), tally.bends.with_noun("bend", "bends"))
  "{pushes}, {bends}, and a longest chain of {tally.longest_chain}."
}

pub fn advise(answer: Answer) -> Text {
  match answer {
    :solved([.., last]) => "Follow the green arrows, and push {last.name}."
    :solved(_) => ""
    :impossible => "The room can't be cleared from here. Undo a few moves, or restart."
    :too_far => "There's no short way out from here. Undo a few moves, or restart."
  }
}

pub fn inventory(drawing: Drawing) -> Text {
  crates = drawing.squares.count(it => it.has_crate()).with_noun("crate", "crates")
  pads = drawing.squares.count(it => it.has_pad).with_noun("pad", "pads")
  "{crates}, {pads} and {if drawing.squares.any(it => it.has_keeper()) { "a" } else { "no" }} keeper."
}

pub fn reject(flaw: Flaw) -> Text {
  match flaw {
    :empty => "There's no text."
    :unknown_mark(' ', row) => "Row {row} has a space in it. Put each row on a line of its own."
    :unknown_mark(mark, row) => "Row {row} has “{mark}”, which isn't in the key."
    :uneven(row) => "Row {row} isn't the same length as the first."
    :too_wide_or_narrow(width) =>
      "A draft is {min_width} to {max_width} squares wide, and this is {width}."
    :too_high_or_low(height) =>
      "A draft is {min_height} to {max_height} squares high, and this is {height}."
    :gap_in_wall => "There's a gap in the outer wall."
    :several_keepers => "There's more than one keeper."
  }
}

pub fn refuse(refusal: Refusal) -> Text {
  match refusal {
    :no_keeper => "There's no keeper."
    :unmatched(crates, pads) => "The numbers of crates and pads differ: {crates.with_noun("crate", "crates")} and {pads.with_noun("pad", "pads")}."
    :nothing_to_do => "There are no crates, or all are already on pads."
    :impossible => "It can't be cleared."
    :unbent(shortest) =>
      "No shortest way uses a bent chain. It can be cleared in {moves(shortest)} without one."
    :too_much => "There's too much to search, so there's no telling whether it would pass. Less open floor or fewer crates would help."
  }
}

pub fn room_name(name: Str) -> Text {
  if name.is_blank() { "Untitled room" } else { name }
}
