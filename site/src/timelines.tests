import ./grid { parse_moves }
import ./rooms_as_text { sketch }

// Undoes all that can be undone, and returns the count of moves after each undo.
fn counts_on_undoing(take timeline: Timeline) -> List<Int> {
  var counts = List<Int>()
  while timeline.undo() { counts.push(timeline.attempt.moves.size) }
  counts
}

test "the last 200 moves that count can be undone, wherever blocked ones come among them" {
  (pacing, blocked) = ("RL".repeat(125), each("", "U", "U".repeat(300)))
  at = each(0, 50, 249, 250)
  letters = pacing[..at] + blocked + pacing[at..]
  timeline = Timeline(sketch("#### #@.# ####"), parse_moves(letters))
  expect timeline.attempt.moves == parse_moves(pacing) and not timeline.can_redo()
  expect counts_on_undoing(timeline) == List.filled_by(200, i => 249 - i)
}

test "one undo takes back a move, a whole walk or a restart" {
  corridor = sketch("###### #@...# ######")
  var timeline = Timeline(corridor, parse_moves("R"))
  timeline.step(:right)
  expect timeline.walk_on(:right).moves() and not timeline.step(:right).moves()
  expect timeline.restart(corridor) and not timeline.restart(corridor)
  expect counts_on_undoing(timeline) == [3, 1, 0]
}
