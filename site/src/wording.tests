import ./rooms_as_text { sketch }

fn pushing_right(rows: Str) -> Text {
  room = sketch(rows)
  describe(room.layout.preview(room.floor, :right))
}

test "each kind of push has its own words" {
  expect pushing_right("@.") == "" and pushing_right("@#") == ""
  expect pushing_right("@oo.") == "2 crates moved."
  expect pushing_right("@r# .o. ...")
    == "2 crates moved round 1 bend. 1 wheel rubbed a wall and reversed."
  expect pushing_right("@o#") == "A wall stops that crate."
  expect pushing_right("@r# .o.") == "A wall stops the last of 2 crates, so none of them moves."
  expect pushing_right("@or .rr") == "That chain runs into itself, so none of it moves."
  expect pushing_right(".... .@r. .rr. ....") == "A ring of 3 crates turned as one."
}

test "a room is only called hopeless when the search was complete" {
  expect advise(:impossible).starts_with("The room can't be cleared from here.")
  expect advise(:too_far).starts_with("There's no short way out from here.")
}
