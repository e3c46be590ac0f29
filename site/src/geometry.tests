import ./rooms_as_text { sketch }

fn trail_of(rows: Str) -> Text {
  room = sketch(rows)
  trail(room.layout.preview(room.floor, :right))
}

test "a trail turns at each wheel, and stops short at a wall" {
  expect trail_of("@o.") == "M92 50L220 50"
  expect trail_of("@o#") == "M92 50L200 50"
  expect trail_of("@r. .o. ...") == "M92 50L126 50Q150 50 150 74L150 220"
}
