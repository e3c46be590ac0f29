import ./chains { Ending }
import ./rooms_as_text { draw, sketch }

fn after(rows: Str, direction: Direction) -> (Text, Ending) {
  var room = sketch(rows)
  chain = room.layout.push(room.floor, direction)
  (draw(room.floor, room.layout), chain.ending)
}

fn bends(rows: Str) -> Int {
  room = sketch(rows)
  room.layout.preview(room.floor, :right).bends()
}

test "the keeper walks on the floor, and not into a wall or off the edge" {
  expect after("@.#", :right) == (".@#", :open)
  expect after(".@#", :right) == (".@#", :wall)
  expect after("@.#", :left) == ("@.#", :wall)
}

test "plain crates go the way that they're pushed" {
  expect after("@oo.o", :right) == (".@ooo", :open)
  expect after("@oo#", :right) == ("@oo#", :wall)
}

test "a wheel swerves to the side that its spin says" {
  expect after("... @r. ...", :right) == ("... .@. .r.", :open)
  expect after("... @l. ...", :right) == (".l. .@. ...", :open)
  expect after("... .r. .@.", :up) == ("... .@r ...", :open)
  expect after("... .l. .@.", :up) == ("... l@. ...", :open)
}

test "a wheel passes on its new direction, and leaves alone what's behind it" {
  expect after("@ro.. .o... .lo.. .....", :right) == (".@o.. .r... .olo. .....", :open)
}

test "a wall at the far end holds the whole chain, and its spins" {
  expect after("@r# .o. .l# ...", :right) == ("@r# .o. .l# ...", :wall)
}

test "a wheel that's shoved against a wall rubs past it, and reverses" {
  expect after("@r# ...", :right) == (".@# .l.", :open)
  expect after("... @l#", :right) == (".r. .@#", :open)
  expect after("@r# .l. .#.", :right) == (".@# .lr .#.", :open)
}

test "a wheel that only comes to rest beside a wall keeps its spin" {
  expect after("@r. #.#", :right) == (".@. #r#", :open)
}

test "a ring that closes behind the keeper turns as one" {
  expect after(".... .@r. .rr. ....", :right) == (".... .r@. .rr. ....", :ring)
  expect after("..... .@or. .ror. .....", :right) == ("..... .r@o. .orr. .....", :ring)
}

test "a chain that runs into itself stays still" {
  expect after("@or. .rr. ....", :right) == ("@or. .rr. ....", :knot)
  expect after("@oor. ..rr. .....", :right) == ("@oor. ..rr. .....", :knot)
}

test "a chain is bent only where a wheel passes the push on" {
  expect bends("@.. ...") == 0 and bends("@oo. ....") == 0
  expect bends("@r. ...") == 0 and bends("@or. ....") == 0
  expect bends("@r. .o. ...") == 1
  expect bends("@r.. .lo. ....") == 2
}
