import ./edits
import ./rooms_as_text { drawing }

// People keep links, so this spelling has to go on working.
test "a built room's slug stays as it is" {
  key = RoomKey.built(drawing("###### #orl_# #ORL+# #.#..# ######"))
  expect key.slug() == "built-6x5-wwwwwwworlpwwORLKwwfwffwwwwwww"
  expect parse_key("built-6x5-wwwwwwworlpwwORLKwwfwffwwwwwww") == key
  expect parse_key("built-4x3-wwwwwkpwwwww") == RoomKey.built(drawing("#### #@_# ####"))
}

test "numbered rooms keep their slugs" (id: RoomId) {
  expect RoomKey.numbered(id).slug() == id.slug() and parse_key(id.slug()) == RoomKey.numbered(id)
}

test "a slug of any size reads back" (width: Width, height: Height) {
  key = RoomKey.built(edits.resized(drawing(rooms_as_text.vast_room), width, height))
  expect parse_key(key.slug()) == key
}

// The second has a row of wall across it, where a shorter room could seem to end.
test "no slug that's cut short names a room" {
  rows =
    each("##### #+r.# #RR.# #####", "##### #+r.# #RR.# ##### #...# #####", rooms_as_text.vast_room)
  slug = RoomKey.built(drawing(rows)).slug()
  for size in 0..slug.size { expect read(slug[..size], "Ring") fails Fault.damaged }
}

test "a slug that breaks a rule of drawings is damaged" {
  slug = each(
    "built-4x3-wwwwwkkwwwww",
    "built-4x3-wwwwfkpwwwww",
    "built-4x3-wwwwwkxwwwww",
    "built-4x3-wwwwwkéwwww",
    "built-4x3-wwwwwkpwwwwww",
    "built-3x4-wwwwkwwpwwww",
    "built-13x3-{"w".repeat(39)}",
    "built--4x-3-wwwwwkpwwwww",
    "built-99999999999999999999x3-w",
  )

  expect read(slug, none) fails Fault.damaged
}

test "a name has up to 40 characters, however many bytes they take" {
  slug = "built-4x3-wwwwwkpwwwww"
  letter = each("a", "é", "🎡")
  expect read(slug, letter.repeat(40)) == parse_key(slug)
  expect read(slug, letter.repeat(41)) fails Fault.damaged
}

test "an address may ask for nothing, or for a room that doesn't exist" {
  expect read(none, none) is none
  expect read(none, "Ring") fails Fault.damaged
  expect read(each("dock-0", "attic-1", ""), none) fails Fault.no_such_room
}
