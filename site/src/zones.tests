test "a room's slug reads back" (id: RoomId) { expect parse_slug(id.slug()) == id }

test "a slug that names no room is refused" {
  slug = each("", "dock", "dock-", "dock-0", "dock--1", "dock-100000", "training-7", "attic-1")
  expect parse_slug(slug) is none
}

test "training leads on to the dock, and other zones to their next room" {
  expect RoomId { zone: :training, number: 6 }.next().slug() == "dock-1"
  expect RoomId { zone: :vault, number: 6 }.next().slug() == "vault-7"
}
