// The parts of the warehouse, and the name of each room in them.

pub table Zone | title: Str     | blurb: Str {
  training     | "Training"     | "Six short lessons in how a wheel behaves."
  dock         | "Loading Dock" | "A few crates, and room to think."
  stockroom    | "Stockroom"    | "Tight corners, where a rub makes all the difference."
  snakepit     | "Snake Pit"    | "Mend a long chain, and then send it home with one shove."
  vault        | "The Vault"    | "Long, tangled jobs for the night shift."
}

pub const lesson_count = 6

// Training ends after its lessons. The other zones go on for longer than anyone will.
pub fn Zone.room_count(self) -> Int {
  if self == :training { lesson_count } else { 99999 }
}

pub fn Zone.harder(self) -> Zone? { Zone.all.get(Int(self) + 1) }

pub data RoomId { zone: Zone, number: Int } where 1 <= number <= zone.room_count()

pub const first_room = RoomId { zone: :training, number: 1 }

pub fn RoomId.title(self) -> Text { "{@zone.title} {@number}" }

// The name that's used in addresses and in saved scores, such as "dock-12".
pub fn RoomId.slug(self) -> Text { "{@zone.name}-{@number}" }

pub fn parse_slug(slug: Str) -> RoomId? {
  (name, digits) = slug.cut('-')
  zone = try Zone.from_name(name)
  number = try (try digits).to_int()
  if 1 <= number <= zone.room_count() { RoomId { zone, number } } else { none }
}

pub fn RoomId.previous(self) -> RoomId? {
  if @number > 1 { RoomId { zone: @zone, number: @number - 1 } } else { none }
}

pub fn RoomId.next(self) -> RoomId {
  if @number < @zone.room_count() { return RoomId { zone: @zone, number: @number + 1 } }
  RoomId { zone: @zone.harder() else :dock, number: 1 }
}
