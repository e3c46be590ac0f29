// How an address names a room. A built room's holds its whole drawing.
import ./drawings { Drawing, Height, Width }
import ./squares { Square }
import ./zones { RoomId }

// A room that comes with the game and has a number in a zone, or one that a player has built.
pub type RoomKey = numbered(RoomId) | built(Drawing)

const built_prefix = "built-"

// The name that's used in addresses and in what's saved. Each room has just one. A built room's is
// like "built-4x3-wwwwwkpwwwww", and gives its size so that no part of it is another room's.
pub fn RoomKey.slug(self) -> Text {
  match self {
    :numbered(id) => id.slug()
    :built(drawing) => "{built_prefix}{drawing.width}x{drawing.height}-{spell(drawing.squares)}"
  }
}

fn spell(squares: [Square]) -> Text {
  claim result.bytes == squares.map(square => square.letter)

  var letters = ""
  for square in squares { letters.push(square.letter) }
  letters
}

pub fn RoomKey.id(self) -> RoomId? {
  if self is :numbered(id) { id } else { none }
}

pub fn parse_key(slug: Str) -> RoomKey? {
  if slug.strip_prefix(built_prefix) is some(rest) { return RoomKey.built(try unpack(rest)) }
  RoomKey.numbered(try zones.parse_slug(slug))
}

fn unspell(letters: Str) -> List<Square>? {
  claim if result is some(squares) { letters.bytes == squares.map(square => square.letter) }
  claim (result is none) == any letter in letters.bytes { Square.from_letter(letter) is none }

  var squares = List<Square>()
  for letter in letters.bytes { squares.push(try Square.from_letter(letter)) }
  squares
}

fn unpack(packed: Str) -> Drawing? {
  (across, some(rest)) = packed.cut('x') else return none
  (down, some(letters)) = rest.cut('-') else return none
  (width, height) = (try Width.of(try across.to_int()), try Height.of(try down.to_int()))
  if letters.size != width * height { return none }
  Drawing.checked(width, height, try unspell(letters)) catch _ { return none }
}

pub const max_name_length = 40

pub type Name = Text where it.char_count() <= max_name_length

// Why an address leads nowhere.
pub table Fault | title: Str             | advice: Str {
  no_such_room  | "There's no such room" | "Look for a slip in the address."
  damaged       | "This link is damaged" | "It may have been cut short. Ask for it again."
}

// Reads the `room` and the `name` of an address. A built room's link has the name first, so one
// that has only a name was cut short.
pub fn read(room: Str?, name: Str?) -> RoomKey? {
  slug = room else {
    if name is not none { fail Fault.damaged }
    return none
  }

  key = parse_key(slug) else {
    fail if name is not none or slug.starts_with(built_prefix) {
      Fault.damaged
    } else {
      Fault.no_such_room
    }
  }

  if key is :built(_) and Name.of(name else "") is none { fail Fault.damaged }
  key
}

// A built room's slug reads back as just that drawing, so no two drawings share a link or a score.
pub proof fn slug_reads_back(drawing: Drawing) {
  claim parse_key(RoomKey.built(drawing).slug()) == RoomKey.built(drawing)

  // The slug comes apart where it was joined, since a number has no `x` or `-` in it.
  spec letters = spell(drawing.squares)
  prove unspell(letters) == drawing.squares
  spec rest = "{drawing.height}-{letters}"
  spec packed = "{drawing.width}x{rest}"
  prove RoomKey.built(drawing).slug().strip_prefix(built_prefix) == packed
  prove packed.cut('x').0 == "{drawing.width}" and packed.cut('x').1 == rest
  prove rest.cut('-').0 == "{drawing.height}" and rest.cut('-').1 == letters
}

// No two rooms have the same slug, whether they're the game's or built.
pub proof fn slugs_differ(a: RoomKey, b: RoomKey) {
  claim if a.slug() == b.slug() { a == b }

  if a is :built(drawing) { slug_reads_back(drawing) }
  if b is :built(drawing) { slug_reads_back(drawing) }
}

// No name that a room can be saved under spoils its link.
pub proof fn link_opens_its_room(drawing: Drawing, name: Name) {
  claim read(RoomKey.built(drawing).slug(), name) == RoomKey.built(drawing)

  slug_reads_back(drawing)
}
