// Gives the room that goes with each key.
import ./checks { Verdict }
import ./generator { Recipe, generate }
import ./lessons
import ./links { RoomKey }
import ./rooms { Room }
import ./zones { RoomId, Zone }

// Changing a recipe changes its zone's rooms, and so makes nonsense of people's scores and links.
const dock = Recipe {
  width: 5,
  height: 5,
  blocks: 4,
  crates: 3,
  strays: 2,
  effort: 3000,
  min_moves: 7,
  min_pushes: 3,
  max_pushes: 4,
  min_finale: 2,
}

const stockroom = Recipe {
  width: 6,
  height: 5,
  blocks: 6,
  crates: 4,
  strays: 2,
  effort: 10000,
  min_moves: 11,
  min_pushes: 5,
  max_pushes: 6,
  min_finale: 3,
  min_rubs: 2,
}

const snakepit = Recipe {
  width: 8,
  height: 6,
  blocks: 9,
  crates: 12,
  strays: 2,
  min_span: 11,
  effort: 6000,
  min_moves: 9,
  min_pushes: 3,
  max_pushes: 5,
  min_finale: 10,
}

const vault = Recipe {
  width: 7,
  height: 6,
  blocks: 11,
  crates: 6,
  strays: 3,
  min_span: 8,
  effort: 25000,
  min_moves: 15,
  min_pushes: 7,
  max_pushes: 11,
  min_finale: 4,
  min_rubs: 2,
}

pub fn room_for(id: RoomId) -> Room {
  seed = Int(id.zone) * 1000000 + id.number
  match id.zone {
    :training => lessons.all[id.number - 1].room()
    :dock => generate(dock, seed)
    :stockroom => generate(stockroom, seed)
    :snakepit => generate(snakepit, seed)
    :vault => generate(vault, seed)
  }
}

// Anyone can alter a link, so a built room is checked each time that it's opened.
pub fn make(key: RoomKey) -> Verdict {
  match key {
    :numbered(id) => :passed(room_for(id))
    :built(drawing) => checks.check(drawing)
  }
}
