// Makes the generator's candidates for a room: a random floor, with a broken snake of crates
// scattered over it, and no pads yet.
import random { Rng }
import ./crates { Crate, Spin, swerve }
import ./grid { Cell, Direction, Floor }
import ./layouts { Layout }
import ./walks

const spins: List<Spin?> = [none, Spin.clockwise, Spin.counterclockwise]

fn pick<T: Copy>(edit rng: Rng, choices: [T]) -> T { choices[rng.below(choices.size)] }

// Returns a walled floor with `width` by `height` squares inside, of which up to `blocks` are wall.
// Every open square can be walked to from every other.
pub fn random_floor(edit rng: Rng, width: Size, height: Size, blocks: Int) -> Floor {
  var floor = Floor(width + 2, height + 2)
  for cell in floor.cells() {
    floor.set_open(cell, 1 <= cell.x <= width and 1 <= cell.y <= height)
  }

  for _ in 0..blocks {
    cell = pick(edit rng, floor.open_cells())
    floor.set_open(cell, false)
    if not is_roomy(floor) { floor.set_open(cell, true) }
  }

  floor
}

// The floor is in one piece, and has no dead ends.
fn is_roomy(floor: Floor) -> Bool {
  open = floor.open_cells()
  reach = walks.reach(floor, Layout(open[0]))
  open.all(
    cell => reach.has(cell) and Direction.all.count(way => floor.is_open(cell.next(way))) > 1
  )
}

// Lays `length` crates that one push would move as a chain, and then knocks `strays` of them out of
// line. Returns none if the snake ran out of room.
pub fn random_layout(edit rng: Rng, floor: Floor, length: Int, strays: Int) -> Layout? {
  var crates = try lay_snake(edit rng, floor, length)
  rng.shuffle(edit crates)
  for i in 0..strays {
    crates[i].at = try rng.choice(places_to_stray(floor, crates, crates[i]))
  }

  free = floor.open_cells().filter(cell => crates.all(crate => crate.at != cell))
  var layout = Layout(pick(edit rng, free))
  for crate in crates { layout.add(crate) }
  layout
}

// The squares from which one push would bring this crate back to where it stands.
fn places_to_stray(floor: Floor, crates: [Crate], crate: Crate) -> List<Cell> {
  Direction.all.filter_map(shove => {
    aside = crate.at.next(swerve(shove, crate.spin).opposite())
    needed = [aside, aside.next(shove.opposite())]
    has_room = needed.all(cell => floor.is_open(cell) and crates.all(other => other.at != cell))
    if has_room { aside } else { none }
  })
}

fn lay_snake(edit rng: Rng, floor: Floor, length: Int) -> List<Crate>? {
  tail = pick(edit rng, floor.open_cells())
  var shove = pick(edit rng, Direction.all)
  var front = tail.next(shove), crates = List<Crate>()
  if floor.is_wall(front) { return none }
  for _ in 0..length {
    fitting = spins.filter(spin => {
      next = front.next(swerve(shove, spin))
      floor.is_open(next) and crates.all(crate => crate.at != next) and next != tail
    })

    spin = try rng.choice(fitting)
    crates.push(Crate { at: front, spin })
    shove = swerve(shove, spin)
    front = front.next(shove)
  }

  crates
}
