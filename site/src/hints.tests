import random
import ./attempts { is_clear }
import ./catalog { room_for }
import ./grid { parse_moves }
import ./zones { RoomId }

fn lesson(number: Int) -> Room { room_for(RoomId { zone: :training, number }) }

fn after(room: Room, letters: Str) -> Layout {
  replay(room.floor, room.start, parse_moves(letters)).layout
}

test "on the recorded route, the way is the rest of it" {
  room = lesson(1)
  expect find_way(room, after(room, "RD"), 1) == :solved(parse_moves("RDR"))
  expect through_first_push(room.floor, after(room, "U"), parse_moves("DRDR")) == parse_moves("DR")
}

test "when the goal is too far, the way rejoins the recorded route" {
  room = lesson(1)
  expect find_way(room, after(room, "UU"), 20) == :solved(parse_moves("DDRDRDR"))
}

test "a hint gives up when neither its search nor a walk gets anywhere" {
  room = lesson(1)
  expect find_way(room, after(room, "DRDRR"), 2) == :too_far
}

test "a way that's found clears the room" (wandering: [Direction; 12]) {
  room = lesson(2)
  layout = replay(room.floor, room.start, wandering).layout
  :solved(way) = find_way(room, layout, 200) else return
  expect is_clear(replay(room.floor, layout, way).layout, room.pads)
}

test "a way is never blocked, whether it's direct or rejoins the recorded route" {
  room = room_for(RoomId { zone: each(:training, :dock), number: each(1..=5) })
  for done in 0..room.solution.size {
    for stray in Direction.all {
      layout = replay(room.floor, room.start, room.solution[..done] + [stray]).layout
      :solved(way) = find_way(room, layout, 30) else continue
      end = replay(room.floor, layout, way)
      expect end.moves == way and is_clear(end.layout, room.pads)
    }
  }
}

// The player has left two like crates in each other's places, nine moves from the recorded route.
test "a way is found when like crates have changed places" {
  set_time_limit(120s)
  room = room_for(RoomId { zone: :stockroom, number: 46 })
  layout = after(room, "DUDDLRLDDLUDULULRURR")
  :solved(way) = find_way(room, layout, 60000) else panic("the hint found no way")
  expect is_clear(replay(room.floor, layout, way).layout, room.pads)
}

// The same picture, with its crates listed in another order.
fn reordered(layout: Layout, seed: Int) -> Layout {
  var rng = random.new(seed), crates = copy layout.crates, other = Layout(layout.keeper)
  rng.shuffle(edit crates)
  for crate in crates { other.add(crate) }
  other
}

test "positions that look the same get the same hint" (
  progress: u8,
  wandering: [Direction; 4],
  limit: u8,
  seed: Int,
) {
  room = lesson(each(2, 3, 5))
  moves = room.solution[..Int(progress) % room.solution.size] + wandering
  layout = replay(room.floor, room.start, moves).layout
  expect find_way(room, reordered(layout, seed), limit) == find_way(room, layout, limit)
}

test "a way is found after a long walk that moved no crate" {
  set_time_limit(120s)
  room = room_for(RoomId { zone: :snakepit, number: 65 })
  layout = after(room, "LDLLUULUUURRRR")
  expect layout.crates == room.start.crates
  :solved(way) = find_way(room, layout, 60000) else panic("the hint found no way")
  expect is_clear(replay(room.floor, layout, way).layout, room.pads)
}

// A walk can always be retraced, so the size of the search is no excuse.
test "no walk from the recorded route leaves a player without a hint" {
  set_time_limit(120s)
  room = room_for(RoomId { zone: each(:training, :dock, :snakepit), number: each(1..=4) })
  for waypoint in layouts_along(room.floor, room.start, room.solution) {
    for _, walk in walks.reach(room.floor, waypoint) {
      layout = replay(room.floor, waypoint, walk).layout
      for limit in [1, 30] {
        :solved(way) = find_way(room, layout, limit) else panic("the hint found no way")
        end = replay(room.floor, layout, way)
        expect end.moves == way and is_clear(end.layout, room.pads)

        // The arrows find their place by the layout, so they mustn't pass through one twice.
        expect Set.of(layouts_along(room.floor, layout, way)).size == way.size
      }
    }
  }
}

// Every way to clear the room in its perfect count, found by trying each run of moves.
fn perfect_ways(room: Room) -> List<Attempt> {
  var attempts: List<Attempt> = [Attempt(room.floor, room.start)]
  for _ in room.solution {
    attempts = attempts.flat_map(attempt => Direction.all.filter_map(direction => {
      var next = copy attempt
      if next.step(direction).moves() { next } else { none }
    }))
  }

  attempts.filter(attempt => is_clear(attempt.layout, room.pads))
}

test "each perfect way with a bent chain can be the solution, and hints then keep to it" {
  set_time_limit(120s)
  (zone, number) = each((zones.Zone.training, 1), (:dock, 11), (:dock, 13), (:dock, 40))
  room = room_for(RoomId { zone, number })
  ways = perfect_ways(room)
  expect ways.size > 1
  for way in ways {
    expect (room.with_solution(way.moves) is not none) == (way.tally.bends > 0)
    own = room.with_solution(way.moves) else continue
    for done, layout in layouts_along(room.floor, room.start, way.moves) {
      expect find_way(own, layout, 60000) == :solved(way.moves[done..])
    }
  }
}

// A hint goes on showing at each position of its way, so each has to agree with the solution.
test "wherever a hint's way is on the solution, the rest of it is the rest of the solution" {
  set_time_limit(120s)
  (zone, number) = each((zones.Zone.training, 1), (:dock, 11), (:dock, 13), (:dock, 40))

  // The smaller limits make it search for the solution, or walk back to it, and not for the goal.
  limit = each(1, 30, 2000)
  room = room_for(RoomId { zone, number })
  for own in perfect_ways(room).filter_map(way => room.with_solution(way.moves)) {
    waypoints = layouts_along(own.floor, own.start, own.solution)
    for waypoint in waypoints {
      for stray in "U D L R UU UL UR DD DL DR LU LD LL RU RD RR".words() {
        asked_at = replay(own.floor, waypoint, parse_moves(stray)).layout
        :solved(way) = find_way(own, asked_at, limit) else continue
        expect is_clear(replay(own.floor, asked_at, way).layout, own.pads)
        for at, layout in layouts_along(own.floor, asked_at, way) {
          done = waypoints.find_where(it => are_alike(it, layout)) else continue
          expect way[at..] == own.solution[done..]
        }
      }
    }
  }
}
