import ./search { solve }
import ./zones

test "every lesson has a room number" { expect all.size == zones.lesson_count }

test "a lesson's solution is a shortest one" {
  lesson = all[each(0..zones.lesson_count)]
  room = lesson.room()
  :solved(way) = solve(room.floor, room.pads, room.start, 100000) else panic("it can be solved")
  expect way.size == room.solution.size
}
