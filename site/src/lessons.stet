// The training rooms, which are drawn by hand. squares.stet has the key to the drawings.
import ./grid { parse_moves }
import ./rooms { Room }
import ./search { solve }
import ./sketches

pub data Lesson { title: Text, advice: Text, drawing: Text, solution: Text }

pub const all: List<Lesson> = [
  Lesson {
    title: "One good shove",
    advice: "Get every crate onto a yellow pad. The dotted line shows where a push will go, so push right and watch it snake.",
    drawing: """
      ###########
      ##.......##
      #..ROR._..#
      #..O.O.O..#
      #@oL.LOL..#
      #.........#
      ##..oO_..##
      ###########
      """,
    solution: "RDRDR",
  },
  Lesson {
    title: "Left and right",
    advice: "A wheel never goes the way it's shoved. An orange one swerves to the right of the shove, and a blue one to the left.",
    drawing: """
      ########
      #._..###
      #.O....#
      #.r..l_#
      #..@...#
      ########
      """,
    solution: "ULRURRD",
  },
  Lesson {
    title: "The rub",
    advice: "Shove a wheel against a wall and it rubs past, which reverses its spin. After that it needs a shove from the other side.",
    drawing: """
      #######
      ##r...#
      #..O..#
      #.._..#
      #@...##
      #######
      """,
    solution: "UURUDDRRUUL",
  },
  Lesson {
    title: "Full circle",
    advice: "A chain can come all the way round to the square that you're leaving. Then the whole ring turns at once.",
    drawing: """
      #######
      #.....#
      #._oR.#
      #.O#O.#
      #@ROR.#
      #.....#
      #######
      """,
    solution: "UURR",
  },
  Lesson {
    title: "Tied in a knot",
    advice: "A chain that runs into its own side jams, and none of it moves. Take a crate out of the knot first.",
    drawing: """
      #######
      ##....#
      #@oOR.#
      #..RR.#
      #.._..#
      #....##
      #######
      """,
    solution: "DRRLLUR",
  },
  Lesson {
    title: "The missing link",
    advice: "The pads trace a snake, but one crate has strayed from it. Mend the chain before you set it off.",
    drawing: """
      ##########
      #...@..###
      #.o.ROR..#
      #..._.O..#
      #..oL.O._#
      ##....LOL#
      ##########
      """,
    solution: "LLDLDRRLDR",
  },
]

// The search is what lets a Room claim that no way is shorter. The last lesson's is the longest,
// and takes less than generating a room in the Vault.
pub fn Lesson.room(self) -> Room {
  sketch = sketches.parse(@drawing)
  solution = parse_moves(@solution)
  :solved(shortest) = solve(sketch.floor, sketch.pads, sketch.layout, 100000)
    else panic("a lesson is too hard to search")
  if shortest.size < solution.size { panic("a lesson has a shorter solution") }
  Room.checked(sketch.floor, sketch.pads, sketch.layout, solution)
    else panic("a lesson's solution doesn't work")
}
