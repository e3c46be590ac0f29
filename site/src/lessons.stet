// The training rooms, which are drawn by hand. sketches.stet has the key to the drawings.
import ./grid { parse_moves }
import ./rooms { Room }
import ./sketches

pub data Lesson { title: Text, advice: Text, drawing: Text, solution: Text }

pub const all: List<Lesson> = [
  Lesson {
    title: "One good shove",
    advice: "Get every crate onto a yellow pad. The dotted line shows where a push will go, so push right and watch it snake.",
    drawing: """
      ###########
      ##.......##
      #..ROR._..#
      #..O.O.O..#
      #@oL.LOL..#
      #.........#
      ##..oO_..##
      ###########
      """,
    solution: "RDRDR",
  },
  Lesson {
    title: "Left and right",
    advice: "A wheel never goes the way it's shoved. An orange one swerves to the right of the shove, and a blue one to the left.",
    drawing: """
      ########
      #._..###
      #.O....#
      #.r..l_#
      #..@...#
      ########
      """,
    solution: "ULRURRD",
  },
  Lesson {
    title: "The rub",
    advice: "Shove a wheel against a wall and it rubs past, which reverses its spin. After that it needs a shove from the other side.",
    drawing: """
      #######
      ##r...#
      #..O..#
      #.._..#
      #@...##
      #######
      """,
    solution: "UURUDDRRUUL",
  },
  Lesson {
    title: "Full circle",
    advice: "A chain can come all the way round to the square that you're leaving. Then the whole ring turns at once.",
    drawing: """
      #######
      #.....#
      #._oR.#
      #.O#O.#
      #@ROR.#
      #.....#
      #######
      """,
    solution: "UURR",
  },
  Lesson {
    title: "Tied in a knot",
    advice: "A chain that runs into its own side jams, and none of it moves. Take a crate out of the knot first.",
    drawing: """
      #######
      ##....#
      #@oOR.#
      #..RR.#
      #.._..#
      #....##
      #######
      """,
    solution: "DRRLLUR",
  },
  Lesson {
    title: "The missing link",
    advice: "The pads trace a snake, but one crate has strayed from it. Mend the chain before you set it off.",
    drawing: """
      ##########
      #...@..###
      #.o.ROR..#
      #..._.O..#
      #..oL.O._#
      ##....LOL#
      ##########
      """,
    solution: "LLDLDRRLDR",
  },
]

pub fn Lesson.room(self) -> Room {
  sketch = sketches.parse(@drawing)
  Room.checked(sketch.floor, sketch.pads, sketch.layout, parse_moves(@solution))
    else panic("a lesson's solution doesn't work")
}
