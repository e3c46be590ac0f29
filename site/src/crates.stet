// A single crate, and what its wheel does to a shove.
import ./grid { Cell, Direction }

// A clockwise wheel swerves to the right of the shove, and a counterclockwise one to the left.
pub type Spin = clockwise | counterclockwise

pub fn Spin.reversed(self) -> Spin {
  claim result != self

  if self == :clockwise { :counterclockwise } else { :clockwise }
}

// A plain crate has no spin.
pub data Crate { at: Cell, spin: Spin? = none }

// Returns the way that a crate with this spin goes when it's shoved.
pub fn swerve(shove: Direction, spin: Spin?) -> Direction {
  // The table below is checked against the rotation of a vector by 90 degrees.
  claim if spin is none { result == shove }
  claim if spin == :clockwise { result.dx == -shove.dy and result.dy == shove.dx }
  claim if spin == :counterclockwise { result.dx == shove.dy and result.dy == -shove.dx }

  if spin is some(wheel) { quarter_turn(shove, wheel) } else { shove }
}

table quarter_turn(shove: Direction, spin: Spin) -> Direction {
  :up    | :clockwise        => :right
  :right | :clockwise        => :down
  :down  | :clockwise        => :left
  :left  | :clockwise        => :up
  :up    | :counterclockwise => :left
  :left  | :counterclockwise => :down
  :down  | :counterclockwise => :right
  :right | :counterclockwise => :up
}
