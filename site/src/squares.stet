// All that can be on one square of a drawing.
import ./crates { Spin }

pub type Piece = keeper | crate(Spin?)

// `mark` stands for the square in a drawing's text, and `letter` in a link.
pub table Square          | mark: u8 | letter: u8 | has_pad: Bool | piece: Piece? {
  wall                    | '#'      | 'w'        | false         | none
  floor                   | '.'      | 'f'        | false         | none
  pad                     | '_'      | 'p'        | true          | none
  keeper                  | '@'      | 'k'        | false         | Piece.keeper
  keeper_on_pad           | '+'      | 'K'        | true          | Piece.keeper
  plain                   | 'o'      | 'o'        | false         | Piece.crate(none)
  plain_on_pad            | 'O'      | 'O'        | true          | Piece.crate(none)
  clockwise               | 'r'      | 'r'        | false         | Piece.crate(Spin.clockwise)
  clockwise_on_pad        | 'R'      | 'R'        | true          | Piece.crate(Spin.clockwise)
  counterclockwise        | 'l'      | 'l'        | false         | Piece.crate(Spin.counterclockwise)
  counterclockwise_on_pad | 'L'      | 'L'        | true          | Piece.crate(Spin.counterclockwise)
}

pub fn Square.from_mark(mark: u8) -> Square? { Square.all.first_where(it => it.mark == mark) }

pub fn Square.from_letter(letter: u8) -> Square? {
  Square.all.first_where(it => it.letter == letter)
}

pub fn Square.has_keeper(self) -> Bool { @piece == Piece.keeper }

pub fn Square.has_crate(self) -> Bool { @piece is some(:crate(_)) }

// The square of floor that has just these things on it.
pub fn Square.holding(piece: Piece?, has_pad: Bool) -> Square {
  claim result != :wall and result.piece == piece and result.has_pad == has_pad

  Square.all.first_where(it => it != :wall and it.piece == piece and it.has_pad == has_pad)
    else panic("the table has every such square")
}
