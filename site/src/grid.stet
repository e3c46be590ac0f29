// The squares of a room, and the four ways to go between them.

// On the screen x grows to the right, and y grows downward.
pub table Direction | dx: Int | dy: Int | letter: Char {
  up                | 0       | -1      | 'U'
  right             | 1       | 0       | 'R'
  down              | 0       | 1       | 'D'
  left              | -1      | 0       | 'L'
}

pub fn Direction.opposite(self) -> Direction {
  claim result.dx == -@dx and result.dy == -@dy

  Direction.all[(Int(self) + 2) % 4]
}

pub data Cell { x: Int, y: Int }

pub fn Cell.next(self, direction: Direction) -> Cell {
  claim match direction {
    :up => result.x == @x and result.y == @y - 1
    :right => result.x == @x + 1 and result.y == @y
    :down => result.x == @x and result.y == @y + 1
    :left => result.x == @x - 1 and result.y == @y
  }

  Cell { x: @x + direction.dx, y: @y + direction.dy }
}

// The squares that can be stood on. Everything else is wall, however far away it is.
pub type Floor { pub readonly width: Size, pub readonly height: Size, open: List<Bool> }
  claim @open.size == @width * @height

// Makes a floor that is solid wall.
pub fn Floor.new(width: Size, height: Size) -> Floor {
  claim result.width == width and result.height == height
  claim every cell: Cell { result.is_wall(cell) }

  Floor { width, height, open: List.filled(width * height, false) }
}

pub fn Floor.contains(self, cell: Cell) -> Bool { 0 <= cell.x < @width and 0 <= cell.y < @height }

// Numbers the squares in reading order, from 0.
pub fn Floor.index(self, cell: Cell) -> Int { cell.y * @width + cell.x }

// No two squares have the same number.
pub proof fn indexes_differ(floor: Floor, a: Cell, b: Cell) {
  require floor.contains(a) and floor.contains(b)

  claim if floor.index(a) == floor.index(b) { a == b }
}

pub fn Floor.is_open(self, cell: Cell) -> Bool {
  claim if result { 0 <= cell.x < @width and 0 <= cell.y < @height }

  @contains(cell) and @open[@index(cell)]
}

pub fn Floor.is_wall(self, cell: Cell) -> Bool {
  claim result != @is_open(cell)

  not @is_open(cell)
}

pub fn Floor.set_open(edit self, cell: Cell, is_open: Bool) {
  require @contains(cell)
  claim @width == old @width and @height == old @height
  claim every square: Cell {
    @is_open(square) == (if square == cell { is_open } else { (old self).is_open(square) })
  }

  @open[@index(cell)] = is_open
}

// Every square, wall or not, in reading order.
pub fn Floor.cells(self) -> List<Cell> {
  claim result.size == @width * @height
  claim every i, cell in result { @contains(cell) and @index(cell) == i }

  List.filled_by(@width * @height, i => Cell { x: i % @width, y: i / @width })
}

pub fn Floor.open_cells(self) -> List<Cell> { @cells().filter(cell => @is_open(cell)) }

// Writes moves as letters, such as "UURD".
pub fn spell_moves(moves: [Direction]) -> Text {
  claim result.bytes == moves.map(move => u8(move.letter))

  var letters = ""
  for move in moves { letters.push(u8(move.letter)) }
  letters
}

// Returns none if any letter isn't a move.
pub fn read_moves(letters: Str) -> List<Direction>? {
  claim if result is some(moves) { letters.bytes == moves.map(move => u8(move.letter)) }
  claim (result is none) == any letter in letters.bytes { move_for(letter) is none }

  var moves = List<Direction>()
  for letter in letters.bytes { moves.push(try move_for(letter)) }
  moves
}

fn move_for(letter: u8) -> Direction? { Direction.all.first_where(it => u8(it.letter) == letter) }

// This is for letters that are written in the source.
pub fn parse_moves(letters: Str) -> List<Direction> {
  read_moves(letters) else panic("that isn't a move")
}

pub proof fn moves_read_back(moves: [Direction]) { claim read_moves(spell_moves(moves)) == moves }
