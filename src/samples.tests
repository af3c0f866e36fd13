// Puzzles that several modules' tests use.
import ./arrangement
import ./booklet
import ./puzzle { Placement, Puzzle }

pub const tangram = """
  piece large1 large2 0,0 4,0 2,2
  piece medium 0,0 2,0 0,2
  piece small1 small2 0,0 2,0 1,1
  piece diamond 1,0 2,1 1,2 0,1
  piece slant 0,0 2,0 3,1 1,1
  """

// It has no line for flips, so that a test can add its own.
pub const tangram_square = "{tangram}\npicture square {rectangle(4, 4)}"

pub const pentominoes = """
  piece F 1,0 3,0 3,1 2,1 2,3 1,3 1,2 0,2 0,1 1,1
  piece I 0,0 5,0 5,1 0,1
  piece L 0,0 1,0 1,3 2,3 2,4 0,4
  piece N 0,0 2,0 2,1 4,1 4,2 1,2 1,1 0,1
  piece P 0,0 2,0 2,2 1,2 1,3 0,3
  piece T 0,0 3,0 3,1 2,1 2,3 1,3 1,1 0,1
  piece U 0,0 1,0 1,1 2,1 2,0 3,0 3,2 0,2
  piece V 0,0 1,0 1,2 3,2 3,3 0,3
  piece W 0,0 1,0 1,1 2,1 2,2 3,2 3,3 1,3 1,2 0,2
  piece X 1,0 2,0 2,1 3,1 3,2 2,2 2,3 1,3 1,2 0,2 0,1 1,1
  piece Y 0,1 1,1 1,0 2,0 2,1 4,1 4,2 0,2
  piece Z 0,0 2,0 2,2 3,2 3,3 1,3 1,1 0,1
  """

// Three of the tetrominoes.
pub const bent_fours = """
  piece t 0,0 3,0 3,1 2,1 2,2 1,2 1,1 0,1
  piece l 0,0 1,0 1,2 2,2 2,3 0,3
  piece s 1,0 3,0 3,1 2,1 2,2 0,2 0,1 1,1
  """

// These shapes have no names, so each can be a piece or a picture.
pub const ring = "{rectangle(3, 3)}{hole(1, 1, 1, 1)}"
pub const slant = "0,0 1,0 2,1 1,1"
pub const mirrored_slant = "1,0 2,0 1,1 0,1"

// Returns the puzzle for a booklet's first picture.
pub fn puzzle_of(text: Str) -> Puzzle {
  book = booklet.parse(text) catch e { panic("line {e.line else 0}: {e.message}") }
  book.puzzle(book.pictures[0])
}

// Returns the placements in an arrangement that has no mistakes in its text.
pub fn placements_of(puzzle: Puzzle, text: Str) -> List<Placement> {
  arrangement.parse(puzzle, text) catch e { panic("line {e.line else 0}: {e.message}") }
}

// Returns a booklet's line for several of the same piece.
pub fn copies(count: Size, name: Str, corners: Str) -> Text {
  "piece {List.filled_by(count, at => "{name}{at}").join(" ")} {corners}\n"
}

pub fn rectangle(width: Int, height: Int) -> Text { "0,0 {width},0 {width},{height} 0,{height}" }

// Returns a line break, and a booklet's line for an upright hole.
pub fn hole(x: Int, y: Int, width: Int, height: Int) -> Text {
  "\nhole {x},{y} {x + width},{y} {x + width},{y + height} {x},{y + height}"
}
