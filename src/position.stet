// Where a search stands: which pieces are down, what's still free, and which pieces are left.
import ./board { Board, Undo }
import ./grid { Edge }
import ./puzzle { Placement, Puzzle }
import ./region { Area }
import ./stock { Move, Stock }

pub type Position {
  pub readonly puzzle: read Puzzle,
  // The pieces that were down at the start, and the moves that have been made since.
  given: [Placement],
  made: List<Move> = [],
  pub readonly board: Board,
  // The pieces that weren't given, and how many of each kind are still left.
  pub readonly stock: Stock,
  pub readonly left: List<Int>,
}

// `given` has to be free of faults, apart from being incomplete.
pub fn Position.new(puzzle: Puzzle, given: [Placement]) -> Position {
  stock = Stock.new(puzzle, puzzle.unused_pieces(given))
  Position { puzzle, given, board: Board.new(puzzle, given), left: stock.counts(), stock }
}

pub fn Position.has_every_piece_down(self) -> Bool {
  @given.size + @made.size == @puzzle.pieces.size
}

// Returns the pieces that are down, in the order that they were put there.
pub fn Position.placements(self) -> List<Placement> { copy @given + @stock.placements(@made) }

pub fn Position.free_outline(self) -> List<Edge> { @puzzle.free_outline(@placements()) }

pub fn Position.areas_of_pieces_left(self) -> List<Area> {
  @puzzle.unused_pieces(@placements()).map(piece => @puzzle.pieces[piece].shape.region.area())
}

// Returns the ways to fill one corner. Each solution from here has exactly one of them.
pub fn Position.moves(self) -> List<Move> { @board.moves(@stock, @left) }

// The move has to be one of this position's.
pub fn Position.make(edit self, move: Move) -> Undo {
  @made.push(move)
  @left[move.kind] -= 1
  @board.place(@stock.stamps[move.stamp], move.shift)
}

// Takes back the move that was made last.
pub fn Position.take_back(edit self, take undo: Undo) {
  move = @made.pop() else panic("an undo comes from a move")
  @left[move.kind] += 1
  @board.lift(undo)
}
