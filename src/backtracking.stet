// Walks through a puzzle's positions, one move at a time. It backs out of a position when all its
// moves have been tried, when it's a known dead end, or when the pruner gives up on it.
import ./board { Undo }
import ./dead_ends { DeadEnds }
import ./position { Position }
import ./pruning { Pruner }
import ./stock { Move }

// A move that has been made, and the others for the same corner that are still to be tried.
data Choice { undo: Undo, untried: List<Move>, steps_before: Int }

pub type Backtracker {
  pub readonly position: Position,
  // The choices that led to the position, and its own moves that are still to be tried.
  choices: List<Choice> = [],
  untried: List<Move> = [],
  pub readonly steps: Int = 0,
  steps_at_last_solution: Int = 0,
  dead_ends: DeadEnds = DeadEnds.new(),
  pruner: Pruner,
}

pub fn Backtracker.new(take start: Position) -> Backtracker {
  Backtracker { pruner: Pruner.new(start), position: start }
}

// Finds the next move to make, backing up as far as that takes. Returns false if there's none left.
pub fn Backtracker.find_move(edit self) -> Bool {
  is_open = not @position.has_every_piece_down()
    and not @dead_ends.has(@position.board.corners, @position.left)
  if is_open { @untried = @position.moves() }
  not @untried.is_empty() or @back_up()
}

// Makes the move that `find_move` has just found.
pub fn Backtracker.step(edit self) {
  undo = @position.make(@untried.remove(0))
  @choices.push(Choice { undo, untried: replace(edit @untried, []), steps_before: @steps })
  @steps += 1
  if @position.has_every_piece_down() { @steps_at_last_solution = @steps }
}

// Goes back to the nearest position that has a move worth trying. Returns false if none has.
fn Backtracker.back_up(edit self) -> Bool {
  // The first position that this leaves had no moves, so it isn't worth remembering.
  var had_moves = false
  loop {
    last = @choices.pop() else return false
    if had_moves { @remember_if_dead_end(last.steps_before) }
    had_moves = true

    @position.take_back(take last.undo)
    if not last.untried.is_empty() and not @pruner.gives_up_on(@position, @steps) {
      @untried = take last.untried
      return true
    }
  }
}

// The walk is done with the position, which it set out for after `steps_before` steps.
fn Backtracker.remember_if_dead_end(edit self, steps_before: Int) {
  if @steps_at_last_solution > steps_before { return }
  @dead_ends.add(@position.board.corners, @position.left, @steps - steps_before)
}
