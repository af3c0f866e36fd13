// Pieces that are down can cut what's free into separate rooms, as when one plugs a narrow neck.
// A piece is joined along its edges, so it lies in just one room.
import ./overlay { overlay }
import ./puzzle { Placement, Puzzle }

// Returns true only if `placed` can't be finished, because no choice of the other pieces has the
// area of some room. It has to be free of faults, apart from being incomplete.
pub fn has_misfit(puzzle: Puzzle, placed: [Placement]) -> Bool {
  rooms = overlay([puzzle.free_outline(placed)])
  if rooms.size < 2 { return false }

  spare = puzzle.unused_pieces(placed).map(piece => puzzle.pieces[piece].shape.region.area())
  possible = totals(spare.map(area => area.square_spots)) else return false
  rooms.any(room => not possible.has(room.region.area().square_spots))
}

// Working out more totals than this would take longer than it's likely to save.
const max_totals = 10_000

// Returns each total that some of the areas add up to, or none if there are too many.
fn totals(areas: [i128]) -> Set<i128>? {
  var found = Set<i128>()
  found.add(0)
  for alike in areas.sorted().chunks_by(area => area) {
    for total in found.keys() {
      for count in 1..=alike.size { found.add(total + alike[0] * count) }
      if found.size > max_totals { return none }
    }
  }

  found
}
