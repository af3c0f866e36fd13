// Pieces that are down can cut what's free into separate rooms, as when one plugs a narrow neck.
// A piece is joined along its edges, so it lies in just one room.
import ./overlay { overlay }
import ./position { Position }

// Returns true only if the position can't be finished, because no choice of the pieces that are
// left has the area of some room.
pub fn has_misfit(position: Position) -> Bool {
  rooms = overlay([position.free_outline()])
  if rooms.size < 2 { return false }

  areas = position.areas_of_pieces_left().map(area => area.square_spots)
  possible = totals(areas) else return false
  rooms.any(room => not possible.has(room.region.area().square_spots))
}

// Working out more totals than this would take longer than it's likely to save.
const max_totals = 10_000

// Returns each total that some of the areas add up to, or none if there are too many.
fn totals(areas: [i128]) -> Set<i128>? {
  var found = Set<i128>()
  found.add(0)
  for alike in areas.sorted().chunks_by(area => area) {
    for total in found.keys() {
      for count in 1..=alike.size { found.add(total + alike[0] * count) }
      if found.size > max_totals { return none }
    }
  }

  found
}
