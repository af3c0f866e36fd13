// What it takes to be a solution. Only this module can make one, so the rest of the program can't
// show or count an arrangement that hasn't passed.
import ./exact_cover { covers, depth }
import ./grid { Edge }
import ./motion { is_single }
import ./puzzle { Placement, Puzzle }
import ./region { AnySpot }

// Each placement has its edges beside it.
pub type Solution { pub readonly placements: List<Placement>, pub readonly edges: List<List<Edge>> }

pub spec fn uses_each_piece_once(puzzle: Puzzle, placements: [Placement]) -> Bool {
  placements.all(each => each.piece < puzzle.pieces.size)
    and every piece in 0..puzzle.pieces.size { placements.count(each => each.piece == piece) == 1 }
}

pub fn Solution.of(puzzle: Puzzle, placements: [Placement]) -> Solution? {
  claim if result is some(solution) {
    solution.placements == placements
      and solution.edges.size == placements.size
      and every at, each in placements {
        solution.edges[at] == puzzle.pieces[each.piece].shape.placed(each.pose, each.at)
      }
  }

  claim if result is not none { uses_each_piece_once(puzzle, placements) }
  claim if result is not none and not puzzle.allows_flips {
    every each in placements { not each.pose.is_flipped }
  }

  claim if result is not none {
    every each in placements {
      not (each.pose.is_flipped and puzzle.pieces[each.piece].is_face_up)
    }
  }

  // There's no gap, no overlap and nothing outside: a spot in the silhouette is under one piece,
  // and any other spot is under none.
  claim if result is some(solution) {
    every spot: AnySpot {
      solution.edges.count(edges => depth(edges, spot) != 0)
        == Int(covers(puzzle.picture.shape.region, spot))
    }
  }

  claim if result is some(solution) {
    every spot: AnySpot {
      solution.edges.sum(edges => depth(edges, spot)) == depth(puzzle.picture.shape.edges, spot)
    }
  }

  if placements.any(each => each.piece >= puzzle.pieces.size) { return none }
  if puzzle.times_used(placements).any(times => times != 1) { return none }
  if placements.any(each => not puzzle.permits(each)) { return none }

  edges = placements.map(each => puzzle.edges_of(each))
  if not exact_cover.adds_up(edges, puzzle.picture.shape.edges) { return none }

  // No piece counts twice or negatively anywhere, so the sum of their depths is how many are there.
  prove every each in edges { is_single(each) }

  Solution { placements, edges }
}
