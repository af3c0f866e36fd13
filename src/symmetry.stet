// The turns and mirror images that take a shape onto itself.
import ./exact_cover { depth }
import ./grid { Edge, Point, Pose }
import ./region { AnySpot }
import ./shape { Shape }

// The pose is applied first, and then the shift.
pub data Symmetry { pose: Pose = Pose {}, shift: Point = Point { x: 0, y: 0 } }

pub fn Symmetry.apply(self, edges: [Edge]) -> List<Edge> {
  edges.map(edge => edge.moved(@pose, @shift))
}

// Leaves out the one that moves nothing. Mirror images count even if no piece may be flipped.
pub fn all_of(shape: Shape) -> List<Symmetry> {
  claim every each in result {
    every spot: AnySpot {
      depth(each.apply(shape.edges), spot) == depth(shape.edges, spot)
    }
  }

  // A symmetry takes the shape's frame onto itself too, which leaves just one shift for each pose.
  grid.poses(allows_flips: true)
    .filter(pose => pose != Pose {})
    .map(pose => Symmetry {
      pose,
      shift: shape.frame.top_left.minus(shape.frame.posed(pose).top_left),
    })
    .filter(each => exact_cover.adds_up([each.apply(shape.edges)], shape.edges))
}
