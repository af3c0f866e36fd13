import ./grid { Edge, Point }
import ./model { Scribble, loop_of }
import ./overlay { overlay }

fn traced(layers: [List<Edge>]) -> List<Text> {
  outlines(overlay(layers)[0].region).map(spots => spots.map(spot => "{spot}").join(" "))
}

test "an outline leaves out straight joints, and goes around holes" {
  expect traced([loop_of("0,0 1,0 3,0 3,3 0,3") + loop_of("1,1 1,2 2,1")])
    == ["0,0 3,0 3,3 0,3", "1,1 1,2 2,1"]
}

test "a corner can be in the middle of a square" {
  expect traced([loop_of("0,0 1,0 0,1"), loop_of("0,0 1,0 1,1")]) == ["0,0 0.5,0.5 0,1"]
}

fn patches_of(places: Scribble) -> List<Region> {
  overlay([model.edges_through(model.scribbled(places))]).map(patch => patch.region)
}

test "the outlines wind once around the region, and around nothing else" (places: Scribble) {
  for region in patches_of(places) {
    // The model has only whole corners, so this draws the outlines four times as large.
    edges = outlines(region)
      .flat_map(spots => model.edges_through(spots.map(spot => Point { x: spot.x, y: spot.y })))
    for spot in model.triangles(-1, 5) {
      expect model.winding(edges, Spot { x: 4 * spot.x, y: 4 * spot.y }) == Int(region.has(spot))
    }
  }
}

test "two octagons overlap just when they share a triangle" (first: Scribble, second: Scribble) {
  spots = model.triangles(0, 4)
  for a in patches_of(first).flat_map(region => region.trapezoids) {
    for b in patches_of(second).flat_map(region => region.trapezoids) {
      // A trapezoid that ends in the middle of a square may hold half of a triangle.
      if [a.top, a.bottom, b.top, b.bottom].any(y => y % 4 != 0) { continue }
      expect Octagon.around(a.vertices()).overlaps(Octagon.around(b.vertices()))
        == spots.any(spot => a.has(spot) and b.has(spot))
    }
  }
}
