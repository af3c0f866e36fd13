import ./model { Scribble }

fn sketch(corners: Str) -> Sketch {
  Sketch.new(corners.words().map(word => Point.parse(word) catch _ { panic("a bad corner") }))
}

fn area(of: Sketch) -> Text { "{of.finish().region.area()}" }

test "an outline may go either way, and may end where it began" {
  expect area(sketch(each("0,0 3,0 0,3", "0,3 3,0 0,0", "0,0 3,0 0,3 0,0"))) == "4.5"
}

test "an outline may touch itself, and a spur with no width is no part of it" {
  expect area(sketch("0,0 2,0 1,1 2,2 0,2 1,1")) == "2"
  spurred = sketch("0,0 2,0 2,2 0,2 0,1 5,1 0,1").finish()
  expect spurred.region == sketch("0,0 2,0 2,2 0,2").region and spurred.frame.width() == 2
}

test "a bad outline is refused" {
  expect sketch("0,0 1,0") fails :too_few_corners
  expect sketch("0,0 2,0 0,1") fails :off_the_grid(Point { x: 2, y: 0 }, Point { x: 0, y: 1 })
  expect sketch("0,0 1,0 2,0") fails :no_area
  expect sketch("0,0 1,1 1,0 0,1") fails :crosses_itself
  expect sketch("0,0 1,0 0,1 0,0 1,0 0,1") fails :crosses_itself
}

test "holes have to be inside, and parts outside" {
  ring = sketch("0,0 5,0 5,5 0,5").with_hole(sketch("1,1 4,1 4,4 1,4"))
  expect area(ring) == "16" and ring.finish().is_joined()
  expect ring.with_hole(sketch(each("4,4 6,4 4,6", "2,2 3,2 2,3"))) fails :hole_sticks_out
  expect ring.with_part(sketch("4,4 6,4 4,6")) fails :part_overlaps
  expect ring.with_hole(ring) fails :no_area

  with_island = ring.with_part(sketch("2,2 3,2 2,3"))
  expect area(with_island) == "16.5" and not with_island.finish().is_joined()
  expect ring.with_part(sketch("5,0 6,0 5,1")).finish().is_joined()
  expect not ring.with_part(sketch("5,5 6,5 5,6")).finish().is_joined()
}

test "a piece is placed by the top left corner of what's left of it" {
  // The hole cuts off the left side.
  piece = sketch("0,0 3,0 3,1 0,1").with_hole(sketch("0,0 1,0 1,1 0,1"))
  placed =
    sketch_within(piece.finish().placed(Pose { turn: :quarter }, Point { x: 7, y: -2 }), :no_area)
  expect placed.finish().frame
    == Frame { top_left: Point { x: 7, y: -2 }, bottom_right: Point { x: 8, y: 0 } }
}

test "an accepted shape covers each triangle once or not at all, in every pose" (
  outline: Scribble,
  hole: Scribble,
  pose: Pose,
) {
  whole = Sketch.new(model.scribbled(outline)) catch _ { return }
  cut = (whole.with_hole(Sketch.new(model.scribbled(hole))) catch _ { whole }).finish()
  spots = model.triangles(-1, 5)
  for spot in spots {
    expect model.winding(cut.edges, spot) == Int(cut.region.has(spot))
  }

  placed = cut.placed(pose, Point { x: 0, y: 0 })
  depths = spots.map(spot => model.winding(placed, spot))
  expect depths.all(depth => depth is 0 | 1)
  expect depths.sum() == spots.count(spot => cut.region.has(spot))
}

// Every sketch has to pass the proved check, or `finish` would panic.
test "any holes and parts that are accepted make a shape" (first: Scribble, more: List<Scribble>) {
  var built = Sketch.new(model.scribbled(first)) catch _ { sketch("0,0 4,0 4,4 0,4") }
  for places in more {
    other = Sketch.new(model.scribbled(places)) catch _ { continue }
    built = built.with_hole(other) catch _ {
      built.with_part(other) catch _ { built }
    }
  }

  shape = built.finish()
  for spot in model.triangles(-1, 5) {
    expect model.winding(shape.edges, spot) == Int(shape.region.has(spot))
  }
}

test "an outline with an edge missing isn't a loop" {
  edges = model.loop_of("0,0 1,0 0,1")
  expect form_loops(edges) and not form_loops(edges[1..])
}
