import ./model { Scribble, loop_of }

fn summary(layers: [List<Edge>]) -> List<Text> {
  overlay(layers).map(patch => {
    covers = patch.covers.map(cover => "{cover.layer}:{cover.depth}").join(" ")
    "{covers} area {patch.region.area()}"
  })
}

test "two diagonals that cross in the middle of a square leave quarters" {
  expect summary([loop_of("0,0 1,0 0,1"), loop_of("0,0 1,0 1,1")])
    == ["0:1 area 0.25", "0:1 1:1 area 0.25", "1:1 area 0.25"]
}

test "parts that only meet at a point are separate patches" {
  expect summary([loop_of("0,0 2,0 1,1") + loop_of("1,1 2,2 0,2")]) == ["0:1 area 1", "0:1 area 1"]
}

test "a ring is one patch" {
  expect summary([loop_of("0,0 3,0 3,3 0,3") + loop_of("1,1 1,2 2,2 2,1")]) == ["0:1 area 8"]
}

test "the largest square has an exact area" {
  square =
    loop_of("-100000000,-100000000 100000000,-100000000 100000000,100000000 -100000000,100000000")
  expect summary([square]) == ["0:1 area 40000000000000000"]
}

type Scribbles = List<Scribble> where it.size <= 3

test "each triangle is in one patch, which has the model's depths" (scribbles: Scribbles) {
  layers = scribbles.map(places => model.edges_through(model.scribbled(places)))
  patches = overlay(layers)
  spots = model.triangles(-1, 5)
  for spot in spots {
    covers = List
      .filled_by(layers.size, layer => Cover { layer, depth: model.winding(layers[layer], spot) })
      .filter(cover => cover.depth != 0)
    found = patches.filter(patch => patch.region.has(spot)).map(patch => patch.covers)
    if covers.is_empty() { expect found.is_empty() } else { expect found == [covers] }
  }

  for patch in patches {
    expect patch.region.area().square_spots == 4 * spots.count(spot => patch.region.has(spot))
  }
}
