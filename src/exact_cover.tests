import ./grid { Frame }
import ./model { loop_of }
import ./overlay { enclosed }

test "a wrong account of what's inside an outline is refused" {
  square = Trapezoid.of(Frame.around([Point { x: 0, y: 0 }, Point { x: 1, y: 1 }]))
  edges = loop_of("0,0 1,0 0,1")
  (inside, rest) = (enclosed(edges), enclosed(loop_of("1,0 1,1 0,1")))
  expect winds_once(edges, inside, rest, square)
  expect not winds_once(edges, rest, inside, square)
  expect not winds_once(grid.reversed(edges), inside, rest, square)

  // An outline that goes around twice is refused, even if a trapezoid that's inside out makes up
  // for it.
  half = inside.trapezoids[0]
  twice = Region { trapezoids: [half, half] }
  inside_out = Trapezoid { ..half, left: half.right, right: half.left }
  expect not winds_once(edges + edges, twice, rest, square)
  expect not winds_once(
    edges + edges,
    twice,
    Region { trapezoids: rest.trapezoids + [inside_out] },
    square,
  )
}
