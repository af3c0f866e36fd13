import ./random_puzzles
import ./samples { copies, placements_of, puzzle_of, rectangle }
import ./searches { parts_of_solutions }

test "a room has to have the area of some of the pieces that are left" {
  pieces = "piece dot {rectangle(1, 1)}\n{copies(2, "bar", rectangle(3, 1))}"
  puzzle = puzzle_of("{pieces}picture p {rectangle(7, 1)}")
  x = each(0..7)
  placed = placements_of(puzzle, "dot at {x},0")
  expect has_misfit(Position.new(puzzle, placed)) == (x % 3 != 0)
}

test "no part of a solution has a misfit" (seed: u32, down: u8) {
  puzzle = puzzle_of(random_puzzles.sample(seed).booklet)
  for placed in parts_of_solutions(puzzle, down, most: 10) {
    expect not has_misfit(Position.new(puzzle, placed))
  }
}

type Areas = List<u8> where it.size <= 8

test "the possible totals are those of every choice of areas" (sizes: Areas) {
  areas = sizes.map(size => i128(size % 9) + 1)
  var expected = Set<i128>()
  for choice in 0..(1 << areas.size) {
    var total: i128 = 0
    for at, area in areas { total += area * ((choice >> at) & 1) }
    expected.add(total)
  }

  expect totals(areas) == expected
}

test "too many totals are no reason to give up on a picture" {
  bars = List.filled_by(20, at => "piece bar{at} {rectangle(1 << at, 1)}\n").join("")
  puzzle = puzzle_of("{bars}picture p {rectangle((1 << 20) - 1, 1)}")
  placed = placements_of(puzzle, "bar0 at {1 << 19},0")
  expect not has_misfit(Position.new(puzzle, placed))
}
