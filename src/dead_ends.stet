// Positions that have been searched to the end without a solution. Small pieces can fill the same
// space in a great many ways, and this saves searching what's left again for each of them.
import ./boundary { Corner }

// All that matters about a position: the corners of what's free, and the count of each kind of
// piece that's left. It's kept whole, since a clash of hashes would lose solutions.
data Remainder { corners: List<Corner>, left: List<Int> }

// Each position has the number of steps that it took to search.
pub type DeadEnds { capacity: Int, positions: Map<Remainder, Int> = Map(), size: Int = 0 }

// Once it holds `capacity` corners and counts, it forgets the cheaper half. That can slow the
// search down, but can't change its solutions. The default takes a few hundred megabytes.
pub fn DeadEnds.new(capacity: Int = 8_000_000) -> DeadEnds { DeadEnds { capacity } }

pub fn DeadEnds.has(self, corners: [Corner], left: [Int]) -> Bool {
  @positions.has(Remainder { corners, left })
}

pub fn DeadEnds.add(edit self, corners: [Corner], left: [Int], steps: Int) {
  if @size >= @capacity { @forget_cheaper_half() }
  @positions[Remainder { corners, left }] = steps
  @size += corners.size + left.size
}

fn DeadEnds.forget_cheaper_half(edit self) {
  costs = @positions.values().sorted()
  median = costs[(costs.size - 1) / 2]
  @positions.retain((_, steps) => steps > median)
  @size = 0
  for position, _ in @positions { @size += position.corners.size + position.left.size }
}

test "a full memory makes room, but keeps what took longest to find" (costs: List<u8>, room: u8) {
  capacity = Int(room) % 8 + 2
  var dead_ends = DeadEnds.new(capacity)
  for at, cost in costs {
    dead_ends.add([], [at], cost)
    expect dead_ends.has([], [at]) and not dead_ends.has([], [at + 1])
    expect dead_ends.positions.size == dead_ends.size and dead_ends.size <= capacity
  }

  for at, cost in costs {
    if costs.count(other => other >= cost) == 1 { expect dead_ends.has([], [at]) }
  }
}
