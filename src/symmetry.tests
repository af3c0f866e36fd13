import ./brute_force
import ./random_puzzles
import ./samples { puzzle_of, rectangle, ring, slant }

// Counts the one that moves nothing too.
fn count(corners: Str) -> Int {
  all_of(puzzle_of("piece any 0,0 1,0 0,1\npicture p {corners}").picture.shape).size + 1
}

test "mirrors can be straight or diagonal, and a shape can have turns but no mirror" {
  expect count(rectangle(3, 3)) == 8
  expect count(rectangle(3, 2)) == 4
  expect count("0,1 1,0 2,1") == 2
  expect count("0,0 1,0 0,1") == 2
  expect count(slant) == 2
  expect count("0,0 2,0 1,1 0,1") == 1
}

test "a symmetry has to match holes and separate parts" {
  expect count(ring) == 8
  expect count("{rectangle(4, 4)}\nhole 1,1 2,1 2,2 1,2") == 2
  expect count("{rectangle(1, 1)}\npart 2,0 3,0 3,1 2,1") == 4
  expect count("{rectangle(1, 1)}\npart 2,1 3,1 3,2 2,2") == 2
}

test "a shape's symmetries don't depend on how it's typed, or where it is" {
  expect count("0,0 1,0 3,0 3,3 0,3") == 8
  expect count("0,0 3,0 9,0 3,0 3,3 0,3") == 8
  expect count("0,0 3,0 0,3\npart 3,0 3,3 0,3") == 8
  expect count("-100000000,-99999999 99999999,-99999999 99999999,100000000 -100000000,100000000")
    == 8
}

// Returns how many symmetries there are.
fn compare_with_brute_force(seed: Int) -> Int {
  sample = random_puzzles.symmetrical_sample(seed)
  found = all_of(puzzle_of(sample.booklet).picture.shape)
  expect [Pose {}] + found.map(each => each.pose) == brute_force.symmetries(sample.silhouette)
  found.size + 1
}

test "the symmetries are just those that brute force finds" (seed: u32) {
  _ = compare_with_brute_force(seed)
}

test "the symmetrical samples have two, four and eight symmetries" {
  counts = List.filled_by(60, seed => compare_with_brute_force(seed))
  for wanted in [2, 4, 8] { expect counts.count(found => found == wanted) >= 3 }
}
