// Numbers footprints, so that a solution is quick to compare and small to keep.
import ./boundary { Footprint }

// It's small, since a pattern is kept for each of what may be millions of groups.
pub type Number = u32

// Each footprint's number is its position.
pub type Numbers = Map<Footprint, Number>

pub spec fn is_numbering(numbers: Numbers) -> Bool {
  every footprint, number in numbers {
    number < numbers.size and numbers.keys()[number] == footprint
  }
}

// Returns the footprints' numbers, and gives one to each that's new.
pub fn number_all(edit numbers: Numbers, footprints: [Footprint]) -> List<Number> {
  proved require is_numbering(numbers)
  claim is_numbering(numbers)
  claim every footprint, number in old numbers { numbers.get(footprint) == number }
  claim result.size == footprints.size
  claim every at, each in footprints { numbers.get(each) == result[at] }

  var found = List<Number>()
  for each in footprints {
    found.push(numbers.get_or_insert(each, Number(numbers.size)))
  }

  found
}

// The numbers of a solution's footprints, sorted, so that nothing says which piece is which.
pub type Pattern = List<Number>

pub spec fn numbers_of(footprints: [Footprint], numbers: Numbers) -> [Number] {
  footprints.map(each => numbers.get(each) else 0)
}

pub spec fn is_pattern_of(pattern: [Number], footprints: [Footprint], numbers: Numbers) -> Bool {
  footprints.all(each => numbers.has(each))
    and pattern.is_sorted()
    and is_permutation(pattern, numbers_of(footprints, numbers))
}

// Two patterns are equal just if they stand for the same footprints, in any order.
pub proof fn agree(
  a: [Number],
  of_a: [Footprint],
  b: [Number],
  of_b: [Footprint],
  numbers: Numbers,
) {
  require is_numbering(numbers), is_pattern_of(a, of_a, numbers), is_pattern_of(b, of_b, numbers)

  claim (a == b) == is_permutation(of_a, of_b)

  (in_a, in_b) = (numbers_of(of_a, numbers), numbers_of(of_b, numbers))
  if a == b {
    permutation_map(in_a, in_b, number => numbers.keys().get(number) else [])
    prove in_a.map(number => numbers.keys().get(number) else []) == of_a
    prove in_b.map(number => numbers.keys().get(number) else []) == of_b
  }

  if is_permutation(of_a, of_b) { permutation_sorted(a, b, (x, y) => x < y) }
}
