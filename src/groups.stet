// Sorts one picture's solutions into groups of those that are alike.
import ./boundary { Footprint }
import ./grid { Edge }
import ./shape { Shape }
import ./solution { Solution }
import ./symmetry { Symmetry }

// A footprint's number. It's small, since a pattern is kept for each of what may be millions of
// groups.
type Number = u32

// The numbers of a solution's footprints, sorted, so that nothing says which piece is which.
type Pattern = List<Number>

pub type Groups {
  symmetries: List<Symmetry>,
  numbers: Map<Footprint, Number> = Map(),
  // Solutions have the same pieces in the same places again and again. This has the number of each
  // one as it lies, and then as each symmetry moves it.
  images: Map<List<Edge>, List<Number>> = Map(),
  firsts: Set<Pattern> = Set(),
}

pub fn Groups.new(silhouette: Shape) -> Groups {
  Groups { symmetries: symmetry.all_of(silhouette) }
}

pub spec fn Groups.is_empty(self) -> Bool { @firsts.size == 0 }

// Returns whether the solution is the first of its group. No solution may be added twice.
pub fn Groups.add(edit self, solution: Solution) -> Bool {
  claim if (old self).is_empty() { result }

  if @symmetries.is_empty() { return true }

  places = solution.edges.map(edges => @images.position(edges) else @learn(edges))
  for view in 0..=@symmetries.size {
    if @firsts.has(@pattern(places, view)) { return false }
  }

  @firsts.add(@pattern(places, 0))
  true
}

// `places` are positions in `images`, and `view` is an index into each of their lists.
fn Groups.pattern(self, places: [Int], view: Int) -> Pattern {
  var numbers = places.map(place => @images.value_at(place)[view])
  numbers.sort()
  numbers
}

// Adds a piece to `images`, and returns its position there.
fn Groups.learn(edit self, edges: [Edge]) -> Int {
  images = [copy edges] + @symmetries.map(each => each.apply(edges))
  @images[edges] = images.map(image => {
    @numbers.get_or_insert(boundary.footprint(image), Number(@numbers.size))
  })

  @images.size - 1
}
