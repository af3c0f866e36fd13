// Sorts one picture's solutions into groups of those that are alike.
import ./boundary { Footprint }
import ./grid { Edge }
import ./shape { Shape }
import ./solution { Solution }
import ./symmetry { Symmetry }

// A footprint's number. It's small, since a pattern is kept for each of what may be millions of
// groups.
type Number = u32

// The numbers of a solution's footprints, sorted, so that nothing says which piece is which.
type Pattern = List<Number>

pub type Groups {
  symmetries: List<Symmetry>,
  numbers: Map<Footprint, Number> = Map(),
  // Solutions have the same pieces in the same places again and again. This has the number of each
  // one as it lies, and then as each symmetry moves it.
  images: Map<List<Edge>, List<Number>> = Map(),
  firsts: Set<Pattern> = Set(),
}

pub fn Groups.new(silhouette: Shape) -> Groups {
  Groups { symmetries: symmetry.all_of(silhouette) }
}

// Returns whether the solution is the first of its group. No solution may be added twice.
pub fn Groups.add(edit self, solution: Solution) -> Bool {
  if @symmetries.is_empty() { return true }

  var patterns = List.filled(@symmetries.size + 1, Pattern())
  for edges in solution.edges {
    if not @images.has(edges) { @learn(edges) }
    for at, number in @images[edges] { patterns[at].push(number) }
  }

  for edit pattern in patterns { pattern.sort() }
  if patterns.any(pattern => @firsts.has(pattern)) { return false }
  @firsts.add(patterns[0])
  true
}

fn Groups.learn(edit self, edges: [Edge]) {
  images = [copy edges] + @symmetries.map(each => each.apply(edges))
  @images[edges] = images.map(image => {
    @numbers.get_or_insert(boundary.footprint(image), Number(@numbers.size))
  })
}
