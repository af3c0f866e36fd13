// Sorts one picture's solutions into groups of those that are alike.
import ./boundary { Footprint }
import ./grid { Edge }
import ./patterns { Number, Numbers, Pattern, is_numbering, is_pattern_of }
import ./shape { Shape }
import ./solution { Solution }
import ./symmetry { Symmetry }

fn image(edges: [Edge], view: Symmetry) -> Footprint { boundary.footprint(view.apply(edges)) }

pub type Groups {
  // The silhouette's symmetries, starting with the one that moves nothing.
  views: List<Symmetry>,
  numbers: Numbers = Map(),
  // Solutions have the same pieces in the same places again and again. This has each one's number
  // in each view.
  images: Map<List<Edge>, List<Number>> = Map(),
  // The first solution of each group, as a pattern and as its footprints.
  firsts: Set<Pattern> = Set(),
  kept: ProofOnly<List<List<Footprint>>> = proof_only([]),
}
  claim @views.first() == Symmetry {}
  claim is_numbering(@numbers)
  claim every edges, row in @images {
    row.size == @views.size
      and every at, view in @views { @numbers.get(image(edges, view)) == row[at] }
  }
  claim @firsts.size == @kept.size
  claim every at, first in @kept { is_pattern_of(@firsts.keys()[at], first, @numbers) }

pub fn Groups.new(silhouette: Shape) -> Groups {
  claim result.views == [Symmetry {}] + symmetry.all_of(silhouette) and result.is_empty()

  Groups { views: [Symmetry {}] + symmetry.all_of(silhouette) }
}

pub spec fn Groups.is_empty(self) -> Bool { @kept.is_empty() }

// A piece's footprint in a view, as it's remembered.
spec fn Groups.recall(self, view: Int, edges: List<Edge>) -> Footprint {
  row = @images.get(edges) else return []
  number = row.get(view) else return []
  @numbers.keys().get(number) else []
}

spec fn Groups.seen_in(self, view: Int, pieces: [List<Edge>]) -> [Footprint] {
  pieces.map(edges => @recall(view, edges))
}

// Whether the view takes the pieces' outlines onto those of one of these solutions, in any order.
spec fn Groups.matches(self, view: Int, pieces: [List<Edge>], others: [List<Footprint>]) -> Bool {
  others.any(other => is_permutation(@seen_in(view, pieces), other))
}

// Returns whether the solution is the first of its group. No solution may be added twice.
pub fn Groups.add(edit self, solution: Solution) -> Bool {
  claim @views == old @views
  claim if @views.size == 1 or (old self).is_empty() { result }

  // It's kept just if it's alike to none of those that were kept before.
  claim if @views.size > 1 {
    result == every view in 0..@views.size { not @matches(view, solution.edges, old @kept) }
  }

  claim if @views.size > 1 {
    @kept == if result { old @kept + [@seen_in(0, solution.edges)] } else { old @kept }
  }

  // What's remembered of its pieces is right.
  claim if @views.size > 1 {
    every index, view in @views {
      every edges in solution.edges { @recall(index, edges) == image(edges, view) }
    }
  }

  // Without a symmetry no two are alike, so there's nothing to remember.
  if @views.size == 1 { return true }

  places = @places_of(solution.edges)
  for view in 0..@views.size {
    invariant every earlier in 0..view { not @matches(earlier, solution.edges, @kept) }

    if @has(places, view) { return false }
  }

  pattern = @pattern(places, 0)
  spec own = @seen_in(0, solution.edges)
  prove every at, first in @kept { pattern != @firsts.keys()[at] } by {
    patterns.agree(pattern, own, @firsts.keys()[at], first, @numbers)
  }

  prove not @firsts.has(pattern)
  @firsts.add(pattern)
  @kept = proof_only(@kept + [own])
  true
}

// A place is a position in `images`.
spec fn Groups.pieces_at(self, places: [Int]) -> [List<Edge>] {
  places.map(place => @images.keys().get(place) else [])
}

fn Groups.places_of(edit self, pieces: [List<Edge>]) -> List<Int> {
  claim @pieces_at(result) == pieces and every edges in pieces { @images.has(edges) }
  claim @views == old @views and @kept == old @kept

  var places = List<Int>()
  for done, edges in pieces {
    invariant places.size == done
    invariant every at, place in places { @images.keys().get(place) == pieces[at] }

    places.push(@images.position(edges) else @learn(edges))
  }

  places
}

// Adds a piece to `images`, and returns its place.
fn Groups.learn(edit self, edges: [Edge]) -> Int {
  proved require not @images.has(edges)
  claim result == (old @images).size and @images.keys() == (old @images).keys() + [edges]
  claim @views == old @views and @kept == old @kept

  spec earlier = @numbers
  @images[edges] = patterns.number_all(edit @numbers, @views.map(view => image(edges, view)))

  // Numbers that were given stay as they are, so the patterns still stand for the same footprints.
  prove every at, first in @kept { is_pattern_of(@firsts.keys()[at], first, @numbers) } by {
    prove patterns.numbers_of(first, @numbers) == patterns.numbers_of(first, earlier)
  }

  @images.size - 1
}

fn Groups.has(self, places: [Int], view: Size) -> Bool {
  proved require view < @views.size
  claim result == @matches(view, @pieces_at(places), @kept)

  pattern = @pattern(places, view)
  spec seen = @seen_in(view, @pieces_at(places))
  prove every at, first in @kept {
    (pattern == @firsts.keys()[at]) == is_permutation(seen, first)
  } by {
    patterns.agree(pattern, seen, @firsts.keys()[at], first, @numbers)
  }

  @firsts.has(pattern)
}

fn Groups.pattern(self, places: [Int], view: Size) -> Pattern {
  proved require view < @views.size
  claim is_pattern_of(result, @seen_in(view, @pieces_at(places)), @numbers)

  var numbers = places.map(place => @images.value_at(place)[view])
  prove numbers == patterns.numbers_of(@seen_in(view, @pieces_at(places)), @numbers)
  numbers.sort()
  numbers
}
