// What a drawing shows, whether it's made of text or is an SVG.
import ./faults { Fault }
import ./grid { Frame }
import ./overlay
import ./puzzle { Picture, Piece, Placement, Puzzle }
import ./region { Region, Spot }

// A piece is known by its index in the booklet, so it looks the same in every drawing.
pub type Fill = uncovered | piece(Size) | overlap | outside

pub data Layer { fill: Fill, region: Region }

// Later layers are drawn over earlier ones. `pointer` is the corner that a hint is about.
pub data Scene { title: Text, layers: List<Layer>, pointer: Spot? = none }

pub fn of_piece(index: Size, piece: Piece) -> Scene {
  Scene { title: piece.name, layers: [Layer { fill: :piece(index), region: piece.shape.region }] }
}

pub fn of_picture(picture: Picture) -> Scene {
  Scene { title: picture.name, layers: [Layer { fill: :uncovered, region: picture.shape.region }] }
}

pub fn of_arrangement(puzzle: Puzzle, placements: [Placement]) -> Scene {
  var scene = of_picture(puzzle.picture)
  for placement in placements {
    covered = overlay.enclosed(puzzle.edges_of(placement))
    scene.layers.push(Layer { fill: :piece(placement.piece), region: covered })
  }

  scene
}

// A gap needs no mark, as the silhouette shows through it.
pub fn Scene.mark(edit self, fault: Fault) {
  match fault {
    :overlap(_, at) => @layers.push(Layer { fill: :overlap, region: at })
    :outside(_, at) => @layers.push(Layer { fill: :outside, region: at })
    :gap(_) | :unused(_) | :repeated(_, _) | :flipped(_) => {}
  }
}

pub fn Scene.frame(self) -> Frame {
  region.frame_around(@layers.flat_map(layer => layer.region.vertices()))
}

const letters = "ABCDEFGHIJKLMNOPQRSTUVWXYZabcdefghijklmnopqrstuvwxyz0123456789"

// If there are more pieces than letters, the letters repeat.
pub fn letter(piece: Size) -> Char { Char(letters[piece % letters.size]) }
