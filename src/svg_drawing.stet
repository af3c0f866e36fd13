// Draws scenes side by side in one SVG, all to the same scale.
import markup
import ./boundary
import ./footnote
import ./grid { Frame, Point }
import ./region { Region, Spot, spots_per_unit }
import ./scene { Fill, Scene }

// These are in pixels.
const drawing_size = 280
const margin = 20
const title_height = 24
const note_line_height = 18
const smallest_grid_square = 8.0

const max_columns = 3

// There's no red or purple, which are kept for faults.
const piece_colors: List<Text> = [
  "#f2c14e", "#6fb7d6", "#8cc084", "#e8a87c", "#b8d8d8", "#d9b38c", "#9fb4e8",
  "#d4de7a", "#5cc2b0", "#f5e1a4", "#c2c7cf", "#a9c9a4",
]

// Maps the grid onto one scene's part of the page. `scale` is the size of a square.
data View { frame: Frame, left: F64, top: F64, scale: F64 }

// Returns the x and y, on the page, of the mean of some spots.
fn View.middle(self, spots: [Spot]) -> (Text, Text) {
  offsets = spots.map(spot => spot.minus(Spot.at(@frame.top_left)))
  weight = @scale / F64(spots_per_unit * spots.size)
  x = @left + weight * F64(offsets.sum(offset => offset.x))
  y = @top + weight * F64(offsets.sum(offset => offset.y))
  (x.to_fixed(2), y.to_fixed(2))
}

fn View.place(self, spot: Spot) -> (Text, Text) { @middle([spot]) }

fn View.path(self, corners: [Spot]) -> Text {
  "M{corners.map(spot => @place(spot)).map(((x, y)) => "{x} {y}").join("L")}Z"
}

// Each of the notes starts a line below the scenes.
pub fn draw(scenes: [Scene], notes: [Text]) -> Text {
  require not scenes.is_empty()

  frames = scenes.map(each => each.frame())
  var widest = 1, highest = 1
  for frame in frames {
    (widest, highest) = (max(widest, frame.width()), max(highest, frame.height()))
  }

  longest = max(widest, highest)
  scale = F64(drawing_size) / F64(longest)
  panel_width = drawing_size + 2 * margin
  panel_height = (drawing_size * highest).ceil_div(longest) + title_height + 2 * margin
  var panels = List<Html>()
  for at, frame in frames {
    left = at % max_columns * panel_width + margin
    top = at / max_columns * panel_height + margin
    view = View { frame, left: F64(left), top: F64(top + title_height), scale }
    panels.push("""
      <text x="{left}" y="{top + title_height / 2}" font-size="15">{scenes[at].title}</text>
      {panel(scenes[at], view)}

      """)
  }

  var width = min(scenes.size, max_columns) * panel_width
  var height = scenes.size.ceil_div(max_columns) * panel_height
  for line in notes.flat_map(note => footnote.wrap(note, max_columns * panel_width - 2 * margin)) {
    panels.push("""
      <text x="{margin}" y="{height + footnote.font_size}" font-size="{footnote.font_size}">{line}</text>

      """)
    width = max(width, footnote.width_of(line) + 2 * margin)
    height += note_line_height
  }

  if not notes.is_empty() { height += margin }
  page: Html = """
    <svg xmlns="http://www.w3.org/2000/svg" width="{width}" height="{height}" viewBox="0 0 {width} {height}" font-family="sans-serif">
    <rect width="{width}" height="{height}" fill="#ffffff"/>
    {panels}</svg>

    """
  page.text()
}

fn panel(drawn: Scene, view: View) -> List<Html> {
  var parts = List<Html>()
  if view.scale >= smallest_grid_square { parts.push(grid_lines(view)) }
  for layer in drawn.layers {
    outline = boundary.outlines(layer.region).map(corners => view.path(corners)).join("")
    parts.push("""
      <path d="{outline}" fill="{color(layer.fill)}" stroke="#2b2d33" stroke-width="1.5" stroke-linejoin="round"/>

      """)
  }

  // The letters come after the faults, so that they aren't hidden.
  for layer in drawn.layers {
    :piece(index) = layer.fill else continue
    (x, y) = view.middle(largest_part(layer.region))
    parts.push("""
      <text x="{x}" y="{y}" dy="0.35em" font-size="12" text-anchor="middle">{scene.letter(index)}</text>

      """)
  }

  if drawn.pointer is some(spot) {
    (x, y) = view.place(spot)
    parts.push("""
      <circle cx="{x}" cy="{y}" r="9" fill="none" stroke="#e02424" stroke-width="3"/>
      """)
  }

  parts
}

fn color(fill: Fill) -> Text {
  match fill {
    :uncovered => "#2b2d33"
    :piece(index) => piece_colors[index % piece_colors.size]
    :overlap => "#e02424"
    :outside => "#b05fd6"
  }
}

fn grid_lines(view: View) -> Html {
  Frame { top_left: low, bottom_right: high } = view.frame
  var path = ""
  for x in low.x..=high.x {
    path.add(view.path([Spot.at(Point { x, y: low.y }), Spot.at(Point { x, y: high.y })]))
  }

  for y in low.y..=high.y {
    path.add(view.path([Spot.at(Point { x: low.x, y }), Spot.at(Point { x: high.x, y })]))
  }

  "<path d=\"{path}\" fill=\"none\" stroke=\"#dcdfe4\"/>\n"
}

// Returns the corners of the largest trapezoid. A letter goes there, since the middle of the whole
// piece could be in a hole.
fn largest_part(piece: Region) -> List<Spot> {
  largest = piece.trapezoids.max_by(each => each.area().square_spots) else panic("a piece has area")
  Set.of(largest.vertices()).keys()
}
