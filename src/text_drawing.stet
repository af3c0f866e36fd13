// Draws a scene in ASCII. A square is four characters wide and two high, and has two letters in it.
import ./boundary
import ./grid { Frame, Point }
import ./region { Spot }
import ./scene { Fill, Scene }

// A scene that's wider or higher than this is drawn at a smaller scale.
const max_squares = 30

// One square of the drawing stands for `scale` by `scale` of the grid's.
data Canvas { origin: Point, scale: Int, rows: List<List<Char>> }

pub fn draw(drawn: Scene) -> Text {
  var canvas = Canvas.new(drawn.frame())
  for layer in drawn.layers { canvas.fill(layer) }

  outlines = drawn.layers.flat_map(layer => boundary.outlines(layer.region))
  for corners in outlines {
    for at, corner in corners { canvas.draw_edge(corner, corners[(at + 1) % corners.size]) }
  }

  for corners in outlines {
    for corner in corners { canvas.put(corner, '+') }
  }

  if drawn.pointer is some(corner) { canvas.put(corner, '*') }
  canvas.text()
}

pub const key = "Key: . is a gap, # is an overlap, and ! is outside the silhouette."

fn symbol(fill: Fill) -> Char {
  match fill {
    :uncovered => '.'
    :piece(index) => scene.letter(index)
    :overlap => '#'
    :outside => '!'
  }
}

// Returns the first of 1, 2, 5, 10, 20 and so on that makes the length fit.
fn scale_for(length: Int) -> Int {
  var power = 1
  loop {
    for scale in [power, 2 * power, 5 * power] {
      if length <= max_squares * scale { return scale }
    }

    power *= 10
  }
}

fn Canvas.new(frame: Frame) -> Canvas {
  scale = scale_for(max(frame.width(), frame.height()))
  origin = Point {
    x: frame.top_left.x.floor_div(scale) * scale,
    y: frame.top_left.y.floor_div(scale) * scale,
  }

  size = frame.bottom_right.minus(origin)
  blank_row = List.filled(4 * size.x.ceil_div(scale) + 1, Char(' '))
  Canvas { origin, scale, rows: List.filled(2 * size.y.ceil_div(scale) + 1, blank_row) }
}

// Returns the column and the row that are nearest to a spot.
fn Canvas.place_of(self, spot: Spot) -> (Int, Int) {
  offset = spot.minus(Spot.at(@origin))
  (rounded(offset.x, @scale), rounded(offset.y, 2 * @scale))
}

fn rounded(dividend: Int, divisor: Int) -> Int { (2 * dividend + divisor).floor_div(2 * divisor) }

fn Canvas.put(edit self, spot: Spot, char: Char) {
  (column, row) = @place_of(spot)
  @rows[row][column] = char
}

// At full scale, no edge passes through a character whose row and column are both odd.
fn Canvas.fill(edit self, layer: scene.Layer) {
  for row in 1..@rows.size by 2 {
    for column in 1..@rows[row].size by 2 {
      spot = Spot.at(@origin).plus(Spot { x: column * @scale, y: row * 2 * @scale })
      if layer.region.has(spot) { @rows[row][column] = symbol(layer.fill) }
    }
  }
}

fn Canvas.draw_edge(edit self, from: Spot, to: Spot) {
  stroke = stroke_along(to.minus(from))
  ((column, row), (last_column, last_row)) = (@place_of(from), @place_of(to))
  (across, down) = (last_column - column, last_row - row)
  steps = if down == 0 { across.abs() } else { down.abs() }
  for step in 1..steps {
    edit char = @rows[row + rounded(step * down, steps)][column + rounded(step * across, steps)]
    char = if char != stroke and char is '-' | '|' | '/' | '\\' | '+' { '+' } else { stroke }
  }
}

fn stroke_along(step: Spot) -> Char {
  if step.y == 0 { '-' } else if step.x == 0 { '|' } else if step.x == step.y { '\\' } else { '/' }
}

// Adds the coordinates along the top and down the left side.
fn Canvas.text(self) -> Text {
  labels = List.filled_by(@rows.size, row => if row % 2 == 0 {
    "{@origin.y + row / 2 * @scale}"
  } else {
    ""
  })

  margin = max(labels[0].size, labels[labels.size - 1].size)
  var ruler = ""
  for column in 0..@rows[0].size by 4 {
    // A long number crowds out the next.
    if column == 0 or ruler.size < column {
      ruler = "{ruler.pad_end(column)}{@origin.x + column / 4 * @scale}"
    }
  }

  var lines: List<Text> = ["{" ".repeat(margin)} {ruler}"]
  for row, chars in @rows {
    var line = "{labels[row].pad_start(margin)} "
    for char in chars { line.push_char(char) }
    lines.push(line.trim_end())
  }

  if @scale > 1 {
    lines.push("(This is at a scale of 1 to {@scale}, so details may be lost.)")
  }

  lines.join("\n")
}
