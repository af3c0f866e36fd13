// Breaks a drawing's footnote into lines. Widths are in pixels.

pub const font_size = 12

// Only a line of one word is ever wider than `width`.
pub fn wrap(text: Str, width: Int) -> List<Text> {
  var lines = List<Text>(), used = 0
  for word in text.words() {
    used += width_of(" {word}")
    if lines.is_empty() or used > width {
      lines.push(word)
      used = width_of(word)
    } else {
      lines[lines.size - 1].add(" {word}")
    }
  }

  lines
}

// The viewer chooses the font, so this allows for a broad one.
pub fn width_of(text: Str) -> Int {
  var width = 0
  for char in text.chars { width += character_width(char) }
  width
}

fn character_width(char: Char) -> Int {
  if Int(char) > 127 { return 2 * font_size }
  if char is 'A'..='Z' | 'm' | 'w' { font_size } else { font_size * 2 / 3 }
}
