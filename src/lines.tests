// These are all that Unicode calls a mandatory break.
table Break           | ending: Str {
  line_feed           | "\n"
  both                | "\r\n"
  carriage_return     | "\r"
  vertical_tab        | "\u{b}"
  form_feed           | "\u{c}"
  next_line           | "\u{85}"
  line_separator      | "\u{2028}"
  paragraph_separator | "\u{2029}"
}

test "each line is read and numbered, however the lines end" (endings: List<(Bool, Break)>) {
  var text = ""
  for at, (has_comment, end) in endings {
    text.add("word {at}{if has_comment { " # note" } else { "" }}{end.ending}")
  }

  expect split(text).map(words => words.map(word => "{word.line}:{word.text}").join(" "))
    == List.filled_by(endings.size, at => "{at + 1}:word {at + 1}:{at}")
}
