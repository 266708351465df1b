// Breaks text into lines at its spaces, for the printed story and for the screens.

// Only the first line is indented.
pub fn wrap(text: Str, width: Int, indent: Size = 0) -> List<Text> {
  var lines = List<Text>()
  for word in text.words() {
    if edit lines.last() is some(line) and line.char_count() + 1 + word.char_count() <= width {
      line.add(" {word}")
    } else {
      lines.push(" ".repeat(if lines.is_empty() { indent } else { 0 }) + word)
    }
  }

  lines
}

expect wrap("one two three four", 9, indent: 2) == ["  one two", "three", "four"]
