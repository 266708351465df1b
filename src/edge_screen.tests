import ./player { Player, down, escape, pointer_on, right, screen_after }

test "the edge shows every bookmark, and every stain where it landed" {
  var she = Player.new(each(1..=5))
  shown = she.press("z")
  returned = she.state.volume.puzzle.book
  expect shown.lines()[2].words().filter_map(word => word.to_int()) == returned.bookmarks[..]
  rows = shown.lines()[5..19].map(line => line.char_list())
  for page in returned.pages {
    stain = page.stain else continue
    glyph = if stain.liquid is :coffee { '▒' } else { '~' }
    if stain.source == page.number {
      expect rows.any(row => row[edge_art.column_of(page.number)] == glyph)
    }
  }
}

test "zooming in opens the book where the pointer was" {
  expect screen_after("z" + right + right + down + "z") == screen_after(right.repeat(7))
}

test "Enter and Esc open the book at the pointer too" {
  var she = Player.new(7)
  expect pointer_on(she.press("z" + right.repeat(3))) == "10"
  expect she.press(each("\r", escape)).contains("PAGE 10 OF")
}
