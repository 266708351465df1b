// The open book.
import ./book { page_count }
import ./game { Game }
import ./page_art
import ./sheet { Sheet }

pub fn draw(edit screen: Sheet, state: Game) {
  screen.paste(0, 1, visible_pages(state, screen.height - 2))
}

// On a tall terminal, the reading position is in the middle.
fn visible_pages(state: Game, rows: Size) -> Sheet {
  var strip = Sheet.new(page_art.width, rows)
  for number in 1..=page_count {
    top = (number - 1) * page_art.height - state.scroll + (rows - page_art.height) / 2
    if -page_art.height < top < rows { strip.paste(0, top, page_art.draw(state.volume, number)) }
  }

  strip
}
