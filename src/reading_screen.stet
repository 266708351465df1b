// The open book.
import ./book { page_count }
import ./captions
import ./card_screen
import ./edge_art
import ./game { Game }
import ./novel { wrap }
import ./page_art
import ./sheet { Pen, Sheet }

const side_left = page_art.width + 2
const side_width = 19

pub fn draw(edit screen: Sheet, state: Game) {
  borrowed = state.volume
  strip = edge_art.draw_strip(borrowed.puzzle.book.pages, borrowed.keepsakes, state.page_number())
  screen.paste(0, 0, strip)
  screen.paste(0, 1, visible_pages(state, screen.height - 2))
  screen.paste(side_left, 2, card_screen.draw_small(state.card, borrowed, side_width))
  add_caption(edit screen, state, 12)
}

fn add_caption(edit screen: Sheet, state: Game, top: Int) {
  number = state.page_number()
  screen.write(side_left, top, "PAGE {number} OF {page_count}", Pen { color: sheet.dim_chalk })
  caption = captions.describe(state.volume, number) else "Only the story."
  screen.write_lines(side_left, top + 1, wrap(caption, side_width), Pen { color: sheet.chalk })
}

// On a tall terminal, the reading position is in the middle.
fn visible_pages(state: Game, rows: Size) -> Sheet {
  var strip = Sheet.new(page_art.width, rows)
  for number in 1..=page_count {
    top = (number - 1) * page_art.height - state.scroll + (rows - page_art.height) / 2
    if -page_art.height < top < rows { strip.paste(0, top, page_art.draw(state.volume, number)) }
  }

  strip
}
