// The open book.
import shading { srgb }
import ./book { PageNumber, page_count }
import ./captions
import ./card_screen
import ./edge_art
import ./game { Game, Rebuttal }
import ./line_breaks { wrap }
import ./note_art
import ./page_art
import ./sheet { Pen, Sheet }

const side_left = page_art.width + 2
const side_width = 19
const stamp_red = srgb(0x9b1c24)

pub fn draw(edit screen: Sheet, state: Game) {
  borrowed = state.volume
  strip = edge_art.draw_strip(borrowed.puzzle.book.pages, borrowed.keepsakes, state.page_number())
  screen.paste(0, 0, strip)
  screen.paste(0, 1, visible_pages(state, screen.height - 2))
  screen.paste(side_left, 2, card_screen.draw_small(state.card, borrowed, side_width))
  add_caption(edit screen, state, 12)
}

fn add_caption(edit screen: Sheet, state: Game, top: Int) {
  number = state.page_number()
  screen.write(side_left, top, "PAGE {number} OF {page_count}", Pen { color: sheet.dim_chalk })
  caption = captions.of_page(state.volume, number)
  screen.write_lines(side_left, top + 1, wrap(caption, side_width), Pen { color: sheet.chalk })
  if state.notebook.pages.has(number) {
    screen.write(side_left, top + 7, "In your notebook.", Pen {
      color: sheet.dim_chalk,
      is_italic: true,
    })
  }
}

// On a tall terminal, the reading position is in the middle.
fn visible_pages(state: Game, rows: Size) -> Sheet {
  var strip = Sheet.new(page_art.width, rows)
  for number in 1..=page_count {
    top = (number - 1) * page_art.height - state.scroll + (rows - page_art.height) / 2
    if -page_art.height < top < rows { strip.paste(0, top, draw_page(state, number)) }
  }

  strip
}

fn draw_page(state: Game, number: PageNumber) -> Sheet {
  var art = page_art.draw(state.volume, number)
  shown = state.rebuttal else return art
  if shown.page == number { add_banner(edit art, shown) }

  // The reason goes with her, so that she can check each page that it names.
  if shown.is_reason_open and number == state.page_number() and shown.whole_reason is some(reason) {
    add_reason(edit art, reason)
  }

  art
}

// It covers the foot of the page, below the notes and the bookmark.
fn add_banner(edit page: Sheet, shown: Rebuttal) {
  var lines = wrap("NOT SO. {shown.text}", page.width - 2)
  if shown.whole_reason is not none { lines.push("Press r for the whole reason.") }
  var banner = Sheet.new(page.width, lines.size, stamp_red)
  banner.write_lines(1, 0, lines, Pen { color: sheet.cream, is_bold: true })
  page.paste(0, page.height - banner.height, banner)
}

// It covers the printed story, above the banner and beside the margin.
fn add_reason(edit page: Sheet, reason: Str) {
  lines = wrap(reason, note_art.margin_left - 2)
  var slip = Sheet.new(note_art.margin_left, lines.size + 1, stamp_red)
  pen = Pen { color: sheet.cream }
  slip.write_lines(1, 0, lines, pen)
  slip.write_centered(slip.width / 2, lines.size, "────── r puts this away ──────", pen)
  page.paste(0, 1, slip)
}
