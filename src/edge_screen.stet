// The whole book, zoomed out.
import ./captions
import ./edge_art
import ./game { Game }
import ./sheet { Pen, Sheet }

pub fn draw(edit screen: Sheet, state: Game) {
  borrowed = state.volume
  middle = screen.width / 2
  pen = Pen { color: sheet.chalk }
  heading = "{borrowed.novel.title.upper_ascii()}  ·  No. {borrowed.number}"
  screen.write_centered(middle, 0, heading, Pen { ..pen, is_bold: true })

  edge = edge_art.draw(borrowed.puzzle.book.pages, borrowed.keepsakes, 17)
  screen.paste(0, 2, edge)

  number = state.page_number()
  below = 2 + edge.height
  screen.write(edge_art.column_of(number), below, "▲", pen)
  label = if state.notebook.pages.has(number) { "{number}*" } else { "{number}" }
  screen.write_centered(edge_art.column_of(number), below + 1, label, pen)
  if captions.describe(borrowed, number) is some(caption) {
    screen.write_centered(middle, below + 2, caption, pen)
  }
}
