// Draws one page.
import shading { noise, srgb, vec2 }
import ./book { Page, PageNumber }
import ./note_art { Handwriting }
import ./sheet { Pen, Sheet }
import ./stain_art { Blot }
import ./volume { Volume }
import ./novel

pub const width = 58

// The first row is the gap above the page.
pub const height = 22

const print_left = 2
const print_top = 4
const foxing = srgb(0xdcc9a0)

pub fn draw(borrowed: Volume, number: PageNumber) -> Sheet {
  page = borrowed.puzzle.book.page(number)
  var art = old_paper(number)
  add_print(edit art, borrowed, number)
  if blot_on(page) is some(blot) { blot.soak_paper(edit art) }
  add_notes(edit art, borrowed, page)
  art.paste(0, 0, Sheet.new(width, 1))
  if page.bookmark is some(bookmark) {
    coffee = if bookmark.is_stained { blot_on(page) } else { none }
    borrowed.keepsakes[bookmark.place].draw(
      edit art,
      bookmark.place + 1,
      note_art.middle_column,
      coffee,
    )
  }

  art
}

// The row that a page's marks are centered on. A stain keeps to one row through all of its pages.
pub fn middle_row(page: Page) -> Int { 7 + (page.stain?.source else page.number) * 5 % 7 }

fn blot_on(page: Page) -> Blot? {
  stain = try page.stain
  Blot { stain, page: page.number, column: note_art.middle_column, row: middle_row(page) }
}

fn add_notes(edit art: Sheet, borrowed: Volume, page: Page) {
  notes = page.notes.map(note => Handwriting {
    writer: note.writer,
    words: borrowed.wordings[(page.number, note.writer)],
  })

  first = notes.first() else return
  if page.notes[0].is_soaked and blot_on(page) is some(blot) {
    note_art.draw_soaked(edit art, first, blot)
  } else {
    note_art.draw_first(edit art, first, middle_row(page))
  }

  if notes.get(1) is some(later) { note_art.draw_bent(edit art, later, first, middle_row(page)) }
}

fn old_paper(number: PageNumber) -> Sheet {
  var paper = Sheet.new(width, height)
  paper.touch_all((x, y, edit cell) => {
    mottle = noise(vec2(F32(x) / 9.0, F32(y + number * height) / 4.0))
    gutter: F32 = if x == 0 { 0.6 } else if x == 1 { 0.25 } else { 0.0 }
    cell.paper = sheet.cream.mix(foxing, 0.18 * mottle + gutter)
  })

  paper
}

fn add_print(edit art: Sheet, borrowed: Volume, number: PageNumber) {
  middle = print_left + novel.line_width / 2
  faint = Pen { color: sheet.faint_print }
  art.write_centered(middle, 2, borrowed.novel.title.upper_ascii(), faint)
  art.write_centered(middle, height - 1, "· {number} ·", faint)
  for row, line in borrowed.novel.lines_on(number) {
    pen = Pen { color: sheet.print, is_bold: line.is_heading }
    if line.is_heading {
      art.write_centered(middle, print_top + row, line.text, pen)
    } else {
      art.write(print_left, print_top + row, line.text, pen)
    }
  }
}
