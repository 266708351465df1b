// The borrowers' card: large, to fill in, and small, to keep beside the page.
import shading { srgb }
import ./answer { Place, reader_count }
import ./captions
import ./card { Card }
import ./game { Game }
import ./notebook { Notebook }
import ./sheet { Pen, Sheet }
import ./voices
import ./volume { Volume }

const manila = srgb(0xf2dfae)
const pencil_row = srgb(0xfff8e0)
const heading = Pen { color: sheet.print, is_bold: true }
const plain = Pen { color: sheet.print }
const faint = Pen { color: sheet.faint_print }
const ordinals = ["1st", "2nd", "3rd", "4th", "5th", "6th"]

pub fn draw(edit screen: Sheet, state: Game) {
  screen.paste(1, 0, draw_large(state.card, state.volume, state.is_order_confirmed))
  add_notebook(edit screen, state.notebook, state.volume, 10)
}

fn add_notebook(edit screen: Sheet, jotted: Notebook, borrowed: Volume, top: Int) {
  dim = Pen { color: sheet.dim_chalk }
  leaves = if jotted.leaf_count() > 1 {
    "  ← {jotted.leaf + 1} of {jotted.leaf_count()} →"
  } else {
    ""
  }

  screen.write(1, top, "YOUR NOTEBOOK{leaves}", dim)
  if jotted.pages.is_empty() {
    screen.write(
      1,
      top + 1,
      "Press j on a page that seems to matter, and it's jotted down here.",
      dim,
    )
  }

  for row, number in jotted.open_leaf() {
    caption = captions.of_page(borrowed, number)
    screen.write(1, top + 1 + row, "{number}".pad_start(3), dim)
    screen.write(5, top + 1 + row, caption, Pen { color: sheet.chalk })
  }
}

fn draw_large(filled: Card, borrowed: Volume, is_order_confirmed: Bool) -> Sheet {
  var art = Sheet.new(78, 9, manila)
  art.write(2, 0, "BEACH LIBRARY  ·  {borrowed.novel.title}  ·  No. {borrowed.number}", heading)
  art.write(8, 1, "Borrower    Gave up at                     Bookmarks", faint)
  art.paste(0, 2 + filled.row, Sheet.new(48, 1, pencil_row))
  art.write(1, 2 + filled.row, "▸", heading)
  for row, entry in filled.entries {
    art.write(3, 2 + row, ordinals[row], plain)
    art.write(8, 2 + row, entry.reader.title, voices.pen_of(entry.reader))
    stop = if entry.bookmark is some(place) { bookmark_label(borrowed, place) } else { "?" }
    art.write(20, 2 + row, stop, plain)
  }

  if is_order_confirmed {
    art.write(3, 8, "That's the right order. Now give everyone a bookmark.", heading)
  } else if filled.answer() is none {
    art.write(3, 8, "Enter hands in the order alone.", faint)
  } else {
    art.write(3, 8, "Press Enter to hand it in.", faint)
  }

  for place in 0..reader_count {
    is_taken = filled.entries.any(entry => entry.bookmark == place)
    art.write(
      51,
      2 + place,
      bookmark_label(borrowed, place),
      if is_taken { faint } else { heading },
    )
  }

  art
}

fn bookmark_label(borrowed: Volume, place: Place) -> Text {
  page = "{borrowed.puzzle.book.bookmarks[place]}".pad_end(3)
  "[{place + 1}] p. {page} {borrowed.keepsakes[place].title}"
}

pub fn draw_small(filled: Card, borrowed: Volume, width: Size) -> Sheet {
  var art = Sheet.new(width, 9, manila)
  art.write(1, 0, "YOUR GUESS", heading)
  for row, entry in filled.entries {
    art.write(1, 2 + row, ordinals[row], faint)
    art.write(5, 2 + row, entry.reader.title, voices.pen_of(entry.reader))
    page = entry.bookmark.map(place => "{borrowed.puzzle.book.bookmarks[place]}") else "?"
    art.write(11, 2 + row, "p. {page}", plain)
  }

  art
}
