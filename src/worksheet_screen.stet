// The worksheet, under the open page's caption.
import shading { srgb }
import ./answer { Reader, reader_count }
import ./book { BookmarkPages, page_count }
import ./captions
import ./game { Game }
import ./hint { Hint }
import ./hint_words
import ./line_breaks { wrap }
import ./sheet { Pen, Sheet }
import ./voices
import ./worksheet { Column, Cursor, Square, Worksheet, column_count }

const under_cursor = srgb(0xffffff)
const highlighter = srgb(0xffdd55)
const heading = Pen { color: sheet.print, is_bold: true }
const faint = Pen { color: sheet.faint_print }
const width = 78
const square_width = 5
const first_row = 4

pub fn draw(edit screen: Sheet, state: Game) {
  pen = Pen { color: sheet.chalk }
  number = state.page_number()
  screen.write(1, 0, "PAGE {number} OF {page_count}", Pen { color: sheet.dim_chalk })
  screen.write(1, 1, captions.of_page(state.volume, number), pen)

  bookmarks = state.volume.puzzle.book.bookmarks
  screen.paste(1, 3, draw_grids(state.worksheet, state.cursor, state.hint, bookmarks))
  screen.write(1, 15, meaning(state.cursor.square(), state.worksheet, bookmarks), pen)
  if state.hint is some(given) { add_hint(edit screen, given, bookmarks, 17) }
}

fn add_hint(edit screen: Sheet, given: Hint, bookmarks: BookmarkPages, top: Int) {
  lines = wrap(hint_words.of(given, bookmarks), width)
  screen.write_lines(1, top, lines, Pen { color: highlighter })
  if given.page() is some(number) {
    screen.write(1, top + lines.size, "Enter opens page {number}.", Pen { color: sheet.dim_chalk })
  }
}

fn draw_grids(marked: Worksheet, cursor: Cursor, given: Hint?, bookmarks: BookmarkPages) -> Sheet {
  var art = Sheet.new(width, 11, sheet.cream)
  add_labels(edit art, bookmarks)
  for row in 0..reader_count {
    for column in 0..column_count {
      here = Cursor { row, column }
      is_hinted = given?.has_changed(here.square()) == true
      drawn = draw_square(here.square(), marked, here == cursor, is_hinted)
      art.paste(left_of(column), first_row + row, drawn)
    }
  }

  art
}

// Each grid has its rows' names to the left of it.
fn left_of(column: Column) -> Int {
  column * square_width + if column < reader_count { 7 } else { 16 }
}

fn add_labels(edit art: Sheet, bookmarks: BookmarkPages) {
  (order_names, bookmark_names) = (left_of(0) - 5, left_of(reader_count) - 5)
  art.write(order_names, 1, "ORDER", heading)
  art.write(left_of(0) + 1, 2, "had it sometime before", faint)
  art.write(bookmark_names, 1, "BOOKMARKS", heading)
  art.write(bookmark_names, 3, "page", faint)
  for at, reader in Reader.all {
    pen = voices.pen_of(reader)
    art.write(order_names, first_row + at, reader.title, pen)
    art.write(bookmark_names, first_row + at, reader.title, pen)
    art.write(left_of(at) + 1, 3, reader.title, pen)
    middle = left_of(reader_count + at) + square_width / 2
    art.write_centered(middle, 2, "{at + 1}", heading)
    art.write_centered(middle, 3, "{bookmarks[at]}", faint)
  }
}

// The brackets and the stars are for a terminal with no color.
fn draw_square(square: Square, marked: Worksheet, has_cursor: Bool, is_hinted: Bool) -> Sheet {
  paper = if is_hinted { highlighter } else if has_cursor { under_cursor } else { sheet.cream }
  var art = Sheet.new(square_width, 1, paper)
  if has_cursor { art.write(0, 0, "[   ]", heading) }
  if is_hinted { art.write(1, 0, "* *", heading) }
  match marked.at(square) {
    some(is_yes) => art.write(2, 0, if is_yes { "o" } else { "x" }, heading)
    none => art.write(2, 0, if square.takes_mark() { "·" } else { "\\" }, faint)
  }

  art
}

fn meaning(square: Square, marked: Worksheet, bookmarks: BookmarkPages) -> Text {
  if not square.takes_mark() {
    return "Nobody comes before themselves, so this takes no mark."
  }

  question = match square {
    :order(first, second) => "Did {first.title} have the book sometime before {second.title}?"
    :bookmark(owner, place) =>
      "Is bookmark {place + 1}, on page {bookmarks[place]}, {owner.title}'s?"
  }

  is_yes = marked.at(square) else return question
  "{question} Marked {if is_yes { "yes" } else { "no" }}."
}
