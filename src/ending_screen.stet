// Once she's right, the summer is played back: the book goes out clean, and comes home six times.
import ./answer { Answer, reader_count }
import ./book { Page }
import ./edge_art
import ./game { Game }
import ./sheet { Pen, Sheet }
import ./voices
import ./volume { Volume }

const weeks = ["Early June", "Late June", "Early July", "Late July", "Early August", "Late August"]
const edge_height = 13

pub fn draw(edit screen: Sheet, state: Game) {
  borrowed = state.volume
  attempts = if state.attempts == 1 { "at the first try" } else { "in {state.attempts} tries" }
  hints = if state.hints_taken == 0 {
    ""
  } else {
    ", with {state.hints_taken.with_noun("hint", "hints")}"
  }

  verdict = "That's how the summer went. Solved {attempts}{hints}."
  screen.write_centered(screen.width / 2, 0, verdict, Pen { color: sheet.chalk, is_bold: true })

  pages = borrowed.puzzle.book.pages.map(
    page => as_it_was(page, borrowed.puzzle.truth, state.loans_replayed)
  )
  screen.paste(0, 1, edge_art.draw(pages, borrowed.keepsakes, edge_height))
  screen.paste(0, edge_height + 2, draw_loans(borrowed, state.loans_replayed, screen.width))
  if state.loans_replayed == reader_count {
    last_words = "Nobody ever found out how it ends. You could."
    screen.write_centered(screen.width / 2, edge_height + 8, last_words, Pen {
      color: sheet.chalk,
      is_italic: true,
    })
  }
}

// Leaves out the marks of everyone who hadn't yet had the book, after this many loans.
fn as_it_was(page: Page, truth: Answer, loans: Int) -> Page {
  var then = page
  then.notes.retain(note => truth.turns.place_of(note.writer) < loans)
  if page.stain is some(stain) and truth.turns.place_of(stain.spiller) >= loans {
    then.stain = none
  }

  if page.bookmark is some(bookmark)
      and truth.turns.place_of(truth.stops.reader_at(bookmark.place)) >= loans {
    then.bookmark = none
  }

  then
}

fn draw_loans(borrowed: Volume, loans: Int, width: Size) -> Sheet {
  returned = borrowed.puzzle.book
  truth = borrowed.puzzle.truth
  var list = Sheet.new(width, loans, sheet.cream)
  for turn in 0..loans {
    reader = truth.turns.reader_at(turn)
    place = truth.stops.place_of(reader)
    stain =
      returned.pages.filter_map(page => page.stain).first_where(spill => spill.spiller == reader)
    mishap = stain.map(spill => "spilled {spill.liquid.name}, ") else ""
    story =
      "{mishap}gave up on p. {returned.bookmarks[place]}, left a {borrowed.keepsakes[place].title}."
    list.write(1, turn, weeks[turn], Pen { color: sheet.faint_print })
    list.write(14, turn, reader.title, voices.pen_of(reader))
    list.write(19, turn, story, Pen { color: sheet.print })
  }

  list
}
