// How much an invented book's notes settle by themselves. proofs/invent.stet shows that every book
// has this property. Two proofs rest on it: that hints can finish the book (proofs/hint.stet), and
// that two bookmarks are enough to rebut any order (proofs/order_verdict.stet).
import ../answer { Place, Reader, reader_count }
import ../book { Page, PageNumber }
import ../puzzle { Puzzle }

// The notes leave open at most the order of two neighbors, and the owners of two bookmarks.
pub spec fn notes_nearly_settle(made: Puzzle) -> Bool {
  (any gap in 1..reader_count { links_neighbors(made, gap) })
    and any quiet: Reader { shows_stops(made, quiet) }
}

// The notes put each borrower after the one before, except for the one whose turn is `gap`.
pub spec fn links_neighbors(made: Puzzle, gap: Int) -> Bool {
  every first: Reader {
    every second: Reader {
      if turn(made, first) + 1 == turn(made, second) and turn(made, second) != gap {
        any number: PageNumber { links(made.book.page(number), first, second) }
      }
    }
  }
}

pub spec fn links(page: Page, one: Reader, other: Reader) -> Bool {
  (page.has_note_by(one) and (page.has_note_by(other) or page.stain?.spiller == other))
    or (page.has_note_by(other) and page.stain?.spiller == one)
}

// Everyone wrote beyond the bookmarks before their own, though the quiet one may skip the nearest.
pub spec fn shows_stops(made: Puzzle, quiet: Reader) -> Bool {
  stop(made, quiet) > 0 and every reader: Reader {
    every place: Place {
      if place < stop(made, reader) - if reader == quiet { 1 } else { 0 } {
        any number: PageNumber {
          made.book.bookmarks[place] < number and made.book.page(number).has_note_by(reader)
        }
      }
    }
  }
}

pub spec fn turn(made: Puzzle, reader: Reader) -> Place { made.truth.turns.place_of(reader) }

pub spec fn stop(made: Puzzle, reader: Reader) -> Place { made.truth.stops.place_of(reader) }
