// A hint corrects one mark, or else takes one step.
import ./answer { Answer, Reader, all_places }
import ./book { PageNumber }
import ./puzzle { Puzzle }
import ./step { Step }
import ./worksheet { Mark, Square, Worksheet }

pub type Hint = correction(erased: Mark) | step(Step, fills: List<Mark>) | finished

// Makes the hint's changes to the worksheet, too.
pub fn give(made: Puzzle, edit marked: Worksheet) -> Hint {
  if first_untrue(marked, made.truth) is some(untrue) {
    marked.set(untrue.square, none)
    return :correction(untrue)
  }

  if not all_squares().any(square => marked.can_fill(square)) { return :finished }
  taken = step.next(made.book, marked) else panic("the steps can finish any book that's invented")
  fills = taken.fills(marked, made.book.bookmarks)
  for mark in fills { marked.set(mark.square, mark.is_yes) }
  :step(taken, fills)
}

fn first_untrue(marked: Worksheet, truth: Answer) -> Mark? {
  all_squares()
    .map(square => Mark { square, is_yes: not square.is_so(truth) })
    .first_where(untrue => marked.has(untrue))
}

// The order grid comes first, and each grid goes row by row.
fn all_squares() -> List<Square> {
  Reader.all.flat_map(first => Reader.all.map(second => Square.order(first, second)))
    + Reader.all.flat_map(owner => all_places.map(place => Square.bookmark(owner, place)))
}

// The page of its clue.
pub fn Hint.page(self) -> PageNumber? {
  if self is :step(taken, _) { taken.page() } else { none }
}

pub fn Hint.has_changed(self, square: Square) -> Bool {
  match self {
    :correction(erased) => erased.square == square or erased.square == square.mirror()
    :step(_, fills) => fills.any(mark => mark.square == square or mark.square == square.mirror())
    :finished => false
  }
}
