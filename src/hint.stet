// A hint corrects one mark, or else takes one step.
part proofs/hint

import ./answer { Answer, Reader, all_places }
import ./book { PageNumber }
import ./proofs/nearly_settled { notes_nearly_settle }
import ./puzzle { Puzzle }
import ./step { Step }
import ./worksheet { Mark, Square, Worksheet }

pub type Hint = correction(erased: Mark) | step(Step, fills: List<Mark>) | finished

// Makes the hint's changes to the worksheet, too.
pub fn give(made: Puzzle, edit marked: Worksheet) -> Hint {
  proved require notes_nearly_settle(made)
  claim never panics
  claim terminates
  claim (result is :correction(_)) == not (old marked).agrees_with(made.truth)
  claim (result is :finished) == ((old marked).agrees_with(made.truth) and (old marked).is_full())
  claim every square: Square {
    result.has_changed(square) == (marked.at(square) != (old marked).at(square))
  }

  claim if result is :correction(erased) {
    (old marked).has(erased)
      and not erased.agrees_with(made.truth)
      and marked.can_fill(erased.square)
  }

  // A step rests on what the book and the worksheet really have, and fills only empty squares.
  claim if result is :step(taken, fills) {
    taken.is_shown_by(made.book)
      and taken.premises().all(mark => (old marked).has(mark))
      and not fills.is_empty()
      and fills.all(mark => (old marked).can_fill(mark.square) and marked.has(mark))
  }

  // What it fills follows from just its page and its premises.
  claim if result is :step(taken, fills) {
    every guess: Answer {
      if taken.allows(guess, made.book) { fills.all(mark => mark.agrees_with(guess)) }
    }
  }

  // No hint misleads her, or costs her a true mark.
  claim every square: Square {
    is_so = square.is_so(made.truth)
    if (old marked).at(square) != marked.at(square) {
      (old marked).at(square) != is_so and marked.at(square) != (not is_so)
    }
  }

  if first_untrue(marked, made.truth) is some(untrue) {
    marked.set(untrue.square, none)
    return :correction(untrue)
  }

  if not all_squares().any(square => marked.can_fill(square)) { return :finished }
  taken = step.next(made.book, marked) else {
    proof stuck_only_when_full(made, marked)
    panic("the steps can finish any book that's invented")
  }

  fills = taken.fills(marked, made.book.bookmarks)
  prove every guess: Answer {
    if taken.allows(guess, made.book) { fills.all(mark => mark.agrees_with(guess)) }
  } by {
    step.conclusions_follow(taken, made.book, guess)
  }

  prove taken.allows(made.truth, made.book)
  marked.fill(fills)
  :step(taken, fills)
}

fn first_untrue(marked: Worksheet, truth: Answer) -> Mark? {
  claim (result is none) == marked.agrees_with(truth)
  claim if result is some(untrue) { marked.has(untrue) and not untrue.agrees_with(truth) }

  all_squares()
    .map(square => Mark { square, is_yes: not square.is_so(truth) })
    .first_where(untrue => marked.has(untrue))
}

// The order grid comes first, and each grid goes row by row.
fn all_squares() -> List<Square> {
  claim every square: Square { result.has(square) }

  Reader.all.flat_map(first => Reader.all.map(second => Square.order(first, second)))
    + Reader.all.flat_map(owner => all_places.map(place => Square.bookmark(owner, place)))
}

// The page of its clue.
pub fn Hint.page(self) -> PageNumber? {
  if self is :step(taken, _) { taken.page() } else { none }
}

pub fn Hint.has_changed(self, square: Square) -> Bool {
  match self {
    :correction(erased) => erased.is_about(square)
    :step(_, fills) => fills.any(mark => mark.is_about(square))
    :finished => false
  }
}
