// A book that has exactly one answer.
import ./answer { Answer, Ranking, all_rankings }
import ./book { Book, Stain, explains_book }
import ./history { History }
import ./objection
import ./proofs/layout

pub type Puzzle { pub readonly book: Book, pub readonly truth: Answer }
  // The book allows the true answer, and no other.
  claim explains_book(@truth, @book)
  claim every guess: Answer {
    if explains_book(guess, @book) { guess == @truth }
  }
  claim layout.is_sound(@book)

// Returns none if the summer's marks leave more than one answer open.
pub fn Puzzle.of(summer: History) -> Puzzle? {
  claim if result is some(puzzle) {
    puzzle.truth == summer.truth and puzzle.book == summer.book()
  }

  claim if result is some(puzzle) {
    every stain: Stain { puzzle.book.has_stain(stain) == summer.spills.has(stain) }
  }

  returned = summer.book()
  if rival(returned, summer.truth) is not none { return none }
  Puzzle { book: returned, truth: summer.truth }
}

// Returns an answer besides `truth` that the book allows.
pub fn rival(returned: Book, truth: Answer) -> Answer? {
  claim if result is some(other) { other != truth and explains_book(other, returned) }
  claim if result is none {
    every guess: Answer {
      if explains_book(guess, returned) { guess == truth }
    }
  }

  candidates(returned).first_where(guess => {
    guess != truth
      and returned.pages.all(page => objection.to_card(page, guess, returned.bookmarks) is none)
  })
}

fn candidates(returned: Book) -> List<Answer> {
  claim every guess: Answer {
    if explains_book(guess, returned) { result.has(guess) }
  }

  stoppings = possible_stops(returned)
  possible_orders(returned).flat_map(turns => stoppings.map(stops => Answer { turns, stops }))
}

fn possible_orders(returned: Book) -> List<Ranking> {
  claim every guess: Answer {
    if explains_book(guess, returned) { result.has(guess.turns) }
  }

  all_rankings()
    .filter(turns => returned.pages.all(page => objection.to_turns(page, turns) is none))
}

fn possible_stops(returned: Book) -> List<Ranking> {
  claim every guess: Answer {
    if explains_book(guess, returned) { result.has(guess.stops) }
  }

  all_rankings().filter(stops => {
    returned.pages.all(page => objection.to_stops(page, stops, returned.bookmarks) is none)
  })
}
