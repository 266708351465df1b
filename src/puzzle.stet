// A book that has exactly one answer, and the verdict on a guess.
import ./answer { Answer, Ranking, all_rankings }
import ./book { Book, Page, PageNumber, Stain, explains, explains_book }
import ./history { History }
import ./layout
import ./objection { Objection }

pub type Puzzle { pub readonly book: Book, pub readonly truth: Answer }
  // The book allows the true answer, and no other.
  claim explains_book(@truth, @book)
  claim every guess: Answer {
    if explains_book(guess, @book) { guess == @truth }
  }
  claim layout.is_sound(@book)

// Returns none if the summer's marks leave more than one answer open.
pub fn Puzzle.of(summer: History) -> Puzzle? {
  claim if result is some(puzzle) {
    puzzle.truth == summer.truth and puzzle.book == summer.book()
  }

  claim if result is some(puzzle) {
    every stain: Stain { puzzle.book.has_stain(stain) == summer.spills.has(stain) }
  }

  returned = summer.book()
  if rival(returned, summer.truth) is not none { return none }
  Puzzle { book: returned, truth: summer.truth }
}

// Returns an answer besides `truth` that the book allows.
pub fn rival(returned: Book, truth: Answer) -> Answer? {
  claim if result is some(other) { other != truth and explains_book(other, returned) }
  claim if result is none {
    every guess: Answer {
      if explains_book(guess, returned) { guess == truth }
    }
  }

  candidates(returned).first_where(guess => {
    guess != truth and first_contradiction(returned, guess) is none
  })
}

fn candidates(returned: Book) -> List<Answer> {
  claim every guess: Answer {
    if explains_book(guess, returned) { result.has(guess) }
  }

  stoppings = possible_stops(returned)
  possible_orders(returned).flat_map(turns => stoppings.map(stops => Answer { turns, stops }))
}

fn possible_orders(returned: Book) -> List<Ranking> {
  claim every guess: Answer {
    if explains_book(guess, returned) { result.has(guess.turns) }
  }

  all_rankings()
    .filter(turns => returned.pages.all(page => objection.to_turns(page, turns) is none))
}

fn possible_stops(returned: Book) -> List<Ranking> {
  claim every guess: Answer {
    if explains_book(guess, returned) { result.has(guess.stops) }
  }

  all_rankings().filter(stops => {
    returned.pages.all(page => objection.to_stops(page, stops, returned.bookmarks) is none)
  })
}

pub data Contradiction { page: PageNumber, reason: Objection }

fn first_contradiction(returned: Book, guess: Answer) -> Contradiction? {
  claim (result is none) == explains_book(guess, returned)
  claim if result is some(found) {
    not explains(guess, returned.page(found.page), returned.bookmarks)
      and objection.is_fair(found.reason, returned.page(found.page), guess, returned.bookmarks)
      and every earlier in 1..found.page {
        explains(guess, returned.page(earlier), returned.bookmarks)
      }
  }

  for index, page in returned.pages {
    if objection.to_answer(page, guess, returned.bookmarks) is some(reason) {
      return Contradiction { page: index + 1, reason }
    }
  }

  none
}

// Returns none for the right answer.
pub fn Puzzle.contradict(self, guess: Answer) -> Contradiction? {
  claim (result is none) == (guess == @truth)
  claim if result is some(found) { not explains(guess, @book.page(found.page), @book.bookmarks) }
  claim if result is some(found) {
    objection.is_fair(found.reason, @book.page(found.page), guess, @book.bookmarks)
  }

  // It's the first page that contradicts the guess.
  claim if result is some(found) {
    every earlier in 1..found.page { explains(guess, @book.page(earlier), @book.bookmarks) }
  }

  first_contradiction(@book, guess)
}

// Returns none for the right order. She can check a page that rules out her order by itself without
// knowing whose bookmark is whose, so one of those goes first.
pub fn Puzzle.contradict_order(self, turns: Ranking) -> Contradiction? {
  guess = Answer { ..@truth, turns }
  for index, page in @book.pages {
    if objection.rules_out_order(page, turns)
        and objection.to_answer(page, guess, @book.bookmarks) is some(reason) {
      return Contradiction { page: index + 1, reason }
    }
  }

  // The notes never settle the order, so it can still be wrong about a bookmark's real owner.
  @contradict(guess)
}
