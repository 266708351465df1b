// A book that has exactly one answer, and the verdict on a guess.
import ./answer { Answer, Ranking, all_rankings, swapped }
import ./book {
  Book, Page, PageNumber, Stain, allows_order, allows_order_and_notes, explains, explains_book,
}
import ./card_verdict
import ./history { History }
import ./layout
import ./objection
import ./refutation { Refutation }
import ./trail

pub type Puzzle { pub readonly book: Book, pub readonly truth: Answer }
  // The book allows the true answer, and no other.
  claim explains_book(@truth, @book)
  claim every guess: Answer {
    if explains_book(guess, @book) { guess == @truth }
  }
  claim layout.is_sound(@book)

// Returns none if the summer's marks leave more than one answer open.
pub fn Puzzle.of(summer: History) -> Puzzle? {
  claim if result is some(puzzle) {
    puzzle.truth == summer.truth and puzzle.book == summer.book()
  }

  claim if result is some(puzzle) {
    every stain: Stain { puzzle.book.has_stain(stain) == summer.spills.has(stain) }
  }

  returned = summer.book()
  if rival(returned, summer.truth) is not none { return none }
  Puzzle { book: returned, truth: summer.truth }
}

// Returns an answer besides `truth` that the book allows.
pub fn rival(returned: Book, truth: Answer) -> Answer? {
  claim if result is some(other) { other != truth and explains_book(other, returned) }
  claim if result is none {
    every guess: Answer {
      if explains_book(guess, returned) { guess == truth }
    }
  }

  candidates(returned).first_where(guess => {
    guess != truth
      and returned.pages.all(page => objection.to_card(page, guess, returned.bookmarks) is none)
  })
}

fn candidates(returned: Book) -> List<Answer> {
  claim every guess: Answer {
    if explains_book(guess, returned) { result.has(guess) }
  }

  stoppings = possible_stops(returned)
  possible_orders(returned).flat_map(turns => stoppings.map(stops => Answer { turns, stops }))
}

fn possible_orders(returned: Book) -> List<Ranking> {
  claim every guess: Answer {
    if explains_book(guess, returned) { result.has(guess.turns) }
  }

  all_rankings()
    .filter(turns => returned.pages.all(page => objection.to_turns(page, turns) is none))
}

fn possible_stops(returned: Book) -> List<Ranking> {
  claim every guess: Answer {
    if explains_book(guess, returned) { result.has(guess.stops) }
  }

  all_rankings().filter(stops => {
    returned.pages.all(page => objection.to_stops(page, stops, returned.bookmarks) is none)
  })
}

// It's the first page that rules out the order by itself. If none does, it's the first that rules
// it out in every dealing that the notes allow. Failing that, it's the first that does in the true
// one.
pub spec fn Puzzle.refutes_order_at(self, turns: Ranking, number: PageNumber) -> Bool {
  if any other: PageNumber { not allows_order(turns, @book.page(other), @book.bookmarks) } {
    every other in 1..=number {
      allows_order(turns, @book.page(other), @book.bookmarks) == (other < number)
    }
  } else if any other: PageNumber { not allows_order_and_notes(turns, @book, other) } {
    every other in 1..=number {
      allows_order_and_notes(turns, @book, other) == (other < number)
    }
  } else {
    every other in 1..=number {
      explains(Answer { ..@truth, turns }, @book.page(other), @book.bookmarks) == (other < number)
    }
  }
}

// Returns none for the right order. The reasons that are easier to check go first.
pub fn Puzzle.contradict_order(self, turns: Ranking) -> Refutation? {
  proved require trail.is_laid(self)
  claim never panics
  claim (result is none) == (turns == @truth.turns)
  claim if result is some(found) {
    @refutes_order_at(turns, found.page) and @is_fair_to_order(turns, found)
  }

  // She can check it from just the pages that it points to.
  claim if result is some(found) { found.can_be_checked(turns, @book) }

  guess = Answer { ..@truth, turns }
  for index, page in @book.pages {
    invariant every earlier in 1..=index {
      allows_order(turns, @book.page(earlier), @book.bookmarks)
    }

    proof ruling_out_is_exact(self, turns, index + 1)
    if objection.rules_out_order(page, turns)
        and objection.to_card(page, guess, @book.bookmarks) is some(reason) {
      return Refutation { page: index + 1, reason: :by_itself(reason) }
    }
  }

  // The notes never settle the order, so it can still be wrong about a bookmark in coffee.
  for index, _ in @book.pages {
    invariant every earlier in 1..=index { allows_order_and_notes(turns, @book, earlier) }

    page = index + 1
    proof refutation.one_bookmark_is_exact(self, turns, page)
    if refutation.from_one_bookmark(@book, turns, page) is some(reason) {
      proof refutation.a_true_reason_can_be_checked(Refutation { page, reason }, turns, @book)
      return Refutation { page, reason }
    }
  }

  found = try card_verdict.judge(self, guess)
  proof refutation.two_bookmarks_are_enough(self, turns, found.page)
  reason = refutation.from_two_bookmarks(@book, turns, found.page)
    else panic("an invented book's notes leave just two bookmarks open")
  Refutation { page: found.page, reason }
}

// The reason points to marks that are in the book, and that the order gets wrong.
pub spec fn Puzzle.is_fair_to_order(self, turns: Ranking, found: Refutation) -> Bool {
  :by_itself(reason) = found.reason else return found.is_true_of_bookmarks(turns, @book)
  reason is not :wrote_beyond(_)
    and reason.is_fair(@book.page(found.page), Answer { ..@truth, turns }, @book.bookmarks)
}

proof fn ruling_out_is_exact(made: Puzzle, turns: Ranking, number: PageNumber) {
  spec page = made.book.page(number)
  claim objection.rules_out_order(page, turns) != allows_order(turns, page, made.book.bookmarks)

  (stops, bookmarks) = (made.truth.stops, made.book.bookmarks)
  prove explains(made.truth, page, bookmarks)
  (some(bookmark), some(stain)) = (page.bookmark, page.stain) else {
    prove objection.rules_out_order(page, turns)
      != explains(Answer { turns, stops }, page, bookmarks)
    return
  }

  // A stained bookmark could be the first borrower's, and a clean one the spiller's own.
  owner = if bookmark.is_stained { turns.reader_at(0) } else { stain.spiller }
  dealt = swapped(stops, owner, stops.reader_at(bookmark.place))
  prove objection.rules_out_order(page, turns)
    != explains(Answer { turns, stops: dealt }, page, bookmarks)
}
