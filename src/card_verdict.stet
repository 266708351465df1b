// The verdict on a full card, which gives the order and everyone's bookmark. order_verdict.stet has
// the verdict on an order alone.
import ./answer { Answer }
import ./book { PageNumber, explains }
import ./objection { CardObjection }
import ./puzzle { Puzzle }

pub data WrongCard { page: PageNumber, reason: CardObjection }

// Returns none for the right answer.
pub fn judge(made: Puzzle, guess: Answer) -> WrongCard? {
  spec returned = made.book
  claim (result is none) == (guess == made.truth)
  claim if result is some(wrong) {
    not explains(guess, returned.page(wrong.page), returned.bookmarks)
  }

  claim if result is some(wrong) {
    wrong.reason.is_fair(returned.page(wrong.page), guess, returned.bookmarks)
  }

  // It's the first page that contradicts the guess.
  claim if result is some(wrong) {
    every earlier in 1..wrong.page { explains(guess, returned.page(earlier), returned.bookmarks) }
  }

  for index, page in made.book.pages {
    if objection.to_card(page, guess, made.book.bookmarks) is some(reason) {
      return WrongCard { page: index + 1, reason }
    }
  }

  none
}
