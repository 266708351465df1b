// Where the player is, and what she can do.
import ./answer { Answer, Place, Ranking, Reader, reader_count }
import ./book { PageNumber, page_count }
import ./card { Card }
import ./card_verdict
import ./hint { Hint }
import ./invent { BookNumber }
import ./notebook { Notebook }
import ./objection { CardObjection }
import ./order_verdict { WrongOrder }
import ./page_art
import ./proofs/nearly_settled { notes_nearly_settle }
import ./rebuttal
import ./volume { Volume }
import ./worksheet { Cursor, Worksheet }

const max_scroll = (page_count - 1) * page_art.height

pub type Screen = rules | reading | edge | card | worksheet | ending

// The words against her last answer, whether a full card or an order alone. They're shown whenever
// their page is.
pub data Rebuttal {
  page: PageNumber,
  text: Text,
  whole_reason: Text? = none,  // if there's more to it than the banner has room for
  is_reason_open: Bool = false,
}

pub type Game {
  pub readonly volume: Frozen<Volume>,
  pub readonly screen: Screen = :rules,
  behind_rules: Screen = :reading,
  behind_worksheet: Screen = :reading,
  pub readonly card: Card = Card.new(),
  pub notebook: Notebook = Notebook.new(),
  pub readonly worksheet: Worksheet = Worksheet.new(),
  pub cursor: Cursor = Cursor {},
  pub readonly hint: Hint? = none,
  pub readonly attempts: Size = 0,
  pub readonly hints_taken: Size = 0,
  pub readonly is_solved: Bool = false,
  pub readonly rebuttal: Rebuttal? = none,
  // She has handed in the right order alone, and hasn't since changed it or filled the card.
  pub readonly is_order_confirmed: Bool = false,
  pub readonly loans_replayed: Size = 0,
  pub is_confirming_quit: Bool = false,
  // The pages form one long strip, and this many rows of it are above the reading position.
  pub readonly scroll: Size = 0,
}
  claim @scroll <= max_scroll
  // Both the hints and the verdict on an order rest on this.
  claim notes_nearly_settle(@volume.puzzle)
  // She's only ever told that the true order is right, and only while a bookmark is missing.
  claim if @is_order_confirmed {
    @card.says_order(@volume.puzzle.truth.turns) and not @card.is_full()
  }
  // The ending gives the answer away.
  claim if @screen is :ending or @behind_rules is :ending or @behind_worksheet is :ending {
    @is_solved
  }

pub fn Game.new(number: BookNumber) -> Game { Game { volume: Frozen.of(Volume.new(number)) } }

pub fn Game.show(edit self, screen: Screen) {
  proved require screen is not :ending

  @screen = screen
}

pub fn Game.open_rules(edit self) { (@behind_rules, @screen) = (@screen, :rules) }

pub fn Game.close_rules(edit self) { @screen = @behind_rules }

pub fn Game.open_worksheet(edit self) { (@behind_worksheet, @screen) = (@screen, :worksheet) }

pub fn Game.close_worksheet(edit self) { @screen = @behind_worksheet }

pub fn Game.has_work_to_lose(self) -> Bool {
  if @is_solved { return false }
  @card.entries != Card.new().entries or not @notebook.pages.is_empty() or @worksheet.has_marks()
}

// The page that's most in view.
pub fn Game.page_number(self) -> PageNumber {
  (@scroll + page_art.height / 2) / page_art.height + 1
}

pub fn Game.scroll_by(edit self, rows: Int) { @scroll = (@scroll + rows).clamp(0, max_scroll) }

pub fn Game.open_at(edit self, number: PageNumber) { @scroll = (number - 1) * page_art.height }

// Stops at the covers.
pub fn Game.turn_pages(edit self, count: Int) {
  @open_at((@page_number() + count).clamp(1, page_count))
}

// Goes on to the next page that has a note or a bookmark, if there is one.
pub fn Game.next_mark(edit self) {
  after = @volume.puzzle.book.pages[@page_number()..]
  if after.first_where(page => page.has_note_or_bookmark()) is some(found) {
    @open_at(found.number)
  }
}

pub fn Game.previous_mark(edit self) {
  before = @volume.puzzle.book.pages[..@page_number() - 1]
  if before.last_where(page => page.has_note_or_bookmark()) is some(found) {
    @open_at(found.number)
  }
}

pub fn Game.move_pencil(edit self, rows: Int) { @card.move_pencil(rows) }

pub fn Game.enter_reader(edit self, reader: Reader) {
  before = @card.order()
  @card.enter_reader(reader)
  if @card.order() != before { @is_order_confirmed = false }
}

pub fn Game.enter_bookmark(edit self, bookmark: Place) {
  @card.enter_bookmark(bookmark)
  if @card.answer() is not none { @is_order_confirmed = false }
}

pub fn Game.erase_bookmark(edit self) { @card.erase_bookmark() }

// Marks the square under the cursor, or erases it if `mark` is none.
pub fn Game.mark_square(edit self, mark: Bool?) {
  before = copy @worksheet
  @worksheet.set(@cursor.square(), mark)
  if @worksheet != before { @hint = none }
}

pub fn Game.take_hint(edit self) {
  // It's counted if it changed a mark, unless she has already solved the book.
  claim @hints_taken
    == old @hints_taken + if @worksheet != old @worksheet and not @is_solved { 1 } else { 0 }

  given = hint.give(@volume.puzzle, edit @worksheet)
  if given is not :finished and not @is_solved { @hints_taken += 1 }
  @hint = given
}

// Opens the book at the hint's clue, if it has one.
pub fn Game.follow_hint(edit self) {
  number = @hint?.page() else return
  @open_at(number)
  @screen = :reading
}

// Hands in the order alone, unless the card is full.
pub fn Game.hand_in(edit self) {
  require @screen is :card
  claim (@screen is :ending) == (old @card).says(@volume.puzzle.truth)
  claim @is_solved == (old @is_solved or (old @card).says(@volume.puzzle.truth))
  claim identical(@volume, old @volume) and @card == old @card
  claim @worksheet == old @worksheet
  claim @attempts == old @attempts + if old @is_solved { 0 } else { 1 }

  // The right order alone leaves her on the card, confirmed and with no banner.
  claim @is_order_confirmed
    == (not @card.is_full() and @card.says_order(@volume.puzzle.truth.turns))
  claim if @is_order_confirmed { @screen is :card and @rebuttal is none }

  // A wrong one opens the book at its page, with a fair reason. None of her bookmarks come into
  // it.
  claim every turns: Ranking {
    made = @volume.puzzle
    if not @card.is_full() and @card.says_order(turns) and turns != made.truth.turns {
      @screen is :reading
        and order_verdict.is_page_due(made, turns, @page_number())
        and @rebuttal is some(shown)
        and shown.page == @page_number()
        and any found: WrongOrder {
          found.page == shown.page
            and found.is_fair(turns, made.book)
            and found.can_be_checked(turns, made.book)
            and shown.text == rebuttal.against_order(found.reason, turns)
            and shown.whole_reason == rebuttal.whole_reason(found.reason, turns)
        }
    }
  }

  // A wrong answer leaves the book open at the first page that it can't explain.
  claim every guess: Answer {
    if @card.says(guess) and guess != @volume.puzzle.truth {
      returned = @volume.puzzle.book
      @screen is :reading and every number in 1..=@page_number() {
        book.explains(guess, returned.page(number), returned.bookmarks) == (number < @page_number())
      }
    }
  }

  // The rebuttal is for that page, and it words a fair objection to this very card.
  claim every guess: Answer {
    if @card.says(guess) and guess != @volume.puzzle.truth {
      returned = @volume.puzzle.book
      @rebuttal is some(shown) and shown.page == @page_number() and any reason: CardObjection {
        reason.is_fair(returned.page(shown.page), guess, returned.bookmarks)
          and shown.text == rebuttal.against_card(reason, guess, returned.bookmarks)
      }
    }
  }

  if not @is_solved { @attempts += 1 }
  guess = @card.answer() else return @hand_in_order()
  found = card_verdict.judge(@volume.puzzle, guess) else {
    @is_solved = true
    @rebuttal = none
    @loans_replayed = 0
    @screen = :ending
    return
  }

  text = rebuttal.against_card(found.reason, guess, @volume.puzzle.book.bookmarks)
  @rebut(Rebuttal { page: found.page, text })
}

fn Game.hand_in_order(edit self) {
  proved require not @card.is_full()

  turns = @card.order()
  found = order_verdict.judge(@volume.puzzle, turns) else {
    @is_order_confirmed = true
    @rebuttal = none
    return
  }

  @rebut(Rebuttal {
    page: found.page,
    text: rebuttal.against_order(found.reason, turns),
    whole_reason: rebuttal.whole_reason(found.reason, turns),
  })
}

fn Game.rebut(edit self, take shown: Rebuttal) {
  @open_at(shown.page)
  @rebuttal = shown
  @screen = :reading
}

pub fn Game.toggle_reason(edit self) {
  if edit @rebuttal is some(shown) and shown.whole_reason is not none {
    shown.is_reason_open = not shown.is_reason_open
  }
}

pub fn Game.replay_next_loan(edit self) { @loans_replayed = min(@loans_replayed + 1, reader_count) }

// After the last number, the shelf starts again.
pub fn Game.take_next_book(edit self) { self = Game.new(@volume.number.checked_add(1) else 1) }
