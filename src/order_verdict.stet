// The verdict on an order that's handed in alone, in terms that the player can check. The answer
// helps to choose a page, but a reason is made from the book alone. card_verdict.stet has the
// verdict on a full card.
part proofs/order_verdict

import ./answer { Answer, Place, Ranking, Reader, swapped }
import ./book {
  Book, Page, PageNumber, allows_order, allows_order_and_notes, explains, notes_allow,
}
import ./card_verdict
import ./in_coffee { InCoffee }
import ./objection { NoteObjection }
import ./proofs/layout
import ./proofs/nearly_settled { notes_nearly_settle }
import ./puzzle { Puzzle }
import ./shortlist { Shortlist }

// What the book has against an order. The first two need just one page, whoever left the bookmarks.
// None of them holds a bookmark's true owner, so no rebuttal can let that slip.
pub type OrderObjection =
  | notes(NoteObjection)
  | spiller_first(InCoffee)  // It's stained, so somebody had the book before the spiller.
  | one_bookmark(Shortlist, InCoffee)  // Nobody on the shortlist can have left it.
  | two_bookmarks(Shortlist, Reader, InCoffee, InCoffee)  // This reader can have left neither.

pub data WrongOrder { page: PageNumber, reason: OrderObjection }

// Returns none for the right order. The reasons that are easier to check go first.
pub fn judge(made: Puzzle, turns: Ranking) -> WrongOrder? {
  proved require notes_nearly_settle(made)
  claim never panics
  claim (result is none) == (turns == made.truth.turns)
  claim if result is some(wrong) {
    is_page_due(made, turns, wrong.page) and wrong.is_fair(turns, made.book)
  }

  // She can check it from just the pages that it points to.
  claim if result is some(wrong) { wrong.can_be_checked(turns, made.book) }

  returned = made.book
  for index, page in returned.pages {
    invariant every earlier in 1..=index {
      allows_order(turns, returned.page(earlier), returned.bookmarks)
    }

    proof page_alone_is_exact(made, turns, index + 1)
    if from_page_alone(page, turns) is some(reason) {
      return WrongOrder { page: index + 1, reason }
    }
  }

  // The notes never settle the order, so it can still be wrong about a bookmark in coffee.
  for index, _ in returned.pages {
    invariant every earlier in 1..=index { allows_order_and_notes(turns, returned, earlier) }

    page = index + 1
    proof one_bookmark_is_exact(made, turns, page)
    if from_one_bookmark(returned, turns, page) is some(reason) {
      proof a_fair_reason_can_be_checked(WrongOrder { page, reason }, turns, returned)
      return WrongOrder { page, reason }
    }
  }

  // No one bookmark will do, so it gets the page that a card with the true bookmarks would.
  page = (try card_verdict.judge(made, Answer { ..made.truth, turns })).page
  proof two_bookmarks_are_enough(made, turns, page)
  reason = from_two_bookmarks(returned, turns, page)
    else panic("an invented book's notes leave just two bookmarks open")
  WrongOrder { page, reason }
}

// Returns none unless the page contradicts the order by itself, whoever left the bookmarks.
fn from_page_alone(page: Page, turns: Ranking) -> OrderObjection? {
  if objection.to_turns(page, turns) is some(reason) { return :notes(reason) }
  found = try InCoffee.on(page)
  is_spiller_first = turns.place_of(found.stain.spiller) == 0
  if found.bookmark.is_stained and is_spiller_first { :spiller_first(found) } else { none }
}

// Returns none unless the page has a bookmark that nobody on its shortlist can have left.
fn from_one_bookmark(returned: Book, turns: Ranking, number: PageNumber) -> OrderObjection? {
  claim never panics

  found = try InCoffee.on(returned.page(number))
  listed = shortlist.of(returned, found.bookmark.place)
  if listed.readers.any(reader => found.can_be_left_by(reader, turns)) { return none }
  :one_bookmark(listed, found)
}

// Returns none unless someone on the shortlist of this page's bookmark can have left neither it nor
// its neighbor. The two come in the book's order, so that nothing hints at whose is whose.
fn from_two_bookmarks(returned: Book, turns: Ranking, number: PageNumber) -> OrderObjection? {
  claim never panics

  bookmark = try returned.page(number).bookmark
  listed = shortlist.of(returned, bookmark.place)
  first = try InCoffee.on(returned.page(returned.bookmarks[listed.first]))
  last = try InCoffee.on(returned.page(returned.bookmarks[listed.last]))
  reader = try listed.readers.first_where(owner => {
    not first.can_be_left_by(owner, turns) and not last.can_be_left_by(owner, turns)
  })

  :two_bookmarks(listed, reader, first, last)
}

// The rest is what `judge` claims, and never runs.

// It's the first page that rules out the order by itself. If none does, it's the first that rules
// it out in every dealing that the notes allow. Failing that, it's the first that does in the true
// one.
pub spec fn is_page_due(made: Puzzle, turns: Ranking, number: PageNumber) -> Bool {
  if any other: PageNumber {
    not allows_order(turns, made.book.page(other), made.book.bookmarks)
  } {
    every other in 1..=number {
      allows_order(turns, made.book.page(other), made.book.bookmarks) == (other < number)
    }
  } else if any other: PageNumber { not allows_order_and_notes(turns, made.book, other) } {
    every other in 1..=number {
      allows_order_and_notes(turns, made.book, other) == (other < number)
    }
  } else {
    every other in 1..=number {
      explains(Answer { ..made.truth, turns }, made.book.page(other), made.book.bookmarks)
        == (other < number)
    }
  }
}

// The reason points to marks that are in the book, and that the order gets wrong.
pub spec fn WrongOrder.is_fair(self, turns: Ranking, returned: Book) -> Bool {
  match @reason {
    :notes(reason) => reason.is_fair(returned.page(@page), turns)
    :spiller_first(found) => {
      found.page == @page
        and found.is_shown_by(returned)
        and every reader: Reader { is_misplaced(reader, found, turns) }
    }
    :one_bookmark(listed, found) => {
      found.page == @page and lists_owners(listed, found, returned) and every reader: Reader {
        if listed.readers.has(reader) { is_misplaced(reader, found, turns) }
      }
    }
    :two_bookmarks(listed, reader, first, last) => {
      (first.page == @page or last.page == @page)
        and lists_owners(listed, first, returned)
        and lists_owners(listed, last, returned)
        and first.bookmark.place == listed.first
        and last.bookmark.place == listed.last
        and listed.last == listed.first + 1
        and listed.readers.has(reader)
        and is_misplaced(reader, first, turns)
        and is_misplaced(reader, last, turns)
    }
  }
}

// The book has this bookmark in coffee, and the shortlist has just those whom the notes allow it.
spec fn lists_owners(listed: Shortlist, found: InCoffee, returned: Book) -> Bool {
  found.is_shown_by(returned)
    and listed.is_shown_by(returned)
    and listed.first <= found.bookmark.place <= listed.last
    and listed.has_just_those_allowed(returned)
}

// The order puts them on the wrong side of the spill, for this bookmark to be theirs.
spec fn is_misplaced(reader: Reader, found: InCoffee, turns: Ranking) -> Bool {
  (turn, spill) = (turns.place_of(reader), turns.place_of(found.stain.spiller))
  if found.bookmark.is_stained { turn >= spill } else { turn < spill }
}

// The pages that the reason points to contradict the order, however the bookmarks are dealt.
pub spec fn WrongOrder.can_be_checked(self, turns: Ranking, returned: Book) -> Bool {
  every stops: Ranking {
    any number: PageNumber {
      @points_to(number)
        and not explains(Answer { turns, stops }, returned.page(number), returned.bookmarks)
    }
  }
}

spec fn WrongOrder.points_to(self, number: PageNumber) -> Bool {
  match @reason {
    :notes(_) | :spiller_first(_) => number == @page
    :one_bookmark(listed, found) =>
      number == found.page or listed.notes.any(note => note.page == number)
    :two_bookmarks(listed, _, first, last) => {
      number == first.page or number == last.page or listed.notes.any(note => note.page == number)
    }
  }
}
