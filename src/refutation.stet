// Why an order is wrong, in terms that she can check. The code sees the book, and only the proofs
// see its answer.
part proofs/refutation

import ./answer { Answer, Place, Ranking, Reader }
import ./book { Book, PageNumber, allows_order, allows_order_and_notes, explains, notes_allow }
import ./in_coffee { InCoffee }
import ./layout
import ./objection { CardObjection }
import ./puzzle { Puzzle }
import ./shortlist { Shortlist }
import ./trail

pub type Reason =
  | by_itself(CardObjection)  // The page is enough, whoever left the bookmarks.
  | one_bookmark(Shortlist, InCoffee)  // Nobody on the shortlist can have left it.
  | two_bookmarks(Shortlist, Reader, InCoffee, InCoffee)  // This reader can have left neither.

pub data Refutation { page: PageNumber, reason: Reason }

// The pages that the reason points to contradict the order, however the bookmarks are dealt.
pub spec fn Refutation.can_be_checked(self, turns: Ranking, returned: Book) -> Bool {
  every stops: Ranking {
    any number: PageNumber {
      @points_to(number)
        and not explains(Answer { turns, stops }, returned.page(number), returned.bookmarks)
    }
  }
}

spec fn Refutation.points_to(self, number: PageNumber) -> Bool {
  match @reason {
    :by_itself(_) => number == @page
    :one_bookmark(listed, found) =>
      number == found.page or listed.notes.any(note => note.page == number)
    :two_bookmarks(listed, _, first, last) => {
      number == first.page or number == last.page or listed.notes.any(note => note.page == number)
    }
  }
}

// Returns none unless the page has a bookmark that nobody on its shortlist can have left.
pub fn from_one_bookmark(returned: Book, turns: Ranking, number: PageNumber) -> Reason? {
  claim never panics

  found = try InCoffee.on(returned.page(number))
  listed = shortlist.of(returned, found.bookmark.place)
  if listed.readers.any(reader => found.can_be_left_by(reader, turns)) { return none }
  :one_bookmark(listed, found)
}

// Returns none unless someone on the shortlist of this page's bookmark can have left neither it nor
// its neighbor. The two come in the book's order, so that nothing hints at whose is whose.
pub fn from_two_bookmarks(returned: Book, turns: Ranking, number: PageNumber) -> Reason? {
  claim never panics

  bookmark = try returned.page(number).bookmark
  listed = shortlist.of(returned, bookmark.place)
  first = try InCoffee.on(returned.page(returned.bookmarks[listed.first]))
  last = try InCoffee.on(returned.page(returned.bookmarks[listed.last]))
  reader = try listed.readers.first_where(owner => {
    not first.can_be_left_by(owner, turns) and not last.can_be_left_by(owner, turns)
  })

  :two_bookmarks(listed, reader, first, last)
}
