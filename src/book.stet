// The book as it comes back to the library. It has only what the player can see.
import ./answer { Answer, Place, Ranking, Reader, reader_count }

pub const page_count = 240

pub type PageNumber = Int where 1 <= it <= page_count

// How many pages a spill soaks through, on each side of the one where it landed.
pub type Reach = Int where 0 <= it <= page_count

pub type Liquid = coffee | seawater

// The player can tell who the spiller was from their signed apology on the source page.
pub data Stain { liquid: Liquid, source: PageNumber, reach: Reach, spiller: Reader }

pub fn Stain.distance_to(self, number: PageNumber) -> Size { (number - @source).abs() }

pub fn Stain.covers(self, number: PageNumber) -> Bool { @distance_to(number) <= @reach }

// A soaked note is blurred by seawater, or browned by coffee.
pub data Note { writer: Reader, is_soaked: Bool = false }

pub data Bookmark { place: Place, is_stained: Bool = false }

pub data Page {
  number: PageNumber,
  notes: List<Note> = [],  // Each one bends around the one before it.
  stain: Stain? = none,
  bookmark: Bookmark? = none,
}

// The pages that hold the bookmarks, from the front of the book to the back. No two share a page,
// and nobody finishes the book.
pub type BookmarkPages = [PageNumber; reader_count]
  where it[reader_count - 1] < page_count and every i in 1..reader_count { it[i - 1] < it[i] }

pub data Book { pages: List<Page>, bookmarks: BookmarkPages } where pages.size == page_count

pub fn Book.page(self, number: PageNumber) -> read Page { @pages[number - 1] }

pub spec fn Book.has_stain(self, stain: Stain) -> Bool {
  any number: PageNumber { @page(number).stain == stain }
}

pub fn Page.has_note_by(self, writer: Reader) -> Bool { @notes.any(note => note.writer == writer) }

pub fn Page.has_note_or_bookmark(self) -> Bool { not @notes.is_empty() or @bookmark is not none }

// The rules of the game, as the player is told them: could the summer that `answer` describes have
// left this page looking as it does?
pub spec fn explains(answer: Answer, page: Page, bookmarks: BookmarkPages) -> Bool {
  nobody_writes_beyond_their_stop(answer, page, bookmarks)
    and later_notes_bend(answer, page)
    and only_earlier_ink_is_soaked(answer, page)
    and only_earlier_bookmarks_are_stained(answer, page)
}

pub spec fn explains_book(answer: Answer, book: Book) -> Bool {
  every page in book.pages { explains(answer, page, book.bookmarks) }
}

// Taken by itself, could this page follow from the order, with some dealing of the bookmarks?
pub spec fn allows_order(turns: Ranking, page: Page, bookmarks: BookmarkPages) -> Bool {
  any stops: Ranking { explains(Answer { turns, stops }, page, bookmarks) }
}

// Nobody's furthest note is beyond the bookmark that they're dealt.
pub spec fn notes_allow(stops: Ranking, returned: Book) -> Bool {
  every number: PageNumber {
    every note in returned.page(number).notes {
      number <= returned.bookmarks[stops.place_of(note.writer)]
    }
  }
}

// Could this page follow from the order, with some dealing that the book's notes allow?
pub spec fn allows_order_and_notes(turns: Ranking, returned: Book, number: PageNumber) -> Bool {
  any stops: Ranking {
    notes_allow(stops, returned)
      and explains(Answer { turns, stops }, returned.page(number), returned.bookmarks)
  }
}

pub spec fn nobody_writes_beyond_their_stop(
  answer: Answer,
  page: Page,
  bookmarks: BookmarkPages,
) -> Bool {
  every note in page.notes { page.number <= bookmarks[answer.stops.place_of(note.writer)] }
}

pub spec fn later_notes_bend(answer: Answer, page: Page) -> Bool {
  every i in 1..page.notes.size {
    not answer.is_before(page.notes[i].writer, page.notes[i - 1].writer)
  }
}

pub spec fn only_earlier_ink_is_soaked(answer: Answer, page: Page) -> Bool {
  stain = page.stain else return true
  every note in page.notes {
    note.is_soaked == answer.is_before(note.writer, stain.spiller)
  }
}

// Seawater dries clear on a bookmark. A bookmark goes in last, so its owner's coffee misses it.
pub spec fn only_earlier_bookmarks_are_stained(answer: Answer, page: Page) -> Bool {
  stain = page.stain else return true
  bookmark = page.bookmark else return true
  owner = answer.stops.reader_at(bookmark.place)
  stain.liquid is :seawater or bookmark.is_stained == answer.is_before(owner, stain.spiller)
}
