// Finds what a page has against an answer. This module sees the book, and never the history.
import ./answer { Answer, Ranking, Reader }
import ./book { BookmarkPages, Note, Page, Stain }
import ./in_coffee { InCoffee }

pub type CardObjection =
  | wrote_beyond(writer: Reader)
  | bends(later: Reader, earlier: Reader)
  | ink(Note, Stain)
  | bookmark(owner: Reader, InCoffee)

// The page has the marks that the objection names, and the answer says the opposite of them.
pub spec fn CardObjection.is_fair(
  self,
  page: Page,
  answer: Answer,
  bookmarks: BookmarkPages,
) -> Bool {
  match self {
    :wrote_beyond(writer) => {
      page.notes.any(note => note.writer == writer)
        and bookmarks[answer.stops.place_of(writer)] < page.number
    }
    :bends(later, earlier) => {
      answer.is_before(later, earlier) and any i in 1..page.notes.size {
        page.notes[i - 1].writer == earlier and page.notes[i].writer == later
      }
    }
    :ink(note, stain) => {
      page.notes.has(note)
        and page.stain == stain
        and note.is_soaked != answer.is_before(note.writer, stain.spiller)
    }
    :bookmark(owner, found) => {
      found.page == page.number
        and page.bookmark == found.bookmark
        and page.stain == found.stain
        and found.stain.liquid is :coffee
        and answer.stops.place_of(owner) == found.bookmark.place
        and found.bookmark.is_stained != answer.is_before(owner, found.stain.spiller)
    }
  }
}

pub fn to_card(page: Page, answer: Answer, bookmarks: BookmarkPages) -> CardObjection? {
  claim (result is none) == book.explains(answer, page, bookmarks)
  claim if result is some(reason) { reason.is_fair(page, answer, bookmarks) }

  to_turns(page, answer.turns)
    else to_stops(page, answer.stops, bookmarks)
    else to_owner(page, answer)
}

// The order and the stops can each be objected to alone, which lets a search rule most out early.
pub fn to_turns(page: Page, turns: Ranking) -> CardObjection? {
  for i in 1..page.notes.size {
    earlier = page.notes[i - 1].writer
    later = page.notes[i].writer
    if turns.is_before(later, earlier) { return :bends(later, earlier) }
  }

  stain = try page.stain
  note = try page.notes.first_where(each_note => {
    each_note.is_soaked != turns.is_before(each_note.writer, stain.spiller)
  })

  :ink(note, stain)
}

// Whether the page contradicts an order by itself, whoever left the bookmarks.
pub fn rules_out_order(page: Page, turns: Ranking) -> Bool {
  if to_turns(page, turns) is not none { return true }

  // Nobody can have left a bookmark before the first borrower's spill.
  page.bookmark?.is_stained == true
    and page.stain is some(stain)
    and turns.place_of(stain.spiller) == 0
}

pub fn to_stops(page: Page, stops: Ranking, bookmarks: BookmarkPages) -> CardObjection? {
  beyond = try page.notes.first_where(note => bookmarks[stops.place_of(note.writer)] < page.number)
  :wrote_beyond(beyond.writer)
}

fn to_owner(page: Page, answer: Answer) -> CardObjection? {
  found = try InCoffee.on(page)
  owner = answer.stops.reader_at(found.bookmark.place)
  if found.can_be_left_by(owner, answer.turns) { return none }
  :bookmark(owner, found)
}
