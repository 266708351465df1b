// Finds what one page has against a guess. The two verdicts are built on this, and so is the search
// for a second answer. This module sees the book, and never the history.
import ./answer { Answer, Ranking, Reader }
import ./book { BookmarkPages, Note, Page, Stain }
import ./in_coffee { InCoffee }

// What a page's notes have against an order, whether that's on a full card or alone.
pub type NoteObjection = bends(later: Reader, earlier: Reader) | ink(Note, Stain)

// What a page has against a full card. `owner` is whoever the card gives the bookmark to.
pub type CardObjection =
  | notes(NoteObjection)
  | wrote_beyond(writer: Reader)
  | bookmark(owner: Reader, InCoffee)

// The page has the marks that the objection names, and the order says the opposite of them.
pub spec fn NoteObjection.is_fair(self, page: Page, turns: Ranking) -> Bool {
  match self {
    :bends(later, earlier) => {
      turns.is_before(later, earlier) and any i in 1..page.notes.size {
        page.notes[i - 1].writer == earlier and page.notes[i].writer == later
      }
    }
    :ink(note, stain) => {
      page.notes.has(note)
        and page.stain == stain
        and note.is_soaked != turns.is_before(note.writer, stain.spiller)
    }
  }
}

// The page has the marks that the objection names, and the card says the opposite of them.
pub spec fn CardObjection.is_fair(
  self,
  page: Page,
  answer: Answer,
  bookmarks: BookmarkPages,
) -> Bool {
  match self {
    :notes(reason) => reason.is_fair(page, answer.turns)
    :wrote_beyond(writer) => {
      page.notes.any(note => note.writer == writer)
        and bookmarks[answer.stops.place_of(writer)] < page.number
    }
    :bookmark(owner, found) => {
      found.page == page.number
        and page.bookmark == found.bookmark
        and page.stain == found.stain
        and found.stain.liquid is :coffee
        and answer.stops.place_of(owner) == found.bookmark.place
        and found.bookmark.is_stained != answer.is_before(owner, found.stain.spiller)
    }
  }
}

pub fn to_card(page: Page, answer: Answer, bookmarks: BookmarkPages) -> CardObjection? {
  claim (result is none) == book.explains(answer, page, bookmarks)
  claim if result is some(reason) { reason.is_fair(page, answer, bookmarks) }

  if to_turns(page, answer.turns) is some(reason) { return :notes(reason) }
  to_stops(page, answer.stops, bookmarks) else to_owner(page, answer)
}

// The order and the stops can each be objected to alone, which lets a search rule most out early.
pub fn to_turns(page: Page, turns: Ranking) -> NoteObjection? {
  for i in 1..page.notes.size {
    earlier = page.notes[i - 1].writer
    later = page.notes[i].writer
    if turns.is_before(later, earlier) { return :bends(later, earlier) }
  }

  stain = try page.stain
  note = try page.notes.first_where(each_note => {
    each_note.is_soaked != turns.is_before(each_note.writer, stain.spiller)
  })

  :ink(note, stain)
}

pub fn to_stops(page: Page, stops: Ranking, bookmarks: BookmarkPages) -> CardObjection? {
  beyond = try page.notes.first_where(note => bookmarks[stops.place_of(note.writer)] < page.number)
  :wrote_beyond(beyond.writer)
}

fn to_owner(page: Page, answer: Answer) -> CardObjection? {
  found = try InCoffee.on(page)
  owner = answer.stops.reader_at(found.bookmark.place)
  if found.can_be_left_by(owner, answer.turns) { return none }
  :bookmark(owner, found)
}
