// What the player is told about a page. Unlike the page itself, it doesn't say whose stain it has.
import ./answer { Place, Reader }
import ./book { Bookmark, Liquid, Note, Page, PageNumber, Stain }
import ./in_coffee { InCoffee }

// Which way she has to turn, to reach the page where a spill landed.
pub type Direction = back | onward

pub type Clue =
  | only_story
  | stain(Liquid, Direction)
  | note(writer: Reader)
  | bend(later: Reader, earlier: Reader)
  | apology(spiller: Reader, Liquid)
  | note_in_stain(Note, Liquid, Direction)
  | bookmark(Place)
  | bookmark_in_coffee(Bookmark, Direction)

pub fn on(page: Page) -> Clue {
  if InCoffee.on(page) is some(found) {
    return :bookmark_in_coffee(found.bookmark, toward_source(found.stain, page.number))
  }

  if page.bookmark is some(bookmark) { return :bookmark(bookmark.place) }
  match (page.notes[..], page.stain) {
    ([], none) => :only_story
    ([], some(stain)) => :stain(stain.liquid, toward_source(stain, page.number))
    ([note], none) => :note(note.writer)
    ([note], some(stain)) if stain.source == page.number => :apology(note.writer, stain.liquid)
    ([note], some(stain)) => :note_in_stain(note, stain.liquid, toward_source(stain, page.number))
    ([earlier, later, ..], _) => :bend(later.writer, earlier.writer)
  }
}

fn toward_source(stain: Stain, number: PageNumber) -> Direction {
  if stain.source < number { :back } else { :onward }
}
