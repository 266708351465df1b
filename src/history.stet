// What really happened over the summer, and the book that it leaves behind.
import ./answer { Answer, Place, Reader }
import ./book { Book, Bookmark, BookmarkPages, Note, Page, PageNumber, Stain, page_count }
import ./proofs/layout

pub data Jotting { writer: Reader, page: PageNumber }

pub type History {
  pub readonly truth: Answer,
  pub readonly bookmarks: BookmarkPages,
  pub readonly jottings: List<Jotting> = [],
  pub readonly spills: List<Stain> = [],
}
  // Nobody writes or spills beyond the page where they gave up.
  claim every jotting in @jottings {
    jotting.page <= @bookmarks[@truth.stops.place_of(jotting.writer)]
  }
  claim every spill in @spills {
    spill.source <= @bookmarks[@truth.stops.place_of(spill.spiller)]
  }
  // Whoever spills something owns up on that page.
  claim every spill in @spills {
    @jottings.has(Jotting { writer: spill.spiller, page: spill.source })
  }
  // No two stains share a page.
  claim every number: PageNumber {
    every spill in @spills {
      every other in @spills {
        if spill.covers(number) and other.covers(number) { spill == other }
      }
    }
  }
  // No margin is overfull.
  claim every number: PageNumber {
    @jottings.count(jotting => jotting.page == number) <= capacity(@bookmarks, @spills, number)
  }

spec fn capacity(bookmarks: BookmarkPages, spills: [Stain], number: PageNumber) -> Int {
  if bookmarks.has(number) { 0 } else if spills.any(spill => spill.covers(number)) { 1 } else { 2 }
}

pub fn History.new(truth: Answer, bookmarks: BookmarkPages) -> History {
  History { truth, bookmarks }
}

pub fn History.last_page(self, reader: Reader) -> PageNumber {
  @bookmarks[@truth.stops.place_of(reader)]
}

pub fn History.stain_on(self, number: PageNumber) -> Stain? {
  @spills.first_where(spill => spill.covers(number))
}

// How many more notes fit in a page's margin. A bookmark fills it. A stained page holds only one,
// so that the stain plainly covers all of the ink.
pub fn History.room_on(self, number: PageNumber) -> Int {
  size = if @bookmarks.has(number) { 0 } else if @stain_on(number) is none { 2 } else { 1 }
  size - @jottings.count(jotting => jotting.page == number)
}

// Returns false if the writer never got that far, or the margin is full.
pub fn History.write(edit self, writer: Reader, page: PageNumber) -> Bool {
  if page > @last_page(writer) or @room_on(page) <= 0 { return false }
  @jottings.push(Jotting { writer, page })
  true
}

// Adds a spill and its apology. Returns false if the spiller never got that far, if there's no room
// to apologize, or if a page that it reaches already has a note or a stain.
pub fn History.spill(edit self, stain: Stain) -> Bool {
  if stain.source > @last_page(stain.spiller) or @room_on(stain.source) <= 0 { return false }
  if @spills.any(other => other.distance_to(stain.source) <= other.reach + stain.reach)
      or @jottings.any(jotting => stain.covers(jotting.page)) {
    return false
  }

  @jottings.push(Jotting { writer: stain.spiller, page: stain.source })
  @spills.push(stain)
  true
}

pub fn History.book(self) -> Book {
  claim book.explains_book(@truth, result)
  claim result.bookmarks == @bookmarks
  claim layout.is_sound(result)

  // It has all of the summer's stains and notes, and no others.
  claim every stain: Stain { result.has_stain(stain) == @spills.has(stain) }
  claim every jotting: Jotting {
    result.page(jotting.page).notes.any(note => note.writer == jotting.writer)
      == @jottings.has(jotting)
  }

  pages = List.filled_by(page_count, index => @page(index + 1))
  returned = Book { pages, bookmarks: @bookmarks }

  // Each spill shows on the page where it landed.
  prove every spill in @spills { returned.page(spill.source).stain == spill }
  returned
}

fn History.page(self, number: PageNumber) -> Page {
  claim book.explains(@truth, result, @bookmarks)
  claim result.number == number, layout.fits_its_margin(result)
  claim layout.has_a_cause_for_each_mark(result)

  // The page has all of the summer's marks, and no others.
  claim every stain: Stain {
    (result.stain == stain) == (@spills.has(stain) and stain.covers(number))
  }

  claim every writer: Reader {
    result.notes.any(note => note.writer == writer)
      == @jottings.has(Jotting { writer, page: number })
  }

  claim every place: Place {
    (result.bookmark?.place == place) == (@bookmarks[place] == number)
  }

  stain = @stain_on(number)
  notes = @jottings_on(number).map(jotting => Note {
    writer: jotting.writer,
    is_soaked: stain is some(spill) and @truth.is_before(jotting.writer, spill.spiller),
  })

  Page { number, notes, stain, bookmark: @bookmark_on(number, stain) }
}

// Returns them in the order that they were written.
fn History.jottings_on(self, number: PageNumber) -> List<Jotting> {
  @jottings
    .filter(jotting => jotting.page == number)
    .sorted_by(jotting => @truth.turns.place_of(jotting.writer))
}

fn History.bookmark_on(self, number: PageNumber, stain: Stain?) -> Bookmark? {
  place: Place = try @bookmarks.find(number)
  is_stained = stain is some(spill)
    and spill.liquid is :coffee
    and @truth.is_before(@truth.stops.reader_at(place), spill.spiller)
  Bookmark { place, is_stained }
}
