// How the marks lie in any book, whatever its answer. `explains` takes these for granted.
import ../answer { Place }
import ../book { Book, Note, Page, PageNumber }

pub spec fn is_sound(returned: Book) -> Bool {
  is_numbered_in_order(returned)
    and lists_its_bookmarks(returned)
    and has_unbroken_stains(returned)
    and has_every_apology(returned)
    and returned.pages.all(fits_its_margin)
    and returned.pages.all(has_a_cause_for_each_mark)
}

spec fn is_numbered_in_order(returned: Book) -> Bool {
  every number: PageNumber { returned.page(number).number == number }
}

// Each bookmark is on the page that's listed for it, and on no other.
spec fn lists_its_bookmarks(returned: Book) -> Bool {
  every number: PageNumber {
    every place: Place {
      (returned.page(number).bookmark?.place == place) == (returned.bookmarks[place] == number)
    }
  }
}

// A stain is on just the pages within its reach, so no other stain can interrupt it.
spec fn has_unbroken_stains(returned: Book) -> Bool {
  every number: PageNumber {
    if returned.page(number).stain is some(stain) {
      every other: PageNumber {
        (returned.page(other).stain == stain)
          == (stain.source - stain.reach <= other <= stain.source + stain.reach)
      }
    }
  }
}

// The page where a spill landed has the spiller's note, unspoiled, and nobody else's.
spec fn has_every_apology(returned: Book) -> Bool {
  every number: PageNumber {
    if returned.page(number).stain is some(stain) {
      returned.page(stain.source).notes == [Note { writer: stain.spiller, is_soaked: false }]
    }
  }
}

// The captions and the drawing have room for no more than this.
pub spec fn fits_its_margin(page: Page) -> Bool {
  page.notes.size <= if page.bookmark is not none { 0 } else if page.stain is none { 2 } else { 1 }
}

// Ink is only spoiled in a stain, and a bookmark only in coffee.
pub spec fn has_a_cause_for_each_mark(page: Page) -> Bool {
  (page.stain is not none or page.notes.all(note => not note.is_soaked))
    and (page.stain?.liquid == :coffee or page.bookmark?.is_stained != true)
}

pub proof fn pages_know_their_numbers(returned: Book) {
  require is_sound(returned)
  claim every page in returned.pages { page == returned.page(page.number) }
}
