// How the marks lie in any book, whatever its answer. `explains` takes these for granted.
import ./answer { Place }
import ./book { Book, PageNumber }

pub spec fn is_numbered_in_order(returned: Book) -> Bool {
  every number: PageNumber { returned.page(number).number == number }
}

// Each bookmark is on the page that's listed for it, and on no other.
pub spec fn lists_its_bookmarks(returned: Book) -> Bool {
  every number: PageNumber {
    every place: Place {
      (returned.page(number).bookmark?.place == place) == (returned.bookmarks[place] == number)
    }
  }
}
