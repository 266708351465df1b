// A bookmark that's in coffee, whether it's stained or clean. It's the one kind of mark that ties
// the order to the bookmarks' owners.
import ./answer { Ranking, Reader }
import ./book { Book, Bookmark, Page, PageNumber, Stain }

pub data InCoffee { page: PageNumber, bookmark: Bookmark, stain: Stain }

pub fn InCoffee.on(page: Page) -> InCoffee? {
  (some(bookmark), some(stain)) = (page.bookmark, page.stain) else return none
  if stain.liquid is :seawater { return none }
  InCoffee { page: page.number, bookmark, stain }
}

// In this order, would it look as it does if it were theirs?
pub fn InCoffee.can_be_left_by(self, owner: Reader, turns: Ranking) -> Bool {
  @bookmark.is_stained == turns.is_before(owner, @stain.spiller)
}

pub spec fn InCoffee.is_shown_by(self, returned: Book) -> Bool {
  page = returned.page(@page)
  page.bookmark == @bookmark and page.stain == @stain and @stain.liquid is :coffee
}
