// Who can have left a bookmark, going by the borrowers' furthest notes. This module sees the book,
// and never its answer.
import ./answer { Place, Reader, reader_count }
import ./book { Book, PageNumber }

pub data FurthestNote { writer: Reader, page: PageNumber }

// `readers` left the bookmarks from `first` to `last`, in some order, and `notes` show it.
pub data Shortlist { first: Place, last: Place, readers: List<Reader>, notes: List<FurthestNote> }

// An invented book's notes settle every bookmark but for two neighbors, which share a shortlist.
pub fn of(returned: Book, place: Place) -> Shortlist {
  first = if are_taken_from(returned, place) { place } else { place - 1 }
  last = if are_taken_from(returned, place + 1) { place } else { place + 1 }
  readers = Reader.all.filter(reader => first <= bookmarks_passed(returned, reader) <= last)

  // A note that's before every bookmark shows nothing.
  witnesses = Reader.all.filter(reader => bookmarks_passed(returned, reader) >= max(first, 1))
  notes = witnesses.filter_map(writer => furthest_note(returned, writer))
  Shortlist { first, last, readers, notes }
}

// Whether enough people wrote beyond the earlier bookmarks to take all of those from `place` on.
fn are_taken_from(returned: Book, place: Int) -> Bool {
  Reader.all.count(reader => bookmarks_passed(returned, reader) >= place) == reader_count - place
}

fn bookmarks_passed(returned: Book, reader: Reader) -> Int {
  furthest = furthest_note(returned, reader) else return 0
  returned.bookmarks.count(page => page < furthest.page)
}

fn furthest_note(returned: Book, writer: Reader) -> FurthestNote? {
  index = try returned.pages.find_last_where(page => page.has_note_by(writer))
  FurthestNote { writer, page: index + 1 }
}
