// Who can have left a bookmark, going by the borrowers' furthest notes. The code sees the book, and
// only the proofs see its answer.
part proofs/shortlist

import ./answer { Place, Ranking, Reader, reader_count, swapped }
import ./book { Book, PageNumber, notes_allow }
import ./furthest_note { FurthestNote }
import ./proofs/nearly_settled { notes_nearly_settle }
import ./puzzle { Puzzle }

// `readers` left the bookmarks from `first` to `last`, in some order, and `notes` show it.
pub data Shortlist { first: Place, last: Place, readers: List<Reader>, notes: List<FurthestNote> }

// The book has these furthest notes, and they're enough to show who left these bookmarks.
pub spec fn Shortlist.is_shown_by(self, returned: Book) -> Bool {
  @notes.all(note => note.is_shown_by(returned)) and every stops: Ranking {
    if @notes.all(note => note.page <= returned.bookmarks[stops.place_of(note.writer)]) {
      every reader: Reader {
        @readers.has(reader) == (@first <= stops.place_of(reader) <= @last)
      }
    }
  }
}

// It names someone just if the book's notes allow them each of these bookmarks.
pub spec fn Shortlist.has_just_those_allowed(self, returned: Book) -> Bool {
  every reader: Reader {
    every place in @first..=@last {
      @readers.has(reader) == any stops: Ranking {
        notes_allow(stops, returned) and stops.place_of(reader) == place
      }
    }
  }
}

// An invented book's notes settle every bookmark but for two neighbors, which share a shortlist.
pub fn of(returned: Book, place: Place) -> Shortlist {
  claim never panics
  claim every reader: Reader {
    result.readers.has(reader)
      == (result.first <= bookmarks_passed(returned, reader) <= result.last)
  }

  claim every note in result.notes { note.is_shown_by(returned) }
  claim every reader: Reader {
    passed = bookmarks_passed(returned, reader)
    if passed >= max(result.first, 1) {
      any note in result.notes {
        note.writer == reader and returned.bookmarks[passed - 1] < note.page
      }
    }
  }

  first = if are_taken_from(returned, place) { place } else { place - 1 }
  last = if place == reader_count - 1 or are_taken_from(returned, place + 1) {
    place
  } else {
    place + 1
  }

  readers = Reader.all.filter(reader => first <= bookmarks_passed(returned, reader) <= last)

  // A note that's before every bookmark shows nothing.
  witnesses = Reader.all.filter(reader => bookmarks_passed(returned, reader) >= max(first, 1))
  notes = witnesses.filter_map(writer => FurthestNote.by(writer, returned))
  Shortlist { first, last, readers, notes }
}

// Whether enough people wrote beyond the earlier bookmarks to take all of those from `place` on.
fn are_taken_from(returned: Book, place: Int) -> Bool {
  Reader.all.count(reader => bookmarks_passed(returned, reader) >= place) == reader_count - place
}

fn bookmarks_passed(returned: Book, reader: Reader) -> Int {
  claim 0 <= result <= reader_count
  claim every place: Place {
    (place < result) == any number: PageNumber {
      returned.bookmarks[place] < number and returned.page(number).has_note_by(reader)
    }
  }

  furthest = FurthestNote.by(reader, returned) else return 0
  returned.bookmarks.count(page => page < furthest.page)
}
