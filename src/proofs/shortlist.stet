// In an invented book, a shortlist has just those whom the notes allow.
part of shortlist

pub proof fn is_exact(made: Puzzle, place: Place) {
  require notes_nearly_settle(made)

  spec listed = of(made.book, place)
  claim listed.first <= place <= listed.last <= listed.first + 1
  claim listed.is_shown_by(made.book)
  claim listed.has_just_those_allowed(made.book)

  // No other bookmarks are open, if these are.
  claim every stops: Ranking {
    if listed.first < listed.last and notes_allow(stops, made.book) {
      every reader: Reader {
        listed.readers.has(reader) or stops.place_of(reader) == made.truth.stops.place_of(reader)
      }
    }
  } by {
    notes_allow_what_they_passed(made.book, stops)
    prove every at in 0..=reader_count {
      if at != listed.last {
        every reader: Reader {
          (made.truth.stops.place_of(reader) >= at) == (stops.place_of(reader) >= at)
        }
      }
    } by {
      prove have_all_passed(made, at)
      no_room_for_more(made.truth.stops, stops, at)
    }
  }

  (returned, dealt) = (made.book, made.truth.stops)
  notes_fall_one_short_at_most(made)
  (first, last) = (listed.first, listed.last)
  prove every at in 0..=reader_count {
    are_taken_from(returned, at) == have_all_passed(made, at)
  } by {
    counting_is_exact(made, at)
  }

  prove have_all_passed(made, first) and have_all_passed(made, last + 1)
  prove first <= place <= last <= first + 1
  prove first == last or not have_all_passed(made, last)
  prove every reader: Reader {
    listed.readers.has(reader) == (first <= dealt.place_of(reader) <= last)
  }

  prove every stops: Ranking {
    if listed.notes.all(note => note.page <= returned.bookmarks[stops.place_of(note.writer)]) {
      every reader: Reader {
        listed.readers.has(reader) == (first <= stops.place_of(reader) <= last)
      }
    }
  } by {
    prove every reader: Reader {
      if bookmarks_passed(returned, reader) >= first {
        stops.place_of(reader) >= bookmarks_passed(returned, reader)
      }
    }

    no_room_for_more(dealt, stops, first)
    no_room_for_more(dealt, stops, last + 1)
  }

  // The two who share a shortlist can trade bookmarks.
  traded = swapped(dealt, dealt.reader_at(first), dealt.reader_at(last))
  notes_allow_what_they_passed(returned, dealt)
  notes_allow_what_they_passed(returned, traded)
  prove notes_allow(dealt, returned) and notes_allow(traded, returned)
  prove every reader: Reader {
    every at in first..=last {
      if listed.readers.has(reader) {
        dealt.place_of(reader) == at or traded.place_of(reader) == at
      }
    }
  }
}

// Everyone who really left a bookmark from `place` on wrote beyond all the earlier ones.
spec fn have_all_passed(made: Puzzle, place: Int) -> Bool {
  every reader: Reader {
    if made.truth.stops.place_of(reader) >= place { bookmarks_passed(made.book, reader) >= place }
  }
}

proof fn notes_fall_one_short_at_most(made: Puzzle) {
  require notes_nearly_settle(made)
  claim every reader: Reader {
    bookmarks_passed(made.book, reader) <= made.truth.stops.place_of(reader)
  }

  claim any quiet: Reader {
    every reader: Reader {
      bookmarks_passed(made.book, reader)
        >= made.truth.stops.place_of(reader) - if reader == quiet { 1 } else { 0 }
    }
  }

  prove notes_allow(made.truth.stops, made.book)

  notes_allow_what_they_passed(made.book, made.truth.stops)
}

proof fn notes_allow_what_they_passed(returned: Book, stops: Ranking) {
  claim notes_allow(stops, returned)
    == every reader: Reader { bookmarks_passed(returned, reader) <= stops.place_of(reader) }
}

proof fn counting_is_exact(made: Puzzle, place: Int) {
  require 0 <= place <= reader_count
  require every reader: Reader {
    bookmarks_passed(made.book, reader) <= made.truth.stops.place_of(reader)
  }

  claim are_taken_from(made.book, place) == have_all_passed(made, place)

  count_from(made.truth.stops, place)
}

// If those who really left the bookmarks from `place` on are all dealt one of them, nobody else is.
proof fn no_room_for_more(dealt: Ranking, stops: Ranking, place: Int) {
  require 0 <= place <= reader_count
  require every reader: Reader {
    if dealt.place_of(reader) >= place { stops.place_of(reader) >= place }
  }

  claim every reader: Reader {
    (dealt.place_of(reader) >= place) == (stops.place_of(reader) >= place)
  }

  count_from(dealt, place)
  count_from(stops, place)
}

proof fn count_from(stops: Ranking, place: Int) {
  require 0 <= place <= reader_count
  claim Reader.all.count(reader => stops.place_of(reader) >= place) == reader_count - place
}
