// In an invented book, one bookmark or two are always enough, and she can check them.
part of order_verdict

proof fn a_fair_reason_can_be_checked(shown: WrongOrder, turns: Ranking, returned: Book) {
  require layout.is_sound(returned), shown.is_fair(turns, returned)
  claim shown.can_be_checked(turns, returned)

  prove every stops: Ranking {
    any number: PageNumber {
      shown.points_to(number)
        and not explains(Answer { turns, stops }, returned.page(number), returned.bookmarks)
    }
  } by {
    guess = Answer { turns, stops }
    match shown.reason {
      :notes(_) => {}
      :spiller_first(found) => coffee_binds(found, guess, returned)
      :one_bookmark(listed, found) => {
        notes_bind(listed, guess, returned)
        coffee_binds(found, guess, returned)
      }
      :two_bookmarks(listed, _, first, last) => {
        notes_bind(listed, guess, returned)
        coffee_binds(first, guess, returned)
        coffee_binds(last, guess, returned)
      }
    }
  }
}

proof fn notes_bind(listed: Shortlist, guess: Answer, returned: Book) {
  require layout.is_sound(returned), listed.is_shown_by(returned)
  claim (any note in listed.notes {
    not explains(guess, returned.page(note.page), returned.bookmarks)
  })
    or every reader: Reader {
      listed.readers.has(reader) == (listed.first <= guess.stops.place_of(reader) <= listed.last)
    }
}

proof fn coffee_binds(found: InCoffee, guess: Answer, returned: Book) {
  require layout.is_sound(returned), found.is_shown_by(returned)
  claim explains(guess, returned.page(found.page), returned.bookmarks)
    == not is_misplaced(guess.stops.reader_at(found.bookmark.place), found, guess.turns)
}

proof fn page_alone_is_exact(made: Puzzle, turns: Ranking, number: PageNumber) {
  spec page = made.book.page(number)
  claim (from_page_alone(page, turns) is none) == allows_order(turns, page, made.book.bookmarks)

  (stops, bookmarks) = (made.truth.stops, made.book.bookmarks)
  prove explains(made.truth, page, bookmarks)
  (some(bookmark), some(stain)) = (page.bookmark, page.stain) else {
    prove (from_page_alone(page, turns) is none)
      == explains(Answer { turns, stops }, page, bookmarks)
    return
  }

  // A stained bookmark could be the first borrower's, and a clean one the spiller's own.
  owner = if bookmark.is_stained { turns.reader_at(0) } else { stain.spiller }
  dealt = swapped(stops, owner, stops.reader_at(bookmark.place))
  prove (from_page_alone(page, turns) is none)
    == explains(Answer { turns, stops: dealt }, page, bookmarks)
}

// If a page can be explained at all, then only a bookmark in coffee can fail a dealing that the
// notes allow.
proof fn only_coffee_is_left(returned: Book, guess: Answer, number: PageNumber) {
  require layout.is_sound(returned), notes_allow(guess.stops, returned)
  require allows_order(guess.turns, returned.page(number), returned.bookmarks)
  claim explains(guess, returned.page(number), returned.bookmarks)
    or InCoffee.on(returned.page(number)) is not none
}

proof fn one_bookmark_is_exact(made: Puzzle, turns: Ranking, number: PageNumber) {
  require notes_nearly_settle(made),
    allows_order(turns, made.book.page(number), made.book.bookmarks)

  spec reason = from_one_bookmark(made.book, turns, number)
  claim (reason is none) == allows_order_and_notes(turns, made.book, number)
  claim if reason is some(given) {
    given is :one_bookmark(_, _)
      and WrongOrder { page: number, reason: given }.is_fair(turns, made.book)
  }

  returned = made.book
  only_coffee_is_left(returned, Answer { ..made.truth, turns }, number)
  found = InCoffee.on(returned.page(number)) else return
  shortlist.is_exact(made, found.bookmark.place)
  prove every stops: Ranking {
    explains(Answer { turns, stops }, returned.page(number), returned.bookmarks)
      == not is_misplaced(stops.reader_at(found.bookmark.place), found, turns)
  }

  listed = shortlist.of(returned, found.bookmark.place)
  prove every reader: Reader {
    if listed.readers.has(reader) and not is_misplaced(reader, found, turns) {
      allows_order_and_notes(turns, returned, number)
    }
  } by {
    prove any stops: Ranking {
      notes_allow(stops, returned) and stops.place_of(reader) == found.bookmark.place
    }
  }
}

spec fn is_true_pair(
  given: OrderObjection?,
  returned: Book,
  turns: Ranking,
  number: PageNumber,
) -> Bool {
  given is some(reason)
    and reason is :two_bookmarks(_, _, _, _)
    and WrongOrder { page: number, reason }.is_fair(turns, returned)
}

// The true dealing fails on this page, but some other that the notes allow doesn't. That one has to
// fail on another page, since the book has just one answer.
proof fn two_bookmarks_are_enough(made: Puzzle, turns: Ranking, number: PageNumber) {
  require notes_nearly_settle(made)
  require every other: PageNumber { allows_order_and_notes(turns, made.book, other) }
  require not explains(Answer { ..made.truth, turns }, made.book.page(number), made.book.bookmarks)
  claim is_true_pair(from_two_bookmarks(made.book, turns, number), made.book, turns, number)

  returned = made.book
  prove every stops: Ranking {
    any other: PageNumber {
      not explains(Answer { turns, stops }, returned.page(other), returned.bookmarks)
    }
  }

  prove every stops: Ranking {
    every other: PageNumber {
      if notes_allow(stops, returned)
          and explains(Answer { turns, stops }, returned.page(number), returned.bookmarks)
          and not explains(Answer { turns, stops }, returned.page(other), returned.bookmarks) {
        is_true_pair(from_two_bookmarks(returned, turns, number), returned, turns, number)
      }
    }
  } by {
    both_are_open(made, Answer { turns, stops }, number, other)
  }
}

// `guess` is that other dealing, and `other` is the page where it fails.
proof fn both_are_open(made: Puzzle, guess: Answer, number: PageNumber, other: PageNumber) {
  spec returned = made.book

  require notes_nearly_settle(made), notes_allow(guess.stops, returned)
  require allows_order_and_notes(guess.turns, returned, other)
  require not explains(
    Answer { ..made.truth, turns: guess.turns },
    returned.page(number),
    returned.bookmarks,
  )
  require explains(guess, returned.page(number), returned.bookmarks)
  require not explains(guess, returned.page(other), returned.bookmarks)

  claim is_true_pair(
    from_two_bookmarks(returned, guess.turns, number),
    returned,
    guess.turns,
    number,
  )

  (turns, dealt) = (guess.turns, made.truth.stops)
  prove notes_allow(dealt, returned)
  (some(here), some(there)) =
    (InCoffee.on(returned.page(number)), InCoffee.on(returned.page(other))) else return
  prove returned.bookmarks[here.bookmark.place] == number
    and returned.bookmarks[there.bookmark.place] == other
  coffee_binds(here, Answer { turns, stops: dealt }, returned)
  coffee_binds(there, guess, returned)

  listed = shortlist.of(returned, here.bookmark.place)
  shortlist.is_exact(made, here.bookmark.place)
  (owner, rival) =
    (dealt.reader_at(here.bookmark.place), guess.stops.reader_at(here.bookmark.place))
  prove listed.readers.has(owner) and listed.readers.has(rival) and owner != rival
  prove every stops: Ranking {
    if notes_allow(stops, returned) {
      every reader: Reader {
        listed.readers.has(reader) == (listed.first <= stops.place_of(reader) <= listed.last)
      }
    }
  }

  prove listed.last == listed.first + 1

  // Any other bookmark has the same owner in each dealing, and so would fail them all.
  second = guess.stops.reader_at(there.bookmark.place)
  prove every stops: Ranking {
    if notes_allow(stops, returned)
        and explains(Answer { turns, stops }, returned.page(other), returned.bookmarks) {
      listed.readers.has(second)
    }
  } by {
    coffee_binds(there, Answer { turns, stops }, returned)
    prove stops.place_of(second) != there.bookmark.place
  }

  prove listed.first <= there.bookmark.place <= listed.last
    and there.bookmark.place != here.bookmark.place
  has_the_other(guess.stops, owner, listed.first, here.bookmark.place, there.bookmark.place)
  prove listed.readers.any(
    reader => not here.can_be_left_by(reader, turns) and not there.can_be_left_by(reader, turns)
  )
}

proof fn has_the_other(stops: Ranking, owner: Reader, first: Place, here: Place, there: Place) {
  require first <= here <= first + 1, first <= there <= first + 1, here != there
  require first <= stops.place_of(owner) <= first + 1, stops.reader_at(here) != owner
  claim stops.reader_at(there) == owner
}
