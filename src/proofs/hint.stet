// The proof that a hint's steps never run out before the worksheet is full.
//
// Having one answer isn't enough for that, since a book could need her to try out cases. But an
// invented book's notes leave only two things open. Swapping either one gives a wrong answer, so
// some bookmark in coffee has to contradict it, and one of those bookmarks then gives a step.
part of hint

import ../answer { Place, reader_count, swapped }
import ../book { Page, explains, page_count }
import ../furthest_note { FurthestNote }
import ../in_coffee { InCoffee }
import ./layout
import ./nearly_settled { links, links_neighbors, shows_stops, stop, turn }

// Every mark is true, and no step can be taken.
spec fn is_stuck(made: Puzzle, marked: Worksheet) -> Bool {
  marked.agrees_with(made.truth) and step.has_none_left(made.book, marked)
}

spec fn has_order(marked: Worksheet, first: Reader, second: Reader) -> Bool {
  not marked.can_fill(:order(first, second))
}

spec fn has_owner(marked: Worksheet, owner: Reader, place: Place) -> Bool {
  not marked.can_fill(:bookmark(owner, place))
}

// The reader's row is full, and so is their bookmark's column.
spec fn is_settled(made: Puzzle, marked: Worksheet, reader: Reader) -> Bool {
  (every place: Place { has_owner(marked, reader, place) })
    and every other: Reader { has_owner(marked, other, stop(made, reader)) }
}

proof fn stuck_only_when_full(made: Puzzle, marked: Worksheet) {
  require notes_nearly_settle(made), is_stuck(made, marked)
  claim marked.is_full()

  prove every gap in 1..reader_count {
    every quiet: Reader {
      if links_neighbors(made, gap) and shows_stops(made, quiet) { marked.is_full() }
    }
  } by {
    both_questions_close(made, marked, gap, quiet)
  }
}

proof fn both_questions_close(made: Puzzle, marked: Worksheet, gap: Place, quiet: Reader) {
  require is_stuck(made, marked), gap > 0, links_neighbors(made, gap), shows_stops(made, quiet)
  claim marked.is_full()

  (first, second) = (made.truth.turns.reader_at(gap - 1), made.truth.turns.reader_at(gap))
  partner = made.truth.stops.reader_at(stop(made, quiet) - 1)

  // The order is marked on each side of the gap, and all of it is once the gap is closed.
  prove every one: Reader {
    every other: Reader {
      if has_order(marked, first, second) or (turn(made, one) < gap) == (turn(made, other) < gap) {
        has_order(marked, one, other)
      }
    }
  } by {
    orders_combine(made, marked, first, second, one, other)
    orders_combine(made, marked, first, second, other, one)
  }

  // The notes give everyone else their bookmark.
  prove every reader: Reader {
    if reader != quiet and reader != partner { is_settled(made, marked, reader) }
  } by {
    notes_settle(made, marked, quiet, reader)
  }

  last_two_go_together(made, marked, quiet, partner)

  prove has_order(marked, first, second) or any number: PageNumber {
    parts_neighbors(made, made.book.page(number), first, second)
  } by {
    if not has_order(marked, first, second) { coffee_parts_neighbors(made, marked, first, second) }
  }

  // One of these two bookmarks would rule out an owner, even if the gap were still open.
  prove is_settled(made, marked, quiet) by {
    if not is_settled(made, marked, quiet) {
      coffee_parts_owners(made, marked, quiet, partner)
      prove every number: PageNumber {
        every other: PageNumber {
          not (parts_owners(made, made.book.page(number), quiet, partner)
            and (has_order(marked, first, second)
              or parts_neighbors(made, made.book.page(other), first, second)))
        }
      } by {
        coffee_is_used(made, marked, number, quiet)
        coffee_is_used(made, marked, number, partner)
        coffee_is_used(made, marked, other, quiet)
        coffee_is_used(made, marked, other, partner)
        coffee_is_used(made, marked, other, first)
        coffee_is_used(made, marked, other, second)
      }
    }
  }

  // With every owner known, the bookmark that parts the neighbors closes the gap.
  prove every number: PageNumber {
    if parts_neighbors(made, made.book.page(number), first, second) {
      has_order(marked, first, second)
    }
  } by {
    coffee_is_used(made, marked, number, first)
    coffee_is_used(made, marked, number, second)
  }
}

// It has one's bookmark in the other's coffee.
spec fn parts_neighbors(made: Puzzle, page: Page, first: Reader, second: Reader) -> Bool {
  (some(bookmark), some(stain)) = (page.bookmark, page.stain) else return false
  stain.liquid is :coffee
    and ((bookmark.place == stop(made, first) and stain.spiller == second)
      or (bookmark.place == stop(made, second) and stain.spiller == first))
}

// It has one's bookmark, in coffee that was spilled after just one of the two had the book.
spec fn parts_owners(made: Puzzle, page: Page, one: Reader, other: Reader) -> Bool {
  (some(bookmark), some(stain)) = (page.bookmark, page.stain) else return false
  stain.liquid is :coffee
    and (bookmark.place == stop(made, one) or bookmark.place == stop(made, other))
    and made.truth.is_before(one, stain.spiller) != made.truth.is_before(other, stain.spiller)
}

proof fn coffee_parts_neighbors(made: Puzzle, marked: Worksheet, first: Reader, second: Reader) {
  require is_stuck(made, marked), turn(made, first) + 1 == turn(made, second)
  require not has_order(marked, first, second)
  claim any number: PageNumber { parts_neighbors(made, made.book.page(number), first, second) }

  guess = Answer { ..made.truth, turns: swapped(made.truth.turns, first, second) }
  prove not book.explains_book(guess, made.book)
  prove every at in 0..page_count {
    explains(guess, made.book.pages[at], made.book.bookmarks)
      or parts_neighbors(made, made.book.page(at + 1), first, second)
  } by {
    link_is_used(made, marked, at + 1, first, second)
    prove explains(made.truth, made.book.pages[at], made.book.bookmarks)
  }
}

proof fn coffee_parts_owners(made: Puzzle, marked: Worksheet, quiet: Reader, partner: Reader) {
  require is_stuck(made, marked), stop(made, partner) + 1 == stop(made, quiet)
  require not has_owner(marked, quiet, stop(made, partner))
  claim any number: PageNumber { parts_owners(made, made.book.page(number), quiet, partner) }

  guess = Answer { ..made.truth, stops: swapped(made.truth.stops, quiet, partner) }
  prove not book.explains_book(guess, made.book)
  prove every at in 0..page_count {
    explains(guess, made.book.pages[at], made.book.bookmarks)
      or parts_owners(made, made.book.page(at + 1), quiet, partner)
  } by {
    note_is_used(made, marked, at + 1, quiet, stop(made, partner))
    prove explains(made.truth, made.book.pages[at], made.book.bookmarks)
  }
}

// `first` and `second` are the neighbors whom the notes don't link.
proof fn orders_combine(
  made: Puzzle,
  marked: Worksheet,
  first: Reader,
  second: Reader,
  one: Reader,
  other: Reader,
) {
  require is_stuck(made, marked), turn(made, first) + 1 == turn(made, second)
  require links_neighbors(made, turn(made, second))
  claim if turn(made, one) < turn(made, other)
      and (has_order(marked, first, second)
        or not turn(made, one) < turn(made, second) <= turn(made, other)) {
    has_order(marked, one, other)
  }

  decreases turn(made, other)

  if turn(made, one) >= turn(made, other) { return }
  middle = made.truth.turns.reader_at(turn(made, other) - 1)
  orders_combine(made, marked, first, second, one, middle)
  prove every number: PageNumber {
    if links(made.book.page(number), middle, other) { has_order(marked, middle, other) }
  } by {
    link_is_used(made, marked, number, middle, other)
  }

  is_spent(made, marked, :chain(one, middle, other))
}

// Those who got further than the quiet reader are settled from the back of the book, and those who
// stopped well short from the front.
proof fn notes_settle(made: Puzzle, marked: Worksheet, quiet: Reader, reader: Reader) {
  require is_stuck(made, marked), shows_stops(made, quiet)
  require stop(made, reader) > stop(made, quiet) or stop(made, reader) < stop(made, quiet) - 1
  claim is_settled(made, marked, reader)
  decreases if stop(made, reader) > stop(made, quiet) {
    reader_count - stop(made, reader)
  } else {
    stop(made, reader)
  }

  own = stop(made, reader)
  prove every writer: Reader {
    every place: Place {
      every number: PageNumber {
        if made.book.bookmarks[place] < number and made.book.page(number).has_note_by(writer) {
          has_owner(marked, writer, place)
        }
      }
    }
  } by {
    note_is_used(made, marked, number, writer, place)
  }

  if own > stop(made, quiet) {
    prove every place: Place {
      if place > own { has_owner(marked, reader, place) }
    } by {
      notes_settle(made, marked, quiet, made.truth.stops.reader_at(place))
    }

    prove every place: Place {
      if place < own { has_owner(marked, reader, place) }
    }
  } else {
    prove every other: Reader {
      if stop(made, other) < own { has_owner(marked, other, own) }
    } by {
      notes_settle(made, marked, quiet, other)
    }

    prove every other: Reader {
      if stop(made, other) > own { has_owner(marked, other, own) }
    }
  }

  owners_combine(made, marked, reader)
}

// Any one of their four squares settles them both.
proof fn last_two_go_together(made: Puzzle, marked: Worksheet, one: Reader, other: Reader) {
  require is_stuck(made, marked), one != other
  require every reader: Reader {
    if reader != one and reader != other { is_settled(made, marked, reader) }
  }

  claim if has_owner(marked, one, stop(made, one))
      or has_owner(marked, one, stop(made, other))
      or has_owner(marked, other, stop(made, one))
      or has_owner(marked, other, stop(made, other)) {
    is_settled(made, marked, one) and is_settled(made, marked, other)
  }

  // Each one's row and column cover the other's two noes.
  owners_combine(made, marked, one)
  owners_combine(made, marked, other)
}

// The rest say what it means for each kind of step to be spent.

proof fn is_spent(made: Puzzle, marked: Worksheet, spent: Step) {
  require is_stuck(made, marked)
  claim if spent.is_shown_by(made.book) and spent.premises().all(mark => marked.has(mark)) {
    every mark in spent.conclusions(made.book.bookmarks) { not marked.can_fill(mark.square) }
  }
}

proof fn link_is_used(
  made: Puzzle,
  marked: Worksheet,
  number: PageNumber,
  one: Reader,
  other: Reader,
) {
  require is_stuck(made, marked)
  claim if links(made.book.page(number), one, other) { has_order(marked, one, other) }

  page = made.book.page(number)
  prove layout.fits_its_margin(page)
  if page.notes.size == 2 {
    is_spent(made, marked, :bend(number, page.notes[1].writer, page.notes[0].writer))
  } else if page.notes.size == 1 and page.stain is some(stain) {
    is_spent(made, marked, :ink(number, page.notes[0], stain))
  }
}

proof fn note_is_used(
  made: Puzzle,
  marked: Worksheet,
  number: PageNumber,
  writer: Reader,
  place: Place,
) {
  require is_stuck(made, marked)
  claim if made.book.bookmarks[place] < number and made.book.page(number).has_note_by(writer) {
    has_owner(marked, writer, place)
  }

  decreases page_count - number

  prove every later: PageNumber {
    if later > number {
      if made.book.bookmarks[place] < later and made.book.page(later).has_note_by(writer) {
        has_owner(marked, writer, place)
      }
    }
  } by {
    note_is_used(made, marked, later, writer, place)
  }

  spent = Step.furthest_note(FurthestNote { writer, page: number })
  is_spent(made, marked, spent)
  prove if made.book.bookmarks[place] < number {
    spent.conclusions(made.book.bookmarks)
      .has(Mark { square: :bookmark(writer, place), is_yes: false })
  }
}

proof fn owners_combine(made: Puzzle, marked: Worksheet, reader: Reader) {
  require is_stuck(made, marked)

  spec own = stop(made, reader)
  claim if has_owner(marked, reader, own)
      or (every place: Place { place == own or has_owner(marked, reader, place) })
      or (every other: Reader { other == reader or has_owner(marked, other, own) }) {
    is_settled(made, marked, reader)
  }

  prove every other: Reader {
    if other != reader { marked.at(:bookmark(other, own)) != true }
  }

  // Five noes in a column or a row give the yes.
  is_spent(made, marked, :only_owner_left(reader, own))
  is_spent(made, marked, :only_bookmark_left(reader, own))
  prove if every other: Reader { other == reader or has_owner(marked, other, own) } {
    Step.only_owner_left(reader, own).premises().all(mark => marked.has(mark))
  }

  if not has_owner(marked, reader, own) { return }
  prove marked.has(Mark { square: :bookmark(reader, own), is_yes: true })

  // The yes gives the rest of its column, and then the rest of its row.
  is_spent(made, marked, :one_owner(reader, own))
  prove every other: Reader {
    if other != reader { has_owner(marked, other, own) }
  } by {
    prove Step.one_owner(reader, own)
      .conclusions(made.book.bookmarks)
      .has(Mark { square: :bookmark(other, own), is_yes: false })
  }

  is_spent(made, marked, :one_bookmark(reader, own))
  prove every place: Place {
    if place != own { has_owner(marked, reader, place) }
  }
}

proof fn coffee_is_used(made: Puzzle, marked: Worksheet, number: PageNumber, reader: Reader) {
  require is_stuck(made, marked)

  spec page = made.book.page(number)
  claim if page.bookmark is some(bookmark)
      and page.stain is some(stain)
      and stain.liquid is :coffee {
    if stop(made, reader) == bookmark.place {
      bookmark.is_stained == made.truth.is_before(reader, stain.spiller)
        and if has_owner(marked, reader, bookmark.place) {
          has_order(marked, reader, stain.spiller)
        }
    } else if has_order(marked, reader, stain.spiller)
        and bookmark.is_stained != made.truth.is_before(reader, stain.spiller) {
      has_owner(marked, reader, bookmark.place)
    } else {
      true
    }
  }

  (some(bookmark), some(stain)) = (page.bookmark, page.stain) else return
  found = InCoffee { page: number, bookmark, stain }
  is_spent(made, marked, :own_coffee(found))
  is_spent(made, marked, :rules_out(reader, found))
  is_spent(made, marked, :places_owner(reader, found))
}
