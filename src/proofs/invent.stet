// What a draft's notes have to show, for hints to be able to finish its book.
part of invent

// The notes link every pair of neighbors but one, and show how far all but one reader got.
spec fn leaves_two_things_open(summer: History) -> Bool {
  (any gap in 1..reader_count { has_links(summer, gap) }) and any quiet: Reader {
    summer.truth.stops.place_of(quiet) > 0
      and every reader: Reader { shows_stop(summer, reader, quiet) }
  }
}

spec fn has_links(summer: History, gap: Int) -> Bool {
  every first: Reader {
    every second: Reader {
      turn = summer.truth.turns.place_of(second)
      if summer.truth.turns.place_of(first) + 1 == turn and turn != gap {
        has_link(summer, first, second)
      }
    }
  }
}

spec fn has_link(summer: History, one: Reader, other: Reader) -> Bool {
  any page: PageNumber {
    meets(summer, page, one, other) or meets(summer, page, other, one)
  }
}

spec fn meets(summer: History, page: PageNumber, writer: Reader, other: Reader) -> Bool {
  summer.jottings.has(Jotting { writer, page })
    and (summer.jottings.has(Jotting { writer: other, page })
      or summer.spills.any(spill => spill.spiller == other and spill.covers(page)))
}

spec fn shows_stop(summer: History, writer: Reader, quiet: Reader) -> Bool {
  place = summer.truth.stops.place_of(writer) - if writer == quiet { 1 } else { 0 }
  place <= 0 or any page: PageNumber {
    page > summer.bookmarks[place - 1] and summer.jottings.has(Jotting { writer, page })
  }
}

spec fn only_adds_notes(before: History, after: History) -> Bool {
  after.truth == before.truth
    and after.bookmarks == before.bookmarks
    and after.spills == before.spills
    and every jotting: Jotting {
      if before.jottings.has(jotting) { after.jottings.has(jotting) }
    }
}

proof fn lays_a_trail(summer: History, made: Puzzle) {
  require leaves_two_things_open(summer),
    made.truth == summer.truth,
    made.book.bookmarks == summer.bookmarks
  require every stain: Stain { made.book.has_stain(stain) == summer.spills.has(stain) }
  require every jotting: Jotting {
    made.book.page(jotting.page).has_note_by(jotting.writer) == summer.jottings.has(jotting)
  }

  claim trail.is_laid(made)

  prove every page: PageNumber {
    every spill in summer.spills {
      if spill.covers(page) { made.book.page(page).stain == spill }
    }
  } by {
    prove made.book.has_stain(spill)
  }

  prove every page: PageNumber {
    every writer: Reader {
      every other: Reader {
        if meets(summer, page, writer, other) {
          trail.links(made.book.page(page), writer, other)
            and trail.links(made.book.page(page), other, writer)
        }
      }
    }
  }

  prove every gap in 1..reader_count {
    if has_links(summer, gap) { trail.links_neighbors(made, gap) }
  }

  prove every quiet: Reader {
    if summer.truth.stops.place_of(quiet) > 0
        and every reader: Reader { shows_stop(summer, reader, quiet) } {
      trail.shows_stops(made, quiet)
    }
  }
}
