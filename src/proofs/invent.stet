// Every invented book has one spill for each borrower, and notes that nearly settle it. Both the
// hints and the verdict on an order rest on the second.
part of invent

// The notes link every pair of neighbors but one, and show how far all but one reader got.
spec fn leaves_two_things_open(summer: History) -> Bool {
  (any gap in 1..reader_count { has_links(summer, gap) }) and any quiet: Reader {
    summer.truth.stops.place_of(quiet) > 0
      and every reader: Reader { shows_stop(summer, reader, quiet) }
  }
}

spec fn has_links(summer: History, gap: Int) -> Bool {
  every first: Reader {
    every second: Reader {
      turn = summer.truth.turns.place_of(second)
      if summer.truth.turns.place_of(first) + 1 == turn and turn != gap {
        has_link(summer, first, second)
      }
    }
  }
}

spec fn has_link(summer: History, one: Reader, other: Reader) -> Bool {
  any page: PageNumber {
    meets(summer, page, one, other) or meets(summer, page, other, one)
  }
}

spec fn meets(summer: History, page: PageNumber, writer: Reader, other: Reader) -> Bool {
  summer.jottings.has(Jotting { writer, page })
    and (summer.jottings.has(Jotting { writer: other, page })
      or summer.spills.any(spill => spill.spiller == other and spill.covers(page)))
}

spec fn shows_stop(summer: History, writer: Reader, quiet: Reader) -> Bool {
  place = summer.truth.stops.place_of(writer) - if writer == quiet { 1 } else { 0 }
  place <= 0 or any page: PageNumber {
    page > summer.bookmarks[place - 1] and summer.jottings.has(Jotting { writer, page })
  }
}

spec fn only_adds_notes(before: History, after: History) -> Bool {
  after.truth == before.truth
    and after.bookmarks == before.bookmarks
    and after.spills == before.spills
    and every jotting: Jotting {
      if before.jottings.has(jotting) { after.jottings.has(jotting) }
    }
}

// Every pair of neighbors is among them, except perhaps the one whose later turn is `gap`.
spec fn has_neighbors_but(pairs: [TurnPair], gap: Int) -> Bool {
  every turn in 1..reader_count {
    turn == gap or any i in 0..pairs.size { pairs[i].0 == turn - 1 and pairs[i].1 == turn }
  }
}

// The pairs begin with different neighbors, and there's just one more pair of neighbors than that.
proof fn one_pair_is_left_out(pairs: [TurnPair]) {
  require pairs.size >= neighbor_links
  require every i in 0..neighbor_links { pairs[i].0 + 1 == pairs[i].1 }
  require every j in 0..neighbor_links {
    every i in 0..j { pairs[i].1 != pairs[j].1 }
  }

  claim any gap in 1..reader_count { has_neighbors_but(pairs, gap) }
}

proof fn linked_pairs_leave_one_gap(summer: History, pairs: [TurnPair]) {
  spec turns = summer.truth.turns

  require any gap in 1..reader_count { has_neighbors_but(pairs, gap) }
  require every i in 0..pairs.size {
    has_link(summer, turns.reader_at(pairs[i].0), turns.reader_at(pairs[i].1))
  }

  claim any gap in 1..reader_count { has_links(summer, gap) }

  prove every gap in 1..reader_count {
    every first: Reader {
      every second: Reader {
        turn = turns.place_of(second)
        if has_neighbors_but(pairs, gap) and turns.place_of(first) + 1 == turn and turn != gap {
          has_link(summer, first, second)
        }
      }
    }
  } by {
    prove any i in 0..pairs.size {
      pairs[i].0 == turns.place_of(first) and pairs[i].1 == turns.place_of(second)
    }
  }
}

proof fn its_book_is_nearly_settled(summer: History, made: Puzzle) {
  require leaves_two_things_open(summer),
    made.truth == summer.truth,
    made.book.bookmarks == summer.bookmarks
  require every stain: Stain { made.book.has_stain(stain) == summer.spills.has(stain) }
  require every jotting: Jotting {
    made.book.page(jotting.page).has_note_by(jotting.writer) == summer.jottings.has(jotting)
  }

  claim notes_nearly_settle(made)

  prove every page: PageNumber {
    every spill in summer.spills {
      if spill.covers(page) { made.book.page(page).stain == spill }
    }
  } by {
    prove made.book.has_stain(spill)
  }

  prove every page: PageNumber {
    every writer: Reader {
      every other: Reader {
        if meets(summer, page, writer, other) {
          nearly_settled.links(made.book.page(page), writer, other)
            and nearly_settled.links(made.book.page(page), other, writer)
        }
      }
    }
  }

  prove every gap in 1..reader_count {
    if has_links(summer, gap) { nearly_settled.links_neighbors(made, gap) }
  }

  prove every quiet: Reader {
    if summer.truth.stops.place_of(quiet) > 0
        and every reader: Reader { shows_stop(summer, reader, quiet) } {
      nearly_settled.shows_stops(made, quiet)
    }
  }
}

// There's one for each reader, with the coffee first.
spec fn is_full_set(spills: [Stain]) -> Bool {
  spills.size == reader_count and every i in 0..reader_count {
    (spills[i].liquid is :coffee) == (i < 3)
      and every j in 0..i { spills[i].spiller != spills[j].spiller }
  }
}

proof fn a_full_set_has_one_spill_each(returned: Book, spills: [Stain]) {
  require is_full_set(spills), every stain: Stain { returned.has_stain(stain) == spills.has(stain) }
  claim has_one_spill_each(returned)

  prove every reader: Reader {
    has_spilled(returned, reader, :coffee)
      == (spills[0].spiller == reader or spills[1].spiller == reader or spills[2].spiller == reader)
  }

  prove every reader: Reader {
    has_spilled(returned, reader, :seawater)
      == (spills[3].spiller == reader or spills[4].spiller == reader or spills[5].spiller == reader)
  }
}
