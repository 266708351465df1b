// The borrowers' card, on which the player builds her answer.
import ./answer { Answer, Place, Ranking, Reader, ranking_of, reader_count }

pub data Entry { reader: Reader, bookmark: Place? = none }

// The entries run from the first borrower to the last, and `row` is the one under her pencil.
pub type Card { pub readonly entries: [Entry; reader_count], pub readonly row: Place = 0 }
  // Everyone is on it once, and no two share a bookmark.
  claim every reader: Reader {
    any row in 0..reader_count { @entries[row].reader == reader }
  }
  claim every i in 0..reader_count {
    every j in 0..i {
      @entries[i].reader != @entries[j].reader
        and (@entries[i].bookmark is none or @entries[i].bookmark != @entries[j].bookmark)
    }
  }

pub spec fn Card.is_full(self) -> Bool {
  every entry in @entries { entry.bookmark is not none }
}

// Each row names the reader who had that turn, and the bookmark that they left.
pub spec fn Card.says(self, guess: Answer) -> Bool {
  every row, entry in @entries {
    guess.turns.place_of(entry.reader) == row
      and entry.bookmark == guess.stops.place_of(entry.reader)
  }
}

pub spec fn Card.says_order(self, turns: Ranking) -> Bool {
  every row, entry in @entries { turns.place_of(entry.reader) == row }
}

spec fn Card.is_above(self, first: Reader, second: Reader) -> Bool {
  any row in 0..reader_count {
    @entries[row].reader == second and any above in 0..row { @entries[above].reader == first }
  }
}

pub fn Card.new() -> Card {
  claim every entry in result.entries { entry.bookmark is none }

  var entries = [Entry { reader: :ada }; reader_count]
  for row, reader in Reader.all { entries[row].reader = reader }
  Card { entries }
}

pub fn Card.move_pencil(edit self, rows: Int) { @row = (@row + rows).floor_mod(reader_count) }

// Moves a reader to the pencil's row, along with their bookmark. The others keep their order.
pub fn Card.enter_reader(edit self, reader: Reader) {
  claim never panics
  claim @entries[old @row].reader == reader and @row == (old @row + 1) % reader_count
  claim every entry in old @entries { @entries.has(entry) }
  claim every first: Reader {
    every second: Reader {
      if first != reader and second != reader {
        @is_above(first, second) == (old self).is_above(first, second)
      }
    }
  }

  from = @entries.find_where(entry => entry.reader == reader) else panic("everyone is on the card")
  for at in from..@row {
    invariant @entries[at].reader == reader

    @entries.swap(at, at + 1)
  }

  for at in reverse @row..from {
    invariant @entries[max(at, @row)].reader == reader

    @entries.swap(at, at + 1)
  }

  @move_pencil(1)
}

// Gives a bookmark to the reader on the pencil's row, taking it from anyone who has it.
pub fn Card.enter_bookmark(edit self, bookmark: Place) {
  claim @row == (old @row + 1) % reader_count
  claim every row, was in old @entries {
    kept = if was.bookmark == bookmark { none } else { was.bookmark }
    @entries[row].reader == was.reader
      and @entries[row].bookmark == if row == old @row { bookmark } else { kept }
  }

  for edit entry in @entries {
    if entry.bookmark == bookmark { entry.bookmark = none }
  }

  @entries[@row].bookmark = bookmark
  @move_pencil(1)
}

pub fn Card.erase_bookmark(edit self) { @entries[@row].bookmark = none }

pub fn Card.order(self) -> Ranking {
  claim never panics
  claim every turns: Ranking { (result == turns) == @says_order(turns) }

  var turns: [Place; reader_count] = [0; reader_count]
  for turn, entry in @entries { turns[Int(entry.reader)] = turn }
  ranking_of(turns) else panic("everyone is on the card once")
}

// Returns none until everyone has a bookmark.
pub fn Card.answer(self) -> Answer? {
  claim never panics
  claim (result is not none) == @is_full()
  claim every guess: Answer { (result == guess) == @says(guess) }

  var stops: [Place; reader_count] = [0; reader_count]
  for entry in @entries { stops[Int(entry.reader)] = try entry.bookmark }
  Answer { turns: @order(), stops: ranking_of(stops) else panic("no two readers share a bookmark") }
}
