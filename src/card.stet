// The borrowers' card, on which the player builds her answer.
import ./answer { Answer, Place, Reader, ranking_of, reader_count }

pub data Entry { reader: Reader, bookmark: Place? = none }

// The entries run from the first borrower to the last, and `row` is the one under her pencil.
pub type Card { pub readonly entries: [Entry; reader_count], pub readonly row: Place = 0 }

pub fn Card.new() -> Card {
  var entries = [Entry { reader: :ada }; reader_count]
  for row, reader in Reader.all { entries[row].reader = reader }
  Card { entries }
}

pub fn Card.move_pencil(edit self, rows: Int) { @row = (@row + rows).floor_mod(reader_count) }

// Moves a reader to the pencil's row, along with their bookmark. The others keep their order.
pub fn Card.enter_reader(edit self, reader: Reader) {
  from = @entries.find_where(entry => entry.reader == reader) else panic("everyone is on the card")
  for at in from..@row { @entries.swap(at, at + 1) }
  for at in reverse @row..from { @entries.swap(at, at + 1) }
  @move_pencil(1)
}

// Gives a bookmark to the reader on the pencil's row, taking it from anyone who has it.
pub fn Card.enter_bookmark(edit self, bookmark: Place) {
  for edit entry in @entries {
    if entry.bookmark == bookmark { entry.bookmark = none }
  }

  @entries[@row].bookmark = bookmark
  @move_pencil(1)
}

pub fn Card.erase_bookmark(edit self) { @entries[@row].bookmark = none }

// Returns none until everyone has a bookmark.
pub fn Card.answer(self) -> Answer? {
  var turns: [Place; reader_count] = [0; reader_count], stops = copy turns
  for turn, entry in @entries {
    turns[Int(entry.reader)] = turn
    stops[Int(entry.reader)] = try entry.bookmark
  }

  Answer {
    turns: ranking_of(turns) else panic("everyone is on the card once"),
    stops: ranking_of(stops) else panic("no two readers share a bookmark"),
  }
}
