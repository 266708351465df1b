type Step = move(i8) | reader(Reader) | bookmark(Place) | erase

fn card_after(steps: [Step]) -> Card {
  var card = Card.new()
  for step in steps {
    match step {
      :move(rows) => card.move_pencil(rows)
      :reader(reader) => card.enter_reader(reader)
      :bookmark(place) => card.enter_bookmark(place)
      :erase => card.erase_bookmark()
    }
  }

  card
}

test "a reader moves to the pencil with their bookmark, and the others make room" {
  card = card_after([:bookmark(4), :move(1), :reader(:ada), :move(-2), :reader(:fitz)])
  expect card.entries.map(entry => entry.reader) == [:bram, :fitz, :cleo, :ada, :dev, :edie]
  expect card.entries[3].bookmark == 4
}

test "everyone stays on the card, and no two share a bookmark" (steps: List<Step>) {
  card = card_after(steps)
  bookmarks = card.entries.filter_map(entry => entry.bookmark)
  expect Set.of(card.entries.map(entry => entry.reader)).size == 6
  expect Set.of(bookmarks).size == bookmarks.size
  expect (card.answer() is not none) == (bookmarks.size == 6)
}

test "any answer can be entered from the top, over anything" (steps: List<Step>, wanted: Answer) {
  var card = card_after(steps)
  card.move_pencil(-card.row)
  for turn in 0..6 { card.enter_reader(wanted.turns.reader_at(turn)) }
  for turn in 0..6 {
    card.enter_bookmark(wanted.stops.place_of(wanted.turns.reader_at(turn)))
  }

  expect card.answer() == wanted
}
