import ./invent { BookNumber }
import ./objection

fn pages_of(listed: Shortlist) -> List<Int> { listed.notes.map(note => note.page).sorted() }

test "the furthest notes give book 7's third bookmark to Fitz" {
  listed = of(invent.new_puzzle(7).book, 2)
  expect listed.readers == [:fitz] and pages_of(listed) == [107, 133, 166, 200]
}

test "two bookmarks that the notes leave open share a shortlist" {
  listed = of(invent.new_puzzle(24).book, each(2, 3))
  expect (listed.first, listed.last) == (2, 3) and listed.readers == [:cleo, :edie]
  expect pages_of(listed) == [105, 112, 179, 195]
}

test "the first bookmarks are left to whoever remains, so their own notes aren't needed" {
  listed = of(invent.new_puzzle(7).book, 0)
  expect listed.readers == [:bram, :cleo] and pages_of(listed) == [107, 133, 166, 200]
}

test "in any book, a shortlist has just those whom the notes allow" (number: BookNumber) {
  returned = invent.new_puzzle(number).book
  dealings = answer.all_rankings().filter(stops => {
    returned.pages.all(page => objection.to_stops(page, stops, returned.bookmarks) is none)
  })

  for place in answer.all_places {
    allowed = Reader.all.filter(reader => dealings.any(stops => stops.place_of(reader) == place))
    expect of(returned, place).readers == allowed
  }
}
