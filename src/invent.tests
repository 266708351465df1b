import ./answer { Ranking }
import ./objection
import ./samples { unmarked_history }
import ./voices

test "the same number gives the same book, and the next gives another" {
  expect new_puzzle(7).book == new_puzzle(7).book and new_puzzle(7).book != new_puzzle(8).book
}

test "the largest number gives a book" { expect has_variety(new_puzzle(Int.max_value()).book) }

test "anyone may come first or last, and anyone may give up first" {
  truths = pages(1, 40).map(number => new_puzzle(number).truth)
  expect Set.of(truths.map(truth => truth.turns.reader_at(0))).size == 6
  expect Set.of(truths.map(truth => truth.turns.reader_at(5))).size == 6
  expect Set.of(truths.map(truth => truth.stops.reader_at(0))).size == 6
}

test "the bookmarks are needed, both for the order and for the stops" {
  check_bookmarks_are_needed(new_puzzle(each(1..=12)))
}

test "any number gives a book that needs its bookmarks" (number: BookNumber) {
  check_bookmarks_are_needed(new_puzzle(number))
}

fn check_bookmarks_are_needed(made: Puzzle) {
  var plain = copy made.book
  for edit page in plain.pages { page.bookmark = none }
  allowed = all_rankings().count(turns => allows(plain, Answer { ..made.truth, turns }))
  expect allowed > 1
  expect all_rankings().count(stops => allows(plain, Answer { ..made.truth, stops })) == 2

  // Just one pair of neighbors could have come the other way round.
  open_pairs = [1, 2, 3, 4, 5].count(later => {
    var places = made.truth.turns.places
    places.swap(Int(made.truth.turns.reader_at(later - 1)), Int(made.truth.turns.reader_at(later)))
    allows(plain, Answer { ..made.truth, turns: Ranking { places } })
  })

  expect open_pairs == 1
}

fn allows(returned: Book, guess: Answer) -> Bool {
  returned.pages.all(page => objection.to_card(page, guess, returned.bookmarks) is none)
}

test "no page has a note that's beyond its writer's bookmark" {
  made = new_puzzle(each(1..=12))
  for reader in Reader.all {
    stop = made.book.bookmarks[made.truth.stops.place_of(reader)]
    expect made.book.pages[stop..].all(page => page.notes.all(note => note.writer != reader))
  }
}

// If a voice had fewer, some summers would be thrown away, and their numbers would give other
// books.
test "a voice has words for a link with everyone else, and for all of its own notes" {
  voice = voices.of(each(Reader.all))
  links = reader_count - 1
  expect voice.replies.size >= links and voice.remarks.size >= links + 1 + idle_notes_each
}

test "a book that needs more words than a voice has is refused" {
  (count, is_enough) = each((8, true), (9, false))
  var summer = unmarked_history()
  for page in 1..=count { expect summer.write(:ada, page) }
  expect wordings.are_enough_for(summer.book()) == is_enough
}
