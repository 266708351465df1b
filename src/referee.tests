// Works out what may truthfully be said against a guess, and holds the game's rebuttals to that.
// The model starts from the page, finds a spiller by their apology, and calls none of the game's
// reasoning or wording.
import ./answer { Answer, Ranking, Reader }
import ./book { Book, Page }
import ./invent { BookNumber }
import ./objection
import ./order_verdict
import ./player { Player, banner_on, reason_on }
import ./puzzle { Puzzle }
import ./rebuttal

fn truthful_rebuttals(returned: Book, page: Page, guess: Answer) -> List<Text> {
  var found = List<Text>()
  for note in page.notes {
    name = note.writer.title
    stop = returned.bookmarks[guess.stops.place_of(note.writer)]
    if stop < page.number {
      found.push("You had {name} giving up on page {stop}, but {name} wrote on this one.")
    }
  }

  if page.notes[..] is [first, second]
      and turn_of(guess, second.writer) < turn_of(guess, first.writer) {
    (inner, outer) = (first.writer.title, second.writer.title)
    found.push("You put {outer} before {inner}, but {outer}'s note bends around {inner}'s.")
  }

  found + rebuttals_from_stain(returned, page, guess)
}

fn rebuttals_from_stain(returned: Book, page: Page, guess: Answer) -> List<Text> {
  stain = page.stain else return []
  spiller = returned.page(stain.source).notes[0].writer
  mishap = "the {stain.liquid.name} that {spiller.title} spilled on page {stain.source}"
  var found = List<Text>()
  for note in page.notes {
    name = note.writer.title
    lead = turn_of(guess, spiller) - turn_of(guess, note.writer)
    if note.is_soaked and lead < 0 {
      harm = if stain.liquid is :coffee { "browned" } else { "blurred" }
      found.push("You put {name} after {spiller.title}, but {name}'s note is {harm} by {mishap}.")
    } else if not note.is_soaked and lead > 0 {
      fact = "{name}'s note is sharp, on top of {mishap}"
      found.push("You put {name} before {spiller.title}, but {fact}.")
    }
  }

  if page.bookmark is some(bookmark) and stain.liquid is :coffee {
    owner = guess.stops.reader_at(bookmark.place)
    gift = "You gave this bookmark to {owner.title}"
    lead = turn_of(guess, spiller) - turn_of(guess, owner)
    if bookmark.is_stained and lead == 0 {
      found.push("{gift}, but it's stained by {mishap}, and a bookmark goes in last.")
    } else if bookmark.is_stained and lead < 0 {
      found.push(
        "{gift} and put {owner.title} after {spiller.title}, but it's stained by {mishap}."
      )
    } else if not bookmark.is_stained and lead > 0 {
      fact = "it's clean, on top of {mishap}"
      found.push("{gift} and put {owner.title} before {spiller.title}, but {fact}.")
    }
  }

  found
}

fn turn_of(guess: Answer, reader: Reader) -> Int { guess.turns.places[Int(reader)] }

fn check_every_page(returned: Book, guess: Answer) -> List<Text> {
  returned.pages.filter_map(page => {
    truthful = truthful_rebuttals(returned, page, guess)
    reason = objection.to_card(page, guess, returned.bookmarks)
    expect (reason is none) == truthful.is_empty()
    text = rebuttal.against_card(try reason, guess, returned.bookmarks)
    expect truthful.has(text)
    text
  })
}

test "a rebuttal is true of the guess and of the page" (number: BookNumber, guesses: [Answer; 8]) {
  returned = invent.new_puzzle(number).book
  for guess in guesses { _ = check_every_page(returned, guess) }
}

test "every form of rebuttal comes up, and is true" {
  var texts = List<Text>()
  rankings = answer.all_rankings()
  for number in 1..=4 {
    returned = invent.new_puzzle(number).book
    for at in 0..720 by 17 {
      texts.append(check_every_page(returned, Answer {
        turns: rankings[at],
        stops: rankings[at * 7 % 720],
      }))
    }
  }

  for form in [
    "giving up",
    "bends around",
    "browned",
    "blurred",
    "sharp, on top of the coffee",
    "sharp, on top of the seawater",
    "goes in last",
    "clean",
  ] {
    expect texts.any(text => text.contains(form))
  }

  expect texts.any(text => text.contains("and put") and text.contains("stained"))
}

fn dealings_that_fit_the_notes(returned: Book) -> List<Ranking> {
  written = returned.pages.filter(page => not page.notes.is_empty()).reversed()
  answer.all_rankings().filter(stops => written.all(page => {
    page.notes.all(note => page.number <= returned.bookmarks[stops.place_of(note.writer)])
  }))
}

fn first_page_against(returned: Book, turns: Ranking, dealings: [Ranking]) -> read Page? {
  returned.pages.first_where(page => dealings.all(stops => {
    not truthful_rebuttals(returned, page, Answer { turns, stops }).is_empty()
  }))
}

// `allowed` are the dealings that fit the notes.
fn check_order(made: Puzzle, allowed: [Ranking], turns: Ranking) {
  // Just one bookmark matters on a page, so six dealings that pass each one round stand for all.
  all_round = List.filled_by(6, shift => {
    var places = made.truth.stops.places
    for edit place in places { place = (place + shift) % 6 }
    Ranking { places }
  })

  alone = first_page_against(made.book, turns, all_round)
  with_notes = alone else first_page_against(made.book, turns, allowed)
  due = with_notes else first_page_against(made.book, turns, [made.truth.stops])
  found = order_verdict.judge(made, turns)
  expect (found is none) == (turns == made.truth.turns)
  expect found?.page == due?.number
  some(wrong) = found else return

  page = made.book.page(wrong.page)
  whole = rebuttal.whole_reason(wrong.reason, turns)
  expect (whole is none) == (alone is not none)
  some(words) = whole
    else return check_page_alone(made, turns, page, rebuttal.against_order(wrong.reason, turns))

  // If no one bookmark will do, each dealing fails on its own.
  needed = if with_notes is not none {
    [copy page]
  } else {
    allowed.filter_map(
      stops => first_page_against(made.book, turns, [stops]).map(other => copy other)
    )
  }

  check_whole_reason(made.book, allowed, turns, needed, words)
}

fn check_page_alone(made: Puzzle, turns: Ranking, page: Page, text: Str) {
  if page.bookmark is some(bookmark) and page.stain is some(stain) {
    spiller = made.book.page(stain.source).notes[0].writer
    expect bookmark.is_stained and turns.place_of(spiller) == 0
    fact = "it's stained by the coffee that {spiller.title} spilled on page {stain.source}"
    expect text == "You put {spiller.title} before whoever left this bookmark, but {fact}."
  } else {
    truthful = truthful_rebuttals(made.book, page, Answer { ..made.truth, turns })
    expect truthful.has(text) and text.starts_with("You put")
  }
}

fn readers_in(words: Str) -> List<Reader> {
  words.split_in(ascii_set(" ,.'")).filter_map(word => Reader.from_name(word.lower_ascii()))
}

fn numbers_in(words: Str) -> List<Int> {
  words.split_in(ascii_set(" ,.:'")).filter_map(word => word.to_int())
}

// Reads each part of a reason back. `needed` are the pages of the bookmarks that it has to speak
// of.
fn check_whole_reason(
  returned: Book,
  allowed: [Ranking],
  turns: Ranking,
  needed: [Page],
  words: Str,
) {
  (owning, some(rest)) = words.cut_text(", since ") else panic("it says why")
  (notes, some(placing)) = rest.cut_text(". You put ") else panic("it says what she put")
  place = needed[0].bookmark?.place
  owners = Reader.all.filter(reader => allowed.any(stops => stops.place_of(reader) == place))
  expect readers_in(owning) == owners
  expect numbers_in(owning) == needed.map(page => page.number).sorted()

  // Each person that it cites is matched, in order, with the page of their furthest note.
  for clause in notes.split_text(", and ") {
    writers = if clause.starts_with("they") { copy owners } else { readers_in(clause) }
    var furthest = writers.filter_map(
      writer => returned.pages.last_where(page => page.has_note_by(writer))?.number
    )
    furthest.dedup()
    expect numbers_in(clause) == furthest
  }

  placed = placing.split_in(ascii_set(",.")).list()[0]
  for page in needed {
    (some(bookmark), some(stain)) = (page.bookmark, page.stain) else panic("it's in coffee")
    spiller = returned.page(stain.source).notes[0].writer
    (side, look) = if bookmark.is_stained {
      ("after", "stained by")
    } else {
      ("before", "clean, on top of")
    }

    subject = if needed.size == 1 { "it's" } else { "page {page.number}'s is" }
    expect placing.contains(
      "{subject} {look} the coffee that {spiller.title} spilled on page {stain.source}"
    )

    misplaced = if needed.size == 1 { copy owners } else { [readers_in(placed)[0]] }
    expect placing.contains("a bookmark goes in last") or not misplaced.has(spiller)
    for reader in misplaced.filter(other => other != spiller) {
      expect readers_in(placed).has(reader) and placed.contains("{side} {spiller.title}")
      expect (turns.place_of(reader) > turns.place_of(spiller)) == bookmark.is_stained
    }
  }
}

// Between them, these books have each form of reason.
test "every wrong order of a book gets the page that's due, and a true rebuttal" {
  made = invent.new_puzzle(each(2, 3, 7, 24, 81, 93, 127))
  allowed = dealings_that_fit_the_notes(made.book)
  for turns in answer.all_rankings() { check_order(made, allowed, turns) }
}

test "in any book, so does any order, and each that fits the notes" (
  number: BookNumber,
  turns: Ranking,
) {
  made = invent.new_puzzle(number)
  allowed = dealings_that_fit_the_notes(made.book)
  check_order(made, allowed, turns)
  for other in orders_that_fit_the_notes(made.book) { check_order(made, allowed, other) }
}

fn orders_that_fit_the_notes(returned: Book) -> List<Ranking> {
  answer.all_rankings()
    .filter(turns => returned.pages.all(page => objection.to_turns(page, turns) is none))
}

// She looks at just the pages that the words name, and knows whose stain is on one only if they
// name its apology's too. No dealing of the bookmarks may let her order explain them all.
fn can_be_checked(words: Str, returned: Book, turns: Ranking) -> Bool {
  numbers = numbers_in(words)
  seen = numbers.map(number => {
    page = returned.page(number)
    knows_spiller = page.stain is some(stain) and numbers.has(stain.source)
    Page { ..page, stain: if knows_spiller { page.stain } else { none } }
  })

  answer.all_rankings().all(stops => {
    seen.any(page => not truthful_rebuttals(returned, page, Answer { turns, stops }).is_empty())
  })
}

fn check_what_she_reads(edit she: Player, turns: Ranking) {
  made = copy she.state.volume.puzzle
  if turns == made.truth.turns { return }
  initials = answer.all_places.map(turn => turns.reader_at(turn).name[..1]).join("")
  shown = she.press("\t{initials}\rr")
  words = "{banner_on(shown)} {reason_on(shown)}"
  expect can_be_checked(words, made.book, turns)
}

test "she can check any order's rebuttal from just the pages that it names" (
  number: BookNumber,
  turns: Ranking,
) {
  set_time_limit(120s)
  var she = Player.new(number)
  check_what_she_reads(edit she, turns)
  for other in orders_that_fit_the_notes(she.state.volume.puzzle.book) {
    check_what_she_reads(edit she, other)
  }
}
