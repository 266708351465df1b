import ./book { Book, Page }
import ./invent { BookNumber }
import ./objection
import ./player { Player, banner_on, reason_on }
import ./puzzle { Puzzle }
import ./samples { answer_of, ranking, sample_puzzle, true_stops, true_turns }

fn rebuttal_of(turns: Str, stops: Str) -> Text {
  sample = sample_puzzle()
  guess = answer_of(turns, stops)
  found = sample.contradict(guess) else panic("the guess is wrong")
  explain(found.reason, guess, sample.book.bookmarks)
}

test "it sets what she said beside what the page shows" {
  expect rebuttal_of(true_turns, "badcef")
    == "You had Edie giving up on page 150, but Edie wrote on this one."
  expect rebuttal_of("acfbed", true_stops)
    == "You put Ada before Cleo, but Ada's note bends around Cleo's."
  expect rebuttal_of("cfabed", true_stops)
    == "You put Ada after Fitz, but Ada's note is blurred by the seawater that Fitz spilled on page 15."
  expect rebuttal_of("cafbde", true_stops)
    == "You put Dev before Edie, but Dev's note is sharp, on top of the coffee that Edie spilled on page 33."
}

test "a bookmark's rebuttal names the owner that she gave it" {
  fact = "it's stained by the coffee that Edie spilled on page 33"
  expect rebuttal_of("cafebd", true_stops)
    == "You gave this bookmark to Bram and put Bram after Edie, but {fact}."
  expect rebuttal_of(true_turns, "eadcfb")
    == "You gave this bookmark to Edie, but {fact}, and a bookmark goes in last."
}

fn rebuttal_of_order(made: Puzzle, initials: Str) -> (Int, Text) {
  found = made.contradict_order(ranking(initials)) else panic("the order is wrong")
  (found.page, explain_order(found.reason, ranking(initials)))
}

test "an order's rebuttal doesn't name a bookmark's owner" {
  expect rebuttal_of_order(sample_puzzle(), "cafebd")
    == (
      30,
      "You put Edie before whoever left this bookmark, but it's stained by the coffee that Edie spilled on page 33.",
    )
  expect rebuttal_of_order(invent.new_puzzle(7), "efdabc")
    == (
      114,
      "You put Dev after whoever left this bookmark, but it's clean, on top of the coffee that Dev spilled on page 117.",
    )
}

test "a stained bookmark rules out putting its spiller first, ahead of a later note" {
  made = invent.new_puzzle(3)
  (page, text) = rebuttal_of_order(made, "facebd")
  expect page == 149 and text.starts_with("You put Fitz before whoever left this bookmark,")
  expect objection.to_turns(made.book.page(152), ranking("facebd")) is not none
}

// The rest of this file works out what may truthfully be said against a guess. It starts from the
// page, finds a spiller by their apology, and calls none of the game's reasoning or wording.
fn truthful_rebuttals(returned: Book, page: Page, guess: Answer) -> List<Text> {
  var found = List<Text>()
  for note in page.notes {
    name = note.writer.title
    stop = returned.bookmarks[guess.stops.place_of(note.writer)]
    if stop < page.number {
      found.push("You had {name} giving up on page {stop}, but {name} wrote on this one.")
    }
  }

  if page.notes[..] is [first, second]
      and turn_of(guess, second.writer) < turn_of(guess, first.writer) {
    (inner, outer) = (first.writer.title, second.writer.title)
    found.push("You put {outer} before {inner}, but {outer}'s note bends around {inner}'s.")
  }

  found + rebuttals_from_stain(returned, page, guess)
}

fn rebuttals_from_stain(returned: Book, page: Page, guess: Answer) -> List<Text> {
  stain = page.stain else return []
  spiller = returned.page(stain.source).notes[0].writer
  mishap = "the {stain.liquid.name} that {spiller.title} spilled on page {stain.source}"
  var found = List<Text>()
  for note in page.notes {
    name = note.writer.title
    lead = turn_of(guess, spiller) - turn_of(guess, note.writer)
    if note.is_soaked and lead < 0 {
      harm = if stain.liquid is :coffee { "browned" } else { "blurred" }
      found.push("You put {name} after {spiller.title}, but {name}'s note is {harm} by {mishap}.")
    } else if not note.is_soaked and lead > 0 {
      fact = "{name}'s note is sharp, on top of {mishap}"
      found.push("You put {name} before {spiller.title}, but {fact}.")
    }
  }

  if page.bookmark is some(bookmark) and stain.liquid is :coffee {
    owner = guess.stops.reader_at(bookmark.place)
    gift = "You gave this bookmark to {owner.title}"
    lead = turn_of(guess, spiller) - turn_of(guess, owner)
    if bookmark.is_stained and lead == 0 {
      found.push("{gift}, but it's stained by {mishap}, and a bookmark goes in last.")
    } else if bookmark.is_stained and lead < 0 {
      found.push(
        "{gift} and put {owner.title} after {spiller.title}, but it's stained by {mishap}."
      )
    } else if not bookmark.is_stained and lead > 0 {
      fact = "it's clean, on top of {mishap}"
      found.push("{gift} and put {owner.title} before {spiller.title}, but {fact}.")
    }
  }

  found
}

fn turn_of(guess: Answer, reader: Reader) -> Int { guess.turns.places[Int(reader)] }

fn check_every_page(returned: Book, guess: Answer) -> List<Text> {
  returned.pages.filter_map(page => {
    truthful = truthful_rebuttals(returned, page, guess)
    reason = objection.to_answer(page, guess, returned.bookmarks)
    expect (reason is none) == truthful.is_empty()
    text = explain(try reason, guess, returned.bookmarks)
    expect truthful.has(text)
    text
  })
}

test "a rebuttal is true of the guess and of the page" (number: BookNumber, guesses: [Answer; 8]) {
  returned = invent.new_puzzle(number).book
  for guess in guesses { _ = check_every_page(returned, guess) }
}

test "every form of rebuttal comes up, and is true" {
  var texts = List<Text>()
  rankings = answer.all_rankings()
  for number in 1..=4 {
    returned = invent.new_puzzle(number).book
    for at in 0..720 by 17 {
      texts.append(check_every_page(returned, Answer {
        turns: rankings[at],
        stops: rankings[at * 7 % 720],
      }))
    }
  }

  for form in [
    "giving up",
    "bends around",
    "browned",
    "blurred",
    "sharp, on top of the coffee",
    "sharp, on top of the seawater",
    "goes in last",
    "clean",
  ] {
    expect texts.any(text => text.contains(form))
  }

  expect texts.any(text => text.contains("and put") and text.contains("stained"))
}

// The first page that no dealing of the bookmarks can explain, or else the first that the true one
// can't. Just one bookmark matters on a page, so six dealings that pass each one round will do.
fn page_against_order(made: Puzzle, turns: Ranking) -> read Page? {
  returned = made.book
  guesses = List.filled_by(6, shift => {
    var places = made.truth.stops.places
    for edit place in places { place = (place + shift) % 6 }
    Answer { turns, stops: Ranking { places } }
  })

  returned.pages.first_where(page => {
    guesses.all(guess => not truthful_rebuttals(returned, page, guess).is_empty())
  })
    else returned.pages.first_where(
      page => not truthful_rebuttals(returned, page, guesses[0]).is_empty()
    )
}

fn check_order(made: Puzzle, turns: Ranking) {
  found = made.contradict_order(turns)
  expect (found is none) == (turns == made.truth.turns)
  expect found?.page == page_against_order(made, turns)?.number
  some(wrong) = found else return

  page = made.book.page(wrong.page)
  guess = Answer { ..made.truth, turns }
  text = explain_order(wrong.reason, turns)
  if page.bookmark is some(bookmark) and page.stain is some(stain) {
    spiller = made.book.page(stain.source).notes[0].writer
    lead = turn_of(guess, spiller) - turn_of(guess, guess.stops.reader_at(bookmark.place))
    expect if bookmark.is_stained { lead < 0 } else { lead > 0 }
    (side, look) = if bookmark.is_stained {
      ("before", "stained by")
    } else {
      ("after", "clean, on top of")
    }

    fact = "it's {look} the coffee that {spiller.title} spilled on page {stain.source}"
    expect text == "You put {spiller.title} {side} whoever left this bookmark, but {fact}."
  } else {
    expect truthful_rebuttals(made.book, page, guess).has(text) and text.starts_with("You put")
  }
}

// In books 24 and 81, it takes a second bookmark in coffee to tell who can have left the first.
test "every wrong order of a book gets the page that's due, and a true rebuttal" {
  made = invent.new_puzzle(each(3, 7, 24, 81))
  for turns in answer.all_rankings() { check_order(made, turns) }
}

test "in any book, so does any order, and each that fits the notes" (
  number: BookNumber,
  turns: Ranking,
) {
  made = invent.new_puzzle(number)
  check_order(made, turns)
  for other in orders_that_fit_the_notes(made.book) { check_order(made, other) }
}

fn orders_that_fit_the_notes(returned: Book) -> List<Ranking> {
  answer.all_rankings()
    .filter(turns => returned.pages.all(page => objection.to_turns(page, turns) is none))
}

// She looks at just the pages that the words name, and knows whose stain is on one only if they
// name its apology's too. No dealing of the bookmarks may let her order explain them all.
fn can_be_checked(words: Str, returned: Book, turns: Ranking) -> Bool {
  numbers = words.split_in(ascii_set(" ,.:'")).filter_map(word => word.to_int())
  seen = numbers.map(number => {
    page = returned.page(number)
    knows_spiller = page.stain is some(stain) and numbers.has(stain.source)
    Page { ..page, stain: if knows_spiller { page.stain } else { none } }
  })

  answer.all_rankings().all(stops => {
    seen.any(page => not truthful_rebuttals(returned, page, Answer { turns, stops }).is_empty())
  })
}

fn check_what_she_reads(edit she: Player, turns: Ranking) {
  made = copy she.state.volume.puzzle
  if turns == made.truth.turns { return }
  initials = answer.all_places.map(turn => turns.reader_at(turn).name[..1]).join("")
  shown = she.press("\t{initials}\rr")
  words = "{banner_on(shown)} {reason_on(shown)}"
  expect can_be_checked(words, made.book, turns)
}

test "she can check any order's rebuttal from just the pages that it names" (
  number: BookNumber,
  turns: Ranking,
) {
  set_time_limit(120s)
  var she = Player.new(number)
  check_what_she_reads(edit she, turns)
  for other in orders_that_fit_the_notes(she.state.volume.puzzle.book) {
    check_what_she_reads(edit she, other)
  }
}
