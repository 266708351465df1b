import ./samples { answer_of, sample_puzzle, true_stops, true_turns }

fn rebuttal_of(turns: Str, stops: Str) -> Text {
  sample = sample_puzzle()
  guess = answer_of(turns, stops)
  found = sample.contradict(guess) else panic("the guess is wrong")
  explain(found.reason, guess, sample.book.bookmarks)
}

test "it sets what she said beside what the page shows" {
  expect rebuttal_of(true_turns, "badcef")
    == "You had Edie giving up on page 150, but Edie wrote on this one."
  expect rebuttal_of("acfbed", true_stops)
    == "You put Ada before Cleo, but Ada's note bends around Cleo's."
  expect rebuttal_of("cfabed", true_stops)
    == "You put Ada after Fitz, but Ada's note is blurred by the seawater that Fitz spilled on page 15."
  expect rebuttal_of("cafbde", true_stops)
    == "You put Dev before Edie, but Dev's note is sharp, on top of the coffee that Edie spilled on page 33."
}

test "a bookmark's rebuttal names the owner that she gave it" {
  fact = "it's stained by the coffee that Edie spilled on page 33"
  expect rebuttal_of("cafebd", true_stops)
    == "You gave this bookmark to Bram and put Bram after Edie, but {fact}."
  expect rebuttal_of(true_turns, "eadcfb")
    == "You gave this bookmark to Edie, but {fact}, and a bookmark goes in last."
}
