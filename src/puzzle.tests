import ./samples {
  answer_of, ranking, sample_history, sample_puzzle, true_stops, true_turns, unmarked_history,
}

test "a book with too few marks isn't a puzzle" { expect Puzzle.of(unmarked_history()) is none }

test "without its bookmark's stain, the sample would have a second answer" {
  var returned = sample_history().book()
  returned.pages[29].stain = none
  expect rival(returned, answer_of(true_turns, true_stops)) is not none
}

test "only the true order is accepted alone" {
  puzzle = sample_puzzle()
  accepted = all_rankings().filter(turns => puzzle.contradict_order(turns) is none)
  expect accepted == [ranking(true_turns)]
}

test "an order that fits every note is met with the bookmark that it gets wrong" {
  expect sample_puzzle().contradict_order(ranking("cafebd"))?.page == 30
}

test "a page that rules out an order by itself goes before a bookmark whose owner is needed" {
  expect card_verdict.judge(sample_puzzle(), answer_of("cafdeb", true_stops))?.page == 30
  expect sample_puzzle().contradict_order(ranking("cafdeb"))?.page == 35
}
