import ./samples { answer_of, sample_history, true_stops, true_turns, unmarked_history }

test "a book with too few marks isn't a puzzle" { expect Puzzle.of(unmarked_history()) is none }

test "without its bookmark's stain, the sample would have a second answer" {
  var returned = sample_history().book()
  returned.pages[29].stain = none
  expect rival(returned, answer_of(true_turns, true_stops)) is not none
}
