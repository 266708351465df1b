import ./samples {
  answer_of, sample_history, sample_puzzle, true_stops, true_turns, unmarked_history,
}

test "a book with too few marks isn't a puzzle" { expect Puzzle.of(unmarked_history()) is none }

test "without its bookmark's stain, the sample would have a second answer" {
  var returned = sample_history().book()
  returned.pages[29].stain = none
  expect rival(returned, answer_of(true_turns, true_stops)) is not none
}

test "the right answer is accepted" {
  expect sample_puzzle().contradict(answer_of(true_turns, true_stops)) is none
}

test "a wrong answer is met with the first page that contradicts it" {
  expect sample_puzzle().contradict(answer_of("cafbde", true_stops))?.page == 35
  expect sample_puzzle().contradict(answer_of(true_turns, "badcef"))?.page == 170
}

test "every wrong order is contradicted, and so is every wrong set of stops" {
  puzzle = sample_puzzle()
  accepted = all_rankings().flat_map(ranking => {
    guesses: List<Answer> = [
      Answer { ..puzzle.truth, turns: ranking },
      Answer { ..puzzle.truth, stops: ranking },
    ]
    guesses.filter(guess => puzzle.contradict(guess) is none)
  })

  expect accepted == [puzzle.truth, puzzle.truth]
}
