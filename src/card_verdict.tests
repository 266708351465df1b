import ./answer { all_rankings }
import ./samples { answer_of, sample_puzzle, true_stops, true_turns }

test "the right answer is accepted" {
  expect judge(sample_puzzle(), answer_of(true_turns, true_stops)) is none
}

test "a wrong answer is met with the first page that contradicts it" {
  expect judge(sample_puzzle(), answer_of("cafbde", true_stops))?.page == 35
  expect judge(sample_puzzle(), answer_of(true_turns, "badcef"))?.page == 170
}

test "every wrong order is contradicted, and so is every wrong set of stops" {
  made = sample_puzzle()
  accepted = all_rankings().flat_map(other => {
    guesses: List<Answer> = [
      Answer { ..made.truth, turns: other },
      Answer { ..made.truth, stops: other },
    ]
    guesses.filter(guess => judge(made, guess) is none)
  })

  expect accepted == [made.truth, made.truth]
}
