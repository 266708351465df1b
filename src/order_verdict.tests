import ./answer { all_rankings }
import ./samples { answer_of, ranking, sample_puzzle, true_stops, true_turns }

test "only the true order is accepted alone" {
  made = sample_puzzle()
  accepted = all_rankings().filter(turns => judge(made, turns) is none)
  expect accepted == [ranking(true_turns)]
}

test "an order that fits every note is met with the bookmark that it gets wrong" {
  expect judge(sample_puzzle(), ranking("cafebd"))?.page == 30
}

test "a page that rules out an order by itself goes before a bookmark whose owner is needed" {
  expect card_verdict.judge(sample_puzzle(), answer_of("cafdeb", true_stops))?.page == 30
  expect judge(sample_puzzle(), ranking("cafdeb"))?.page == 35
}
