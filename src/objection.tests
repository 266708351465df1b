import ./samples { answer_of, sample_history, true_stops, true_turns }

fn objection_on(number: Int, turns: Str, stops: Str) -> CardObjection? {
  returned = sample_history().book()
  to_card(returned.page(number), answer_of(turns, stops), returned.bookmarks)
}

test "no page objects to the truth" {
  for number in 1..=240 { expect objection_on(number, true_turns, true_stops) is none }
}

test "a note can't bend around a later one" {
  expect objection_on(5, "acfbed", true_stops) == :notes(:bends(:ada, :cleo))
}

test "blurred ink came before the splash, and sharp ink after it" {
  expect objection_on(13, "cfabed", true_stops) is some(:notes(:ink(Note { writer: :ada, .. }, _)))
  expect objection_on(17, "cabfed", true_stops) is some(:notes(:ink(Note { writer: :bram, .. }, _)))
}

test "a stained bookmark was left before the coffee" {
  expect objection_on(30, "cafebd", true_stops) is some(:bookmark(:bram, _))
}

test "a note shows that its writer got that far" {
  expect objection_on(50, true_turns, "abdcfe") == :wrote_beyond(:ada)
}
