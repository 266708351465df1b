import ./player { Player, keys_for }

test "there's always another book" {
  (number, next) = each((1, 2), (Int.max_value(), 1))
  var she = Player.new(number)
  _ = she.press("j" + keys_for(she.state.volume.puzzle.truth) + "n")
  expect she.state.volume.number == next and she.state.notebook.pages.is_empty()
}

// These two screens put an article before a word that's filled in. An ending names every keepsake.
test "it's an before a vowel's sound, and a before any other" {
  var she = Player.new()
  _ = she.press(keys_for(she.state.volume.puzzle.truth))
  for _ in 0..6 { _ = she.wait(1200ms) }
  she.session.resize(each((80, 24), (60, 20)))
  words = she.press("").words().list()
  expect words.has("a") or words.has("an")
  for at in 1..words.size {
    if words[at - 1] is "a" | "an" { expect (words[at - 1] == "an") == "aeiou8".has(words[at][0]) }
  }
}
