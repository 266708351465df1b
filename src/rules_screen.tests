import ./player { Player, keys_for, right, screen_after }

test "? shows all of the rules, and she comes back to the same page" {
  shown = screen_after(right + "?")
  expect shown.contains("one answer.") and shown.contains("bookmark is clean.")
  expect screen_after(right + "??") == screen_after(right)
}

test "closing the rules returns her to the screen that she came from" {
  win = keys_for(Player.new().state.volume.puzzle.truth)
  there = each("", "z", "\t", "w", win)
  expect screen_after(there + "?").contains("one answer.")
  expect screen_after(there + "?" + each(" ", "?", "\t", "n")) == screen_after(there)
}

test "a new book's rules close to its first page, and not to the last book's ending" {
  var she = Player.new()
  expect she.press(keys_for(she.state.volume.puzzle.truth) + "? n ").contains("PAGE 1 OF 240")
}
