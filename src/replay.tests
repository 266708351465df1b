import ./player { Player, keys_for }

test "the ending plays the summer back, a loan at a time" {
  var she = Player.new(each(1..=6))
  solved = copy she.state.volume.puzzle
  var shown = she.press(keys_for(solved.truth))
  expect not shown.contains("•")
  for turn in 0..6 {
    shown = she.wait(1200ms)
    reader = solved.truth.turns.reader_at(turn)
    line = shown.lines()[15 + turn]
    expect line.contains(reader.title) and line.trim().ends_with(".")
    expect line.contains(
      "gave up on p. {solved.book.bookmarks[solved.truth.stops.place_of(reader)]},"
    )
    expect shown.count("[") == turn + 1
  }

  expect shown.contains("Nobody ever found out")
}

test "a loan says when it was, whose it was, and what they left" {
  var she = Player.new(7)
  _ = she.press("\tedfabc463512\r")
  for _ in 0..6 { _ = she.wait(1200ms) }
  loans =
    she.press("").lines().filter(line => line.contains("gave up")).map(line => copy line.trim())
  expect loans.size == 6
  expect loans[0] == "Early June   Edie spilled seawater, gave up on p. 148, left a postcard."
  expect loans[5] == "Late August  Cleo spilled coffee, gave up on p. 67, left a receipt."
}

fn loans_on(shown: Str) -> Int { shown.count("gave up on p.") }

test "the replay waits in a window that's too small, and then goes on from where it was" {
  var she = Player.new(7)
  _ = she.press("\tedfabc463512\r")
  _ = she.wait(1200ms)
  before = she.wait(1200ms)
  expect loans_on(before) == 2 and before.contains("Edie") and before.contains("Dev")

  // In one long wait, the next loan falls due in the same frame as the resize.
  she.session.resize((60, 20))
  steps = each(10, 1)
  for _ in 0..steps { expect she.wait(10s / steps).contains("80x24") }
  she.session.resize((80, 24))
  expect she.press("") == before
  for loans in 3..=6 { expect loans_on(she.wait(1200ms)) == loans }
}
