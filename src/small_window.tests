import ./any_play { Columns, Rows, at_work, keys_of }
import ./player { Player, Presses, keys_for }

test "a small window says what it needs" {
  var small = Player.new(size: each((79, 24), (80, 23), (30, 1)))
  expect small.press("").trim() == "Needs an 80x24 window."
}

test "what she types in a window that's too small doesn't change her card, or hand it in" {
  var she = Player.new()
  before = she.press("\tbfacde356124")
  she.session.resize((70, 24))
  _ = she.press("fed\r")
  she.session.resize((80, 24))
  expect she.press("") == before and she.state.attempts == 0
}

test "keys work in any window that shows the game, and change nothing in one that doesn't" (
  presses: Presses,
  later: Presses,
  size: (Columns, Rows),
) {
  var she = at_work(presses), twin = at_work(presses)
  she.session.resize(size)
  is_shown = she.press(keys_of(later) + "\t").contains("q quit")
  expect is_shown == (size.0 >= 80 and size.1 >= 24)
  if is_shown { _ = twin.press(keys_of(later) + "\t") }
  expect she.state == twin.state
}

type Pauses = List<u16> where it.size <= 4

// It compares the whole game, so it covers any timer. A pause may begin before the next frame.
test "nothing moves on in a window that's too small, whatever she presses and however long she waits" (
  presses: Presses,
  pauses: Pauses,
  size: (Columns, Rows),
) {
  set_time_limit(120s)
  var she = Player.new()
  _ = she.press(each("", keys_for(she.state.volume.puzzle.truth)) + keys_of(presses))
  before = copy she.state
  she.session.resize(if size.0 < 80 or size.1 < 24 { size } else { (size.0, 23) })
  for pause in pauses + [10_000, 10_000] {
    _ = she.wait(Duration.from_ms(pause))
    _ = she.press(keys_of(presses))
    expect she.state == before
  }
}
