import extra/tui { Key }
import ./any_play { Columns, Rows, at_work }
import ./player { Player, Presses, down, keys_for, left, screen_after, wheel_down }

test "q asks first only if there's work to lose" {
  win = keys_for(Player.new().state.volume.puzzle.truth)
  cases: List<(Text, Bool)> = [
    ("nq", true),
    ("jq", false),
    ("\t1q", false),
    ("jqq", true),
    ("jq q", false),
    (win + "q", true),
    ("w" + down + "q", true),
    ("woq", false),
    ("w" + left + left + "xwq", false),
    ("wo q", true),
    ("wow" + win + "q", true),
    (win + "\twoq", true),
  ]
  for (typed, quits) in cases {
    var she = Player.new()
    shown = she.press(typed)
    expect she.session.has_quit() == quits
    expect quits or shown.contains("Press q again")
  }
}

test "q's question names the worksheet if that has a mark" {
  expect asks_to_quit(screen_after("woq"), "worksheet and card")
}

test "q asks first in a window that's too small, too" {
  var she = Player.new()
  _ = she.press("j")
  she.session.resize((79, 24))
  expect she.press("q").contains("Press q again") and not she.session.has_quit()
}

// A window that can't hold all of the question is filled with its beginning.
fn asks_to_quit(shown: Str, work: Str) -> Bool {
  question = "Your {work} aren't kept. Press q again to quit, or any key to stay."
  words = shown.words().list().join(" ")
  words.contains(question)
    or (question.starts_with(words) and shown.split('\n').all(line => not line.is_blank()))
}

test "on any screen and in any window, q loses no work until she has seen the question" (
  presses: Presses,
  size: (Columns, Rows),
) {
  var she = at_work(presses)
  if not she.state.has_work_to_lose() { return }
  she.session.resize(size)
  work = if she.state.worksheet.has_marks() { "worksheet and card" } else { "card and notebook" }
  expect asks_to_quit(she.press("q"), work) and not she.session.has_quit()
  _ = she.press("q")
  expect she.session.has_quit()
}

test "the wheel answers q's question, so a later stray q asks again" {
  var she = Player.new()
  _ = she.press("jq" + wheel_down.repeat(20) + "q")
  expect not she.session.has_quit()
}

// Shift-Tab, Shift-Up, Ctrl-Right, Ctrl-A, Alt-A and Ctrl-Q.
test "a key with Shift, Ctrl or Alt answers q's question, so the next q asks again" {
  var she = Player.new(7)
  _ = she.press("\tf")
  she.session.resize(each((80, 24), (60, 20)))
  before = she.press("")
  question = she.press("q")
  expect she.press(each("\x1b[Z", "\x1b[1;2A", "\x1b[1;5C", "\x01", "\x1ba", "\x11")) == before
  expect she.press("q") == question and not she.session.has_quit()
}

test "Ctrl-C quits at q's question" {
  var she = Player.new(7)
  _ = she.press("\tfq\x03")
  expect she.session.has_quit()
}

fn check_stays(edit she: Player, event: Event) {
  before = copy she.state
  _ = she.press("q")
  she.session.send_event(event)
  _ = she.press("")
  expect she.state == before
  _ = she.press("q")
  expect not she.session.has_quit()
  _ = she.press(" ")
}

test "on any screen and in any window, any key with any modifiers stays, and does nothing else" (
  presses: Presses,
  size: (Columns, Rows),
  key: Key,
) {
  set_time_limit(120s)
  var she = at_work(presses)
  if not she.state.has_work_to_lose() { return }
  she.session.resize(size)
  for mods in tui.Mods.all {
    if (key, mods) is (:char('q'), :plain) | (:char('c' | 'z' | 'l'), :ctrl) { continue }
    check_stays(edit she, :key(key, mods))
  }
}

// The library has no name for the middle of the keypad, and Shift-Insert arrives as a paste.
test "a key that arrives as something else stays too" {
  var she = at_work([])
  check_stays(edit she, each(Event.unknown(copy "\x1b[1;2E".bytes), :paste("qq")))
}

test "Ctrl-Z, Ctrl-L, a click and the window's focus leave q's question up" {
  var she = at_work([])
  question = she.press("q")
  expect she.press(each("\x1a", "\x0c", "\x1b[<0;5;5M\x1b[<0;5;5m", "\x1b[O\x1b[I")) == question
}
