import extra/tui
import ./any_play { any_keys, at_work }
import ./player {
  Player, Presses, down, end, home, left, page_down, page_up, right, screen_after, up, wheel_down,
  wheel_up,
}

test "the arrows turn the pages, as far as the covers" {
  expect screen_after("").contains("CHAPTER 1")
  expect screen_after(right + right + left).contains("· 2 ·")
  expect screen_after(page_down + page_down).contains("CHAPTER 2")
  expect screen_after(left + up) == screen_after("")
  expect screen_after(end + right + down).contains("· 240 ·")
  expect screen_after(end + home) == screen_after("")
}

test "scrolling runs from one page into the next" {
  expect screen_after(down.repeat(11)) == screen_after(right)
}

test "n and p visit every page that has a note or a bookmark" {
  var she = Player.new()
  marked = she.state.volume.puzzle.book.pages[1..].filter(page => page.has_note_or_bookmark())
  for page in marked {
    shown = she.press("n")
    expect shown.contains("· {page.number} ·")
    expect page.notes.all(note => shown.contains("—{note.writer.title}"))
  }

  expect she.press("np").contains("· {marked[marked.size - 2].number} ·")
}

test "n and p do nothing if there's no mark that way" {
  var she = Player.new(7)
  last = she.press(end)
  expect last.contains("PAGE 240 OF") and she.press("n") == last
  expect she.press(page_up).contains("PAGE 230 OF")
  last_mark = she.press("p")
  expect last_mark.contains("PAGE 201 OF") and she.press("n") == last_mark
  first_mark = she.press(home + "n")
  expect first_mark.contains("PAGE 2 OF") and she.press("p") == first_mark
}

test "h does nothing in the book, at the edge or on the card" {
  there = each("", "z", "\t")
  expect screen_after(there + "h") == screen_after(there)
  expect screen_after(there + "hw") == screen_after(there + "w")
}

test "no keys break the screen" (choices: List<u8>) {
  var she = Player.new()
  for choice in choices.first_items(20) {
    expect she.press(any_keys[choice % any_keys.size]).contains("q quit")
  }
}

test "the wheel does just what the arrows do, on any screen and after q" (presses: Presses) {
  set_time_limit(120s)
  (wheel, arrow) = each((wheel_up, up), (wheel_down, down))
  before = each("", "q")
  var she = at_work(presses), twin = at_work(presses)
  expect she.press(before + wheel) == twin.press(before + arrow)
  expect she.state == twin.state
}

test "with no question up, a key with a modifier does nothing" (presses: Presses, key: Key) {
  var she = at_work(presses)
  before = copy she.state
  for mods in tui.Mods.all[1..] { she.session.send_event(:key(key, mods)) }
  _ = she.press("")
  expect she.state == before
}
