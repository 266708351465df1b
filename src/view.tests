import ./answer { Answer }
import ./captions
import ./edge_art
import ./player {
  Player, Presses, down, end, home, keys_for, left, page_down, right, screen_after, up, wheel_down,
  wheel_up,
}

test "the arrows turn the pages, as far as the covers" {
  expect screen_after("").contains("CHAPTER 1")
  expect screen_after(right + right + left).contains("· 2 ·")
  expect screen_after(page_down + page_down).contains("CHAPTER 2")
  expect screen_after(left + up) == screen_after("")
  expect screen_after(end + right + down).contains("· 240 ·")
  expect screen_after(end + home) == screen_after("")
}

test "scrolling runs from one page into the next" {
  expect screen_after(down.repeat(11)) == screen_after(right)
}

test "the page in view is described beside it" {
  expect screen_after(right.repeat(3)).contains("Dev wrote a note.")
}

test "a tall window shows the pages on either side" {
  var tall = Player.new(size: (120, 70))
  shown = tall.press(right)
  expect ["· 1 ·", "· 2 ·", "· 3 ·"].all(folio => shown.contains(folio))
}

test "a small window says what it needs" {
  var small = Player.new(size: each((79, 24), (80, 23), (30, 1)))
  expect small.press("").trim() == "Needs an 80x24 window."
}

test "n and p visit every page that has a note or a bookmark" {
  var she = Player.new()
  marked = she.state.volume.puzzle.book.pages[1..].filter(page => page.has_note_or_bookmark())
  for page in marked {
    shown = she.press("n")
    expect shown.contains("· {page.number} ·")
    expect page.notes.all(note => shown.contains("—{note.writer.title}"))
  }

  expect she.press("np").contains("· {marked[marked.size - 2].number} ·")
}

test "the edge shows every bookmark, and every stain where it landed" {
  var she = Player.new(each(1..=5))
  shown = she.press("z")
  returned = she.state.volume.puzzle.book
  expect shown.lines()[2].words().filter_map(word => word.to_int()) == returned.bookmarks[..]
  rows = shown.lines()[5..19].map(line => line.char_list())
  for page in returned.pages {
    stain = page.stain else continue
    glyph = if stain.liquid is :coffee { '▒' } else { '~' }
    if stain.source == page.number {
      expect rows.any(row => row[edge_art.column_of(page.number)] == glyph)
    }
  }
}

test "zooming in opens the book where the pointer was" {
  expect screen_after("z" + right + right + down + "z") == screen_after(right.repeat(7))
}

test "what she puts on the card stays beside the page" {
  var she = Player.new()
  expect she.press("\tF" + up + "3").contains("1st  Fitz        [3] p. 98")
  expect she.press("\t").contains("1st Fitz  p. 98")
  expect she.press("\t" + up + "x\t").contains("1st Fitz  p. ?")
}

test "a card that lacks one bookmark hands in the order alone" {
  var she = Player.new()
  expect she.press("\t12345").contains("Enter hands in the order alone.")
  expect she.press("\r").contains("NOT SO. You put") and she.state.attempts == 1
}

test "the right answer ends the game" {
  var she = Player.new()
  expect she.press(keys_for(she.state.volume.puzzle.truth)).contains("Solved at the first try")

  // Going back to look, and handing it in again, isn't another try.
  expect she.press("\t\t\r").contains("Solved at the first try")
}

test "a wrong answer opens the book at a page, with all of its marks in view" (guess: Answer) {
  var she = Player.new()
  truth = she.state.volume.puzzle.truth
  if guess == truth { return }
  shown = she.press(keys_for(guess))
  page = she.state.volume.puzzle.book.page(she.state.page_number())
  expect shown.contains("NOT SO.") and page.has_note_or_bookmark()
  expect page.notes.all(note => shown.contains("—{note.writer.title}"))
  expect not she.press(right).contains("NOT SO.")
  expect she.press(keys_for(truth)).contains("Solved in 2 tries")
}

test "every page that she jots down is listed in full under the card" {
  var she = Player.new(each(1..=4))
  _ = she.press("nj".repeat(25))
  shown = she.press("\t") + she.press(right) + she.press(right)
  expect she.state.notebook.pages.size == 25
  for number in she.state.notebook.pages {
    caption = captions.describe(she.state.volume, number) else panic("n stops only at marks")
    expect shown.contains("{number} {caption}")
  }
}

test "the ending plays the summer back, a loan at a time" {
  var she = Player.new(each(1..=6))
  solved = copy she.state.volume.puzzle
  var shown = she.press(keys_for(solved.truth))
  expect not shown.contains("•")
  for turn in 0..6 {
    shown = she.wait(1200ms)
    reader = solved.truth.turns.reader_at(turn)
    line = shown.lines()[15 + turn]
    expect line.contains(reader.title) and line.trim().ends_with(".")
    expect line.contains(
      "gave up on p. {solved.book.bookmarks[solved.truth.stops.place_of(reader)]},"
    )
    expect shown.count("[") == turn + 1
  }

  expect shown.contains("Nobody ever found out")
}

test "there's always another book" {
  (number, next) = each((1, 2), (Int.max_value(), 1))
  var she = Player.new(number)
  _ = she.press("j" + keys_for(she.state.volume.puzzle.truth) + "n")
  expect she.state.volume.number == next and she.state.notebook.pages.is_empty()
}

test "? shows all of the rules, and she comes back to the same page" {
  shown = screen_after(right + "?")
  expect shown.contains("one answer.") and shown.contains("bookmark is clean.")
  expect screen_after(right + "??") == screen_after(right)
}

test "closing the rules returns her to the screen that she came from" {
  win = keys_for(Player.new().state.volume.puzzle.truth)
  there = each("", "z", "\t", "w", win)
  expect screen_after(there + "?").contains("one answer.")
  expect screen_after(there + "?" + each(" ", "?", "\t", "n")) == screen_after(there)
}

test "a new book's rules close to its first page, and not to the last book's ending" {
  var she = Player.new()
  expect she.press(keys_for(she.state.volume.puzzle.truth) + "? n ").contains("PAGE 1 OF 240")
}

test "q asks first only if there's work to lose" {
  win = keys_for(Player.new().state.volume.puzzle.truth)
  cases: List<(Text, Bool)> = [
    ("nq", true),
    ("jq", false),
    ("\t1q", false),
    ("jqq", true),
    ("jq q", false),
    (win + "q", true),
    ("w" + down + "q", true),
    ("woq", false),
    ("w" + left + left + "xwq", false),
    ("wo q", true),
    ("wow" + win + "q", true),
    (win + "\twoq", true),
  ]
  for (typed, quits) in cases {
    var she = Player.new()
    shown = she.press(typed)
    expect she.session.has_quit() == quits
    expect quits or shown.contains("Press q again")
  }
}

test "q's question names the worksheet if that has a mark" {
  expect asks_to_quit(screen_after("woq"), "worksheet and card")
}

test "q asks first in a window that's too small, too" {
  var she = Player.new()
  _ = she.press("j")
  she.session.resize((79, 24))
  expect she.press("q").contains("Press q again") and not she.session.has_quit()
}

const any_keys = [
  "\t",
  "\r",
  "n",
  "j",
  "z",
  "p",
  "r",
  "?",
  "x",
  "w",
  "wo",
  "wh",
  "h",
  "o",
  " ",
  "a",
  "f",
  "1",
  "6",
  "123456\r",
  "\x1b",
  "é",
  up,
  down,
  left,
  right,
  home,
  end,
  page_down,
  wheel_up,
  wheel_down,
]

test "no keys break the screen" (choices: List<u8>) {
  var she = Player.new()
  for choice in choices.first_items(20) {
    expect she.press(any_keys[choice % any_keys.size]).contains("q quit")
  }
}

type Columns = Int where 10 <= it <= 100
type Rows = Int where 1 <= it <= 30

fn keys_of(presses: Presses) -> Text {
  presses.map(choice => any_keys[choice % any_keys.size]).join("")
}

// She has something in her notebook, and has then pressed these of `any_keys`.
fn at_work(presses: Presses) -> Player {
  var she = Player.new()
  _ = she.press("j" + keys_of(presses))
  she
}

// A window that can't hold all of the question is filled with its beginning.
fn asks_to_quit(shown: Str, work: Str) -> Bool {
  question = "Your {work} aren't kept. Press q again to quit, or any key to stay."
  words = shown.words().list().join(" ")
  words.contains(question)
    or (question.starts_with(words) and shown.split('\n').all(line => not line.is_blank()))
}

test "on any screen and in any window, q loses no work until she has seen the question" (
  presses: Presses,
  size: (Columns, Rows),
) {
  var she = at_work(presses)
  if not she.state.has_work_to_lose() { return }
  she.session.resize(size)
  work = if she.state.worksheet.has_marks() { "worksheet and card" } else { "card and notebook" }
  expect asks_to_quit(she.press("q"), work) and not she.session.has_quit()
  _ = she.press("q")
  expect she.session.has_quit()
}

test "what she types in a window that's too small doesn't change her card, or hand it in" {
  var she = Player.new()
  before = she.press("\tbfacde356124")
  she.session.resize((70, 24))
  _ = she.press("fed\r")
  she.session.resize((80, 24))
  expect she.press("") == before and she.state.attempts == 0
}

test "keys work in any window that shows the game, and change nothing in one that doesn't" (
  presses: Presses,
  later: Presses,
  size: (Columns, Rows),
) {
  var she = at_work(presses), twin = at_work(presses)
  she.session.resize(size)
  is_shown = she.press(keys_of(later) + "\t").contains("q quit")
  expect is_shown == (size.0 >= 80 and size.1 >= 24)
  if is_shown { _ = twin.press(keys_of(later) + "\t") }
  expect she.state == twin.state
}

test "the wheel answers q's question, so a later stray q asks again" {
  var she = Player.new()
  _ = she.press("jq" + wheel_down.repeat(20) + "q")
  expect not she.session.has_quit()
}

test "the wheel does just what the arrows do, on any screen and after q" (presses: Presses) {
  (wheel, arrow) = each((wheel_up, up), (wheel_down, down))
  before = each("", "q")
  var she = at_work(presses), twin = at_work(presses)
  expect she.press(before + wheel) == twin.press(before + arrow)
  expect she.state == twin.state
}

// Shift-Tab, Shift-Up, Ctrl-Right, Ctrl-A, Alt-A and Ctrl-Q.
test "a key with Shift, Ctrl or Alt answers q's question, so the next q asks again" {
  var she = Player.new(7)
  _ = she.press("\tf")
  she.session.resize(each((80, 24), (60, 20)))
  before = she.press("")
  question = she.press("q")
  expect she.press(each("\x1b[Z", "\x1b[1;2A", "\x1b[1;5C", "\x01", "\x1ba", "\x11")) == before
  expect she.press("q") == question and not she.session.has_quit()
}

test "Ctrl-C quits at q's question" {
  var she = Player.new(7)
  _ = she.press("\tfq\x03")
  expect she.session.has_quit()
}

fn check_stays(edit she: Player, event: Event) {
  before = copy she.state
  _ = she.press("q")
  she.session.send_event(event)
  _ = she.press("")
  expect she.state == before
  _ = she.press("q")
  expect not she.session.has_quit()
  _ = she.press(" ")
}

test "on any screen and in any window, any key with any modifiers stays, and does nothing else" (
  presses: Presses,
  size: (Columns, Rows),
  key: Key,
) {
  set_time_limit(120s)
  var she = at_work(presses)
  if not she.state.has_work_to_lose() { return }
  she.session.resize(size)
  for mods in tui.Mods.all {
    if (key, mods) is (:char('q'), :plain) | (:char('c' | 'z' | 'l'), :ctrl) { continue }
    check_stays(edit she, :key(key, mods))
  }
}

// The library has no name for the middle of the keypad, and Shift-Insert arrives as a paste.
test "a key that arrives as something else stays too" {
  var she = at_work([])
  check_stays(edit she, each(Event.unknown(copy "\x1b[1;2E".bytes), :paste("qq")))
}

test "Ctrl-Z, Ctrl-L, a click and the window's focus leave q's question up" {
  var she = at_work([])
  question = she.press("q")
  expect she.press(each("\x1a", "\x0c", "\x1b[<0;5;5M\x1b[<0;5;5m", "\x1b[O\x1b[I")) == question
}

test "with no question up, a key with a modifier does nothing" (presses: Presses, key: Key) {
  var she = at_work(presses)
  before = copy she.state
  for mods in tui.Mods.all[1..] { she.session.send_event(:key(key, mods)) }
  _ = she.press("")
  expect she.state == before
}

fn loans_on(shown: Str) -> Int { shown.count("gave up on p.") }

test "the replay waits in a window that's too small, and then goes on from where it was" {
  var she = Player.new(7)
  _ = she.press("\tedfabc463512\r")
  _ = she.wait(1200ms)
  before = she.wait(1200ms)
  expect loans_on(before) == 2 and before.contains("Edie") and before.contains("Dev")

  // In one long wait, the next loan falls due in the same frame as the resize.
  she.session.resize((60, 20))
  steps = each(10, 1)
  for _ in 0..steps { expect she.wait(10s / steps).contains("80x24") }
  she.session.resize((80, 24))
  expect she.press("") == before
  for loans in 3..=6 { expect loans_on(she.wait(1200ms)) == loans }
}

type Pauses = List<u16> where it.size <= 4

// It compares the whole game, so it covers any timer. A pause may begin before the next frame.
test "nothing moves on in a window that's too small, whatever she presses and however long she waits" (
  presses: Presses,
  pauses: Pauses,
  size: (Columns, Rows),
) {
  set_time_limit(120s)
  var she = Player.new()
  _ = she.press(each("", keys_for(she.state.volume.puzzle.truth)) + keys_of(presses))
  before = copy she.state
  she.session.resize(if size.0 < 80 or size.1 < 24 { size } else { (size.0, 23) })
  for pause in pauses + [10_000, 10_000] {
    _ = she.wait(Duration.from_ms(pause))
    _ = she.press(keys_of(presses))
    expect she.state == before
  }
}

// These two screens put an article before a word that's filled in. An ending names every keepsake.
test "it's an before a vowel's sound, and a before any other" {
  var she = Player.new()
  _ = she.press(keys_for(she.state.volume.puzzle.truth))
  for _ in 0..6 { _ = she.wait(1200ms) }
  she.session.resize(each((80, 24), (60, 20)))
  words = she.press("").words().list()
  expect words.has("a") or words.has("an")
  for at in 1..words.size {
    if words[at - 1] is "a" | "an" { expect (words[at - 1] == "an") == "aeiou8".has(words[at][0]) }
  }
}
