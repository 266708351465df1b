import ./answer { Answer }
import ./any_play { any_keys, at_work }
import ./captions
import ./edge_art
import ./player {
  Player, Presses, down, end, home, keys_for, left, page_down, right, screen_after, up, wheel_down,
  wheel_up,
}

test "the arrows turn the pages, as far as the covers" {
  expect screen_after("").contains("CHAPTER 1")
  expect screen_after(right + right + left).contains("· 2 ·")
  expect screen_after(page_down + page_down).contains("CHAPTER 2")
  expect screen_after(left + up) == screen_after("")
  expect screen_after(end + right + down).contains("· 240 ·")
  expect screen_after(end + home) == screen_after("")
}

test "scrolling runs from one page into the next" {
  expect screen_after(down.repeat(11)) == screen_after(right)
}

test "the page in view is described beside it" {
  expect screen_after(right.repeat(3)).contains("Dev wrote a note.")
}

test "a tall window shows the pages on either side" {
  var tall = Player.new(size: (120, 70))
  shown = tall.press(right)
  expect ["· 1 ·", "· 2 ·", "· 3 ·"].all(folio => shown.contains(folio))
}

test "n and p visit every page that has a note or a bookmark" {
  var she = Player.new()
  marked = she.state.volume.puzzle.book.pages[1..].filter(page => page.has_note_or_bookmark())
  for page in marked {
    shown = she.press("n")
    expect shown.contains("· {page.number} ·")
    expect page.notes.all(note => shown.contains("—{note.writer.title}"))
  }

  expect she.press("np").contains("· {marked[marked.size - 2].number} ·")
}

test "the edge shows every bookmark, and every stain where it landed" {
  var she = Player.new(each(1..=5))
  shown = she.press("z")
  returned = she.state.volume.puzzle.book
  expect shown.lines()[2].words().filter_map(word => word.to_int()) == returned.bookmarks[..]
  rows = shown.lines()[5..19].map(line => line.char_list())
  for page in returned.pages {
    stain = page.stain else continue
    glyph = if stain.liquid is :coffee { '▒' } else { '~' }
    if stain.source == page.number {
      expect rows.any(row => row[edge_art.column_of(page.number)] == glyph)
    }
  }
}

test "zooming in opens the book where the pointer was" {
  expect screen_after("z" + right + right + down + "z") == screen_after(right.repeat(7))
}

test "what she puts on the card stays beside the page" {
  var she = Player.new()
  expect she.press("\tF" + up + "3").contains("1st  Fitz        [3] p. 98")
  expect she.press("\t").contains("1st Fitz  p. 98")
  expect she.press("\t" + up + "x\t").contains("1st Fitz  p. ?")
}

test "a card that lacks one bookmark hands in the order alone" {
  var she = Player.new()
  expect she.press("\t12345").contains("Enter hands in the order alone.")
  expect she.press("\r").contains("NOT SO. You put") and she.state.attempts == 1
}

test "the right answer ends the game" {
  var she = Player.new()
  expect she.press(keys_for(she.state.volume.puzzle.truth)).contains("Solved at the first try")

  // Going back to look, and handing it in again, isn't another try.
  expect she.press("\t\t\r").contains("Solved at the first try")
}

test "a wrong answer opens the book at a page, with all of its marks in view" (guess: Answer) {
  var she = Player.new()
  truth = she.state.volume.puzzle.truth
  if guess == truth { return }
  shown = she.press(keys_for(guess))
  page = she.state.volume.puzzle.book.page(she.state.page_number())
  expect shown.contains("NOT SO.") and page.has_note_or_bookmark()
  expect page.notes.all(note => shown.contains("—{note.writer.title}"))
  expect not she.press(right).contains("NOT SO.")
  expect she.press(keys_for(truth)).contains("Solved in 2 tries")
}

test "every page that she jots down is listed in full under the card" {
  var she = Player.new(each(1..=4))
  _ = she.press("nj".repeat(25))
  shown = she.press("\t") + she.press(right) + she.press(right)
  expect she.state.notebook.pages.size == 25
  for number in she.state.notebook.pages {
    caption = captions.describe(she.state.volume, number) else panic("n stops only at marks")
    expect shown.contains("{number} {caption}")
  }
}

test "there's always another book" {
  (number, next) = each((1, 2), (Int.max_value(), 1))
  var she = Player.new(number)
  _ = she.press("j" + keys_for(she.state.volume.puzzle.truth) + "n")
  expect she.state.volume.number == next and she.state.notebook.pages.is_empty()
}

test "? shows all of the rules, and she comes back to the same page" {
  shown = screen_after(right + "?")
  expect shown.contains("one answer.") and shown.contains("bookmark is clean.")
  expect screen_after(right + "??") == screen_after(right)
}

test "closing the rules returns her to the screen that she came from" {
  win = keys_for(Player.new().state.volume.puzzle.truth)
  there = each("", "z", "\t", "w", win)
  expect screen_after(there + "?").contains("one answer.")
  expect screen_after(there + "?" + each(" ", "?", "\t", "n")) == screen_after(there)
}

test "a new book's rules close to its first page, and not to the last book's ending" {
  var she = Player.new()
  expect she.press(keys_for(she.state.volume.puzzle.truth) + "? n ").contains("PAGE 1 OF 240")
}

test "no keys break the screen" (choices: List<u8>) {
  var she = Player.new()
  for choice in choices.first_items(20) {
    expect she.press(any_keys[choice % any_keys.size]).contains("q quit")
  }
}

test "the wheel does just what the arrows do, on any screen and after q" (presses: Presses) {
  (wheel, arrow) = each((wheel_up, up), (wheel_down, down))
  before = each("", "q")
  var she = at_work(presses), twin = at_work(presses)
  expect she.press(before + wheel) == twin.press(before + arrow)
  expect she.state == twin.state
}

test "with no question up, a key with a modifier does nothing" (presses: Presses, key: Key) {
  var she = at_work(presses)
  before = copy she.state
  for mods in tui.Mods.all[1..] { she.session.send_event(:key(key, mods)) }
  _ = she.press("")
  expect she.state == before
}

// These two screens put an article before a word that's filled in. An ending names every keepsake.
test "it's an before a vowel's sound, and a before any other" {
  var she = Player.new()
  _ = she.press(keys_for(she.state.volume.puzzle.truth))
  for _ in 0..6 { _ = she.wait(1200ms) }
  she.session.resize(each((80, 24), (60, 20)))
  words = she.press("").words().list()
  expect words.has("a") or words.has("an")
  for at in 1..words.size {
    if words[at - 1] is "a" | "an" { expect (words[at - 1] == "an") == "aeiou8".has(words[at][0]) }
  }
}
