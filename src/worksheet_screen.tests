import ./player {
  Player, Presses, down, empty_grids, escape, grids, keys_for, left, right, screen_after, up,
}

test "w opens the worksheet from the book, the edge or the card, and w or Esc goes back there" {
  there = right + each("", "z", "\t")
  expect grids(screen_after(there + "w")) == empty_grids
  expect screen_after(there + "w" + each("w", escape)) == screen_after(there)
}

test "the worksheet shows the open page's caption, the names in order, and the bookmarks' pages" {
  var she = Player.new(7)
  lines = she.press(right.repeat(9) + "w").lines().map(line => line.words().list().join(" "))
  expect lines[0] == "PAGE 10 OF 240"
  expect lines[1] == "Dev's note is blurred by seawater from an earlier page."
  expect lines[5].ends_with("1 2 3 4 5 6")
  pages = she.state.volume.puzzle.book.bookmarks.map(page => "{page}").join(" ")
  expect lines[6] == "Ada Bram Cleo Dev Edie Fitz page {pages}"
  for row, name in ["Ada", "Bram", "Cleo", "Dev", "Edie", "Fitz"] {
    expect lines[7 + row].starts_with(name) and lines[7 + row].count(name) == 2
  }
}

test "the arrows move the cursor over both grids, and its square is put in words" {
  var she = Player.new(7)
  expect she.press("w").contains("Did Ada have the book sometime before Bram?")
  expect she.press("o").contains("before Bram? Marked yes.")
  expect she.press(down + left).contains("Did Bram have the book sometime before Ada? Marked no.")
  expect she.press(right.repeat(8)).contains("Is bookmark 3, on page 114, Bram's?")
  shown = she.press(up + up + right.repeat(4) + "x")
  expect shown.contains("Did Fitz have the book sometime before Ada? Marked no.")
  expect shown.count("[") == 1 and shown.lines()[12].trim().starts_with("Fitz [ x ]")
}

test "the diagonal takes no mark" {
  shown = screen_after("w" + left + each("o", "x", " "))
  expect shown.contains("takes no mark") and grids(shown) == empty_grids
}

test "an order square's mirror gets the opposite mark, and nothing else changes" {
  var she = Player.new(7)
  _ = she.press("w")
  var shown = grids(she.mark(:order(:ada, :bram), "o"))
  expect shown[..2] == ["-o.... ......", "x-.... ......"] and shown[2..] == empty_grids[2..]
  shown = grids(she.mark(:bookmark(:ada, 2), "o"))
  expect shown[..2] == ["-o.... ..o...", "x-.... ......"] and shown[2..] == empty_grids[2..]
  shown = grids(she.mark(:order(:bram, :ada), " "))
  expect shown[0] == "-..... ..o..." and shown[1..] == empty_grids[1..]
  expect she.press("w\t") == Player.new(7).press("\t")
}

test "filling in the card leaves the worksheet alone, and a new book has an empty one" {
  var she = Player.new()
  marked = she.press("wo")
  expect she.press("w\tfedcba123456xw") == marked
  expect grids(she.press("w\t" + keys_for(she.state.volume.puzzle.truth) + "n w")) == empty_grids
}

test "the rules close to the worksheet, and that closes to the card" {
  var she = Player.new(7)
  card = she.press("\t")
  opened = she.press("w")
  expect grids(opened) == empty_grids
  expect she.press("?").contains("THE MUCH BORROWED BOOK")
  expect she.press("k") == opened and she.press("w") == card
}

test "the rules and the worksheet's help line name its keys" {
  expect screen_after("?").contains("w opens it. o marks yes, x no, Space erases, and h is a hint.")
  expect screen_after("w").contains("o yes  x no  Space erase  h hint  Enter clue  w back")
}

test "each screen that opens the worksheet names its key" {
  shown = screen_after(each("", "z", "\t"))
  expect shown.contains("w sheet") and shown.contains("q quit")
}

const marking_keys = [up, down, left, right, right.repeat(6), "o", "x", " ", "\r", "ww", "q\r"]

// Leaves out the caption and the page numbers, which differ from book to book.
fn without_the_book(shown: Str) -> Text {
  words = shown.lines()[2..].join(" | ").words().list()
  words.filter(word => word.trim_suffix(",").parse_digits(10) is not some(7..=240)).join(" ")
}

test "until she asks for a hint, the worksheet looks the same whatever the answer is" (
  presses: Presses,
) {
  var she = Player.new(7), twin = Player.new(8)
  expect she.state.volume.puzzle.truth != twin.state.volume.puzzle.truth
  for key in ["wo"] + presses.map(choice => copy marking_keys[choice % marking_keys.size]) {
    expect without_the_book(she.press(key)) == without_the_book(twin.press(key))
  }
}
