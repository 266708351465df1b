// Plays the game with no terminal.
import extra/term_ui as ui
import extra/tui { Frame }
import ./answer { Answer }
import ./game { Game }
import ./view
import ./worksheet { Cursor, Square }

pub const up = "\x1b[A"
pub const down = "\x1b[B"
pub const right = "\x1b[C"
pub const left = "\x1b[D"
pub const home = "\x1b[H"
pub const end = "\x1b[F"
pub const escape = "\x1b"
pub const backspace = "\x7f"
pub const delete = "\x1b[3~"
pub const page_up = "\x1b[5~"
pub const page_down = "\x1b[6~"
pub const wheel_up = "\x1b[<64;5;5M"
pub const wheel_down = "\x1b[<65;5;5M"

// A test draws each press as a number, and looks it up in a list of keys.
pub type Presses = List<u8> where it.size <= 12

pub data Player { state: Game, session: ui.Session }

// She starts with the book open at its first page.
pub fn Player.new(book: Int = 1, size: (Int, Int) = (80, 24)) -> Player {
  var she = Player { state: Game.new(book), session: ui.Session.new(size) }
  _ = she.press("\r")
  she
}

// She starts on book 7's card.
pub fn at_card() -> Player {
  var she = Player.new(7)
  _ = she.press("\t")
  she
}

pub fn Player.frame(edit self) -> Frame {
  @session.render((edit provider) => with ui.View = edit provider {
    view.show(edit @state, :no_color)
  })
}

// Returns the text on the screen after these keys.
pub fn Player.press(edit self, keys: Str) -> Text {
  @session.send_keys(keys)
  @frame().text()
}

pub fn screen_after(keys: Str) -> Text {
  var player = Player.new()
  player.press(keys)
}

// Cuts a screen's line by its columns, from `first` up to `limit` or to its end.
pub fn columns_of(line: Str, first: Int, limit: Int = Int.max_value()) -> Text {
  var text = ""
  for column, char in line.char_list() {
    if first <= column < limit { text.push_char(char) }
  }

  text
}

// The printed story has this many columns, to the left of the margin. The whole reason covers them.
pub const story_width = 34

// The small card and the caption start at this column.
const side_column = 60

pub fn beside_page(line: Str) -> Text { columns_of(line, side_column).trim() }

// The open page's number and its banner, as the screen shows them.
pub fn banner_on(shown: Str) -> Text {
  page = shown.cut_text("PAGE ").1 else panic("the book is open")
  banner = shown.cut_text("NOT SO.").1 else ""
  words = banner.cut_text("←→ turn").0.words().list()
  "{page.cut(' ').0}: {words.join(" ")}"
}

// The words on the slip that lies over the story, at 80 by 24. It's empty if there's no slip.
pub fn reason_on(shown: Str) -> Text {
  rows = shown.lines()[2..].map(line => columns_of(line, 0, story_width))
  foot = rows.find_where(row => row.contains("r puts this away")) else return ""
  rows[..foot].join(" ").words().list().join(" ")
}

// The label under the edge's pointer.
pub fn pointer_on(shown: Str) -> Text {
  below = shown.cut_text("▲").1 else panic("the book is closed")
  below.lines()[1].trim()
}

// The keys that fill in the card from its top row, and hand it in.
pub fn keys_for(guess: Answer) -> Text {
  readers = List.filled_by(6, turn => guess.turns.reader_at(turn))
  initials = readers.map(reader => reader.name[..1]).join("")
  bookmarks = readers.map(reader => "{guess.stops.place_of(reader) + 1}").join("")
  "\t{initials}{bookmarks}\r"
}

pub fn Player.wait(edit self, time: Duration) -> Text {
  @session.advance(time)
  @frame().text()
}

// On the worksheet, moves the cursor to a square and presses a key there.
pub fn Player.mark(edit self, square: Square, key: Str) -> Text {
  target = match square {
    :order(first, second) => Cursor { row: Int(first), column: Int(second) }
    :bookmark(owner, place) => Cursor { row: Int(owner), column: 6 + place }
  }

  across = right.repeat((target.column - @state.cursor.column).floor_mod(12))
  @press(across + down.repeat((target.row - @state.cursor.row).floor_mod(6)) + key)
}

// The worksheet's rows as the screen shows them, with a character for each square, as in
// "-o.... ..x...". The diagonal is a dash.
pub fn grids(shown: Str) -> List<Text> {
  shown.lines()[7..13].map(line => {
    chars = line.replace("·", ".").replace("\\", "-").char_list()
    squares = [10, 49].map(first => List.filled_by(6, at => "{chars[first + 5 * at]}").join(""))
    squares.join(" ")
  })
}

pub const empty_grids: List<Text> = [
  "-..... ......",
  ".-.... ......",
  "..-... ......",
  "...-.. ......",
  "....-. ......",
  ".....- ......",
]

// All that the worksheet shows of a hint.
pub fn hint_on(shown: Str) -> Text { shown.lines()[17..23].join(" ").words().list().join(" ") }
