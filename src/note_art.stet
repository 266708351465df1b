// Draws the handwriting in a page's margin.
import extra/tui
import ./answer { Reader }
import ./line_breaks { wrap }
import ./sheet { Pen, Sheet }
import ./stain_art { Blot }
import ./voices

pub const margin_left = 34
const margin_width = 23

// The first note on a page keeps to the outer edge, and a later one has to get around it.
const note_width = 13
const note_left = margin_left + margin_width - note_width
pub const middle_column = note_left + note_width / 2
const bend_left = note_left - 2
const squeezed_width = bend_left - margin_left

pub data Handwriting { writer: Reader, words: Text }

fn Handwriting.signature(self) -> Text { "—{@writer.title}" }

fn Handwriting.pen(self) -> Pen { voices.pen_of(@writer) }

fn Handwriting.lines(self) -> List<Text> {
  wrap(@words, note_width) + [@signature().pad_start(note_width - 2)]
}

fn Handwriting.top(self, middle_row: Int) -> Int { middle_row - @lines().size / 2 }

pub fn draw_first(edit art: Sheet, note: Handwriting, middle_row: Int) {
  art.write_lines(note_left, note.top(middle_row), note.lines(), note.pen())
}

// Draws a note that the spill fell on. Its signature can still be read.
pub fn draw_soaked(edit art: Sheet, note: Handwriting, blot: Blot) {
  lines = note.lines()
  for row, line in lines {
    y = note.top(blot.row) + row
    is_signature = row == lines.size - 1

    // The ink runs a cell past each end, so that even a line of one word shows it without color.
    art.write(note_left - 1, y, " {line} ", note.pen())
    for column in line.skip(0, " ") - 1..=line.char_count() {
      blot.soak_ink(edit art, note_left + column, y, is_signature)
    }
  }
}

// The words start above the earlier note, squeeze down its side, and spread out again below it.
pub fn draw_bent(edit art: Sheet, note: Handwriting, earlier: Handwriting, middle_row: Int) {
  top = earlier.top(middle_row) - 1
  bottom = top + earlier.lines().size + 1
  art.write(bend_left, top, "╭" + "─".repeat(note_width + 1), note.pen())
  for side in top + 1..bottom { art.write(bend_left, side, "│", note.pen()) }
  art.write(bend_left, bottom, "╰" + "─".repeat(note_width + 1), note.pen())

  var words = note.words.words().list(), row = top - 1
  while row <= bottom or not words.is_empty() {
    width = if top <= row <= bottom { squeezed_width } else { margin_width - 2 }
    line = take_line(edit words, width)
    left = if top <= row <= bottom { bend_left - line.size - 1 } else { margin_left + 2 }
    art.write(max(left, margin_left), row, line, note.pen())
    row += 1
  }

  art.write(note_left, row, note.signature(), note.pen())
}

// Removes the words that fit on one line, and returns them.
fn take_line(edit words: List<Str>, width: Int) -> Text {
  var count = 0
  while count < words.size and words[..count + 1].join(" ").size <= width { count += 1 }
  line = words[..count].join(" ")
  words.remove_range(0, count)
  line
}

test "every wording fits the room that it's given" {
  voice = voices.of(each(Reader.all))
  for words in voice.remarks + [voice.coffee_apology, voice.seawater_apology] {
    lines = wrap(words, note_width)
    expect lines.size <= 4 and lines.all(line => line.size <= note_width)
  }

  for reply in voice.replies {
    expect reply.words().all(word => word.size <= squeezed_width)
  }
}

test "a later note goes around an earlier one, and neither loses a word" {
  var art = Sheet.new(58, 9), frame = tui.Frame.new((58, 9))
  first = Handwriting { writer: :ada, words: "Whom, not who. See me." }
  later = Handwriting {
    writer: :bram,
    words: "Had to steer right round you there. Moor closer in.",
  }

  draw_first(edit art, first, 3)
  draw_bent(edit art, later, first, 3)
  art.show(edit frame)
  expect frame.text().lines().filter_map(line => line.strip_prefix(" ".repeat(margin_left))) == [
    "  Had to steer right",
    "  round ╭──────────────",
    "    you │ Whom, not",
    " there. │ who. See me.",
    "   Moor │        —Ada",
    " closer ╰──────────────",
    "  in.",
    "          —Bram",
  ]
}
