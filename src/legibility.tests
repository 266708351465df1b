// Checks that a page's marks can be seen with no color, for the tests to share.
import extra/tui { Frame }
import ./book { Page }
import ./line_breaks { wrap }
import ./sheet { Sheet }
import ./voices

// The rows of a page that are above a rebuttal's banner.
pub const clear_rows = 19

// The first note on a page is broken into lines of this width.
pub const note_width = 13

pub fn plain_rows(art: Sheet) -> List<Text> {
  var frame = Frame.new((art.width, art.height))
  art.show(edit frame)
  frame.text().lines().map(line => copy line)
}

// `rows` show the page from its top, and nothing that's beside it.
pub fn check_marks(page: Page, rows: [Text]) {
  // The page's number has dots too, which aren't coffee.
  whole = rows.join("\n").replace("· {page.number} ·", "")
  clear = rows.first_items(clear_rows).join("\n")
  for shown in [whole, clear] {
    signers = shown.split_text("—").list()[1..].map(rest => copy rest[..3])
    expect signers == page.notes.map(note => copy note.writer.title[..3])
    expect shown.contains("──────────────") == (page.notes.size == 2)
    expect shown.contains("~") == (page.stain?.liquid == :seawater)
    expect shown.contains("·") == (page.stain?.liquid == :coffee)
    is_soaked = page.notes.any(note => note.is_soaked) or page.bookmark?.is_stained == true
    expect shown.contains("░") == is_soaked
    expect shown.cut('[').1?.first_bytes(1).to_int() == page.bookmark.map(mark => mark.place + 1)
  }

  // Where a spill landed, the note owns up to that liquid.
  if page.stain is some(stain) and stain.source == page.number {
    voice = voices.of(stain.spiller)
    apology = if stain.liquid is :coffee { voice.coffee_apology } else { voice.seawater_apology }
    expect wrap(apology, note_width).all(line => clear.contains(line))
  }
}
