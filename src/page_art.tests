import extra/tui { Frame }

// A page as it looks with no color.
fn plain_text(borrowed: Volume, number: PageNumber) -> Text {
  var frame = Frame.new((width, height))
  draw(borrowed, number).show(edit frame)
  frame.text()
}

test "every mark shows without color, and only on its own page" {
  borrowed = Volume.new(each(1..=4))
  for page in borrowed.puzzle.book.pages {
    shown = plain_text(borrowed, page.number)
    signers = shown.split_text("—").list()[1..].map(rest => copy rest[..3])
    expect signers == page.notes.map(note => copy note.writer.title[..3])
    expect shown.contains("──────────────") == (page.notes.size == 2)
    expect shown.contains("~") == (page.stain?.liquid == :seawater)
    expect shown.contains("··") == (page.stain?.liquid == :coffee)
    is_soaked = page.notes.any(note => note.is_soaked) or page.bookmark?.is_stained == true
    expect shown.contains("░") == is_soaked
    expect shown.cut('[').1?.first_bytes(1).to_int() == page.bookmark.map(mark => mark.place + 1)
  }
}
