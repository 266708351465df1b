import ./answer { Reader }
import ./book { Bookmark, Note }
import ./samples { all_clues, sample_volume }

test "a caption says what's on the page" {
  sample = sample_volume()
  expect describe(sample, 1) is none
  expect describe(sample, 5) == "Ada's note bends around Cleo's."
  expect describe(sample, 12) == "There's seawater from a later page."
  expect describe(sample, 13) == "Ada's note is blurred by seawater from a later page."
  expect describe(sample, 15) == "Fitz owns up to the seawater."
  expect describe(sample, 17) == "Bram's note is sharp, on top of seawater from an earlier page."
  expect describe(sample, 30) == "The bus ticket [1] is stained by coffee from a later page."
  expect describe(sample, 36) == "Cleo's note is browned by coffee from an earlier page."
  expect describe(sample, 50) == "Ada wrote a note."
  expect describe(sample, 60) == "The playing card [2] is where someone gave up."
}

// Reads a caption as a player would.
fn read_back(caption: Str) -> Clue? {
  liquid: Liquid = if caption.contains("seawater") { :seawater } else { :coffee }
  direction: Direction = if caption.contains("an earlier page") { :back } else { :onward }
  if caption.starts_with("There's") { return :stain(liquid, direction) }
  if caption.cut('[').1 is some(rest) {
    place = try Place.of((try rest[..1].to_int()) - 1)
    if caption.contains("gave up") { return :bookmark(place) }
    is_stained = caption.contains("stained by coffee")
    return :bookmark_in_coffee(Bookmark { place, is_stained }, direction)
  }

  writer = try first_name_in(caption)
  if caption.contains("wrote a note") { return :note(writer) }
  if caption.contains("owns up") { return :apology(writer, liquid) }
  if caption.cut_text("bends around ").1 is some(rest) {
    return :bend(writer, try first_name_in(rest))
  }

  is_soaked = caption.contains("browned by coffee") or caption.contains("blurred by seawater")
  :note_in_stain(Note { writer, is_soaked }, liquid, direction)
}

fn first_name_in(text: Str) -> Reader? {
  Reader.all.first_where(reader => text.starts_with(reader.title))
}

test "every caption reads back as the clue that it was made from" {
  keepsakes = List.filled(6, each(Keepsake.all))
  for told in all_clues() {
    expect read_back(put_in_words(told, keepsakes) else panic("it has marks")) == told
  }
}
