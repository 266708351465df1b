import ./player { Player, at_card, backspace, delete, escape, right, up }

test "what she puts on the card stays beside the page" {
  var she = Player.new()
  expect she.press("\tF" + up + "3").contains("1st  Fitz        [3] p. 98")
  expect she.press("\t").contains("1st Fitz  p. 98")
  expect she.press("\t" + up + "x\t").contains("1st Fitz  p. ?")
}

test "Backspace and Delete erase a bookmark, and then there's no work to lose" {
  var she = at_card()
  blank = she.press("")
  expect she.press("12").contains("2nd  Bram        [2]")
  expect she.press(up + backspace + up + delete) == blank
  expect she.state.card.entries.all(entry => entry.bookmark is none)
  expect she.press(escape).contains("PAGE 1 OF")
  _ = she.press("q")
  expect she.session.has_quit()
}

test "every page that she jots down is listed in full under the card" {
  var she = Player.new(each(1..=4))
  _ = she.press("nj".repeat(25))
  shown = she.press("\t") + she.press(right) + she.press(right)
  expect she.state.notebook.pages.size == 25
  for number in she.state.notebook.pages {
    caption = captions.describe(she.state.volume, number) else panic("n stops only at marks")
    expect shown.contains("{number} {caption}")
  }
}
