// The librarian's slip, which opens the game and gives its rules.
import ./line_breaks { wrap }
import ./sheet { Pen, Sheet }

const opening = "Six people borrowed this novel over the summer, once each. None of them finished it, and the sea had the card. In what order did they have it, and on which page did each give up? There's just one answer."

const rules = [
  (
    "Bookmarks",
    "Each left one on the page where they gave up, as the last thing they did. Nobody wrote beyond their own.",
  ),
  ("Notes", "A later note bends around an earlier one."),
  (
    "Spills",
    "They soak through the pages on both sides. Follow one to where it's biggest, and you'll find who owned up to it.",
  ),
  (
    "Seawater",
    "It blurs only the ink that's already there. Later ink is sharp. It leaves no mark on a bookmark.",
  ),
  (
    "Coffee",
    "It browns the ink and stains any bookmark that's already there. Later ink is sharp, and a later bookmark is clean.",
  ),
  ("Worksheet", "w opens it. o marks yes, x no, Space erases, and h is a hint."),
]

const hint = "Notes alone won't settle it. Look hard at the bookmarks in the coffee."
const term_width = 11

pub fn draw(edit screen: Sheet) {
  var slip = Sheet.new(76, 22, sheet.cream)
  plain = Pen { color: sheet.print }
  bold = Pen { ..plain, is_bold: true }
  slip.write_centered(slip.width / 2, 1, "THE MUCH BORROWED BOOK", bold)
  slip.write_lines(2, 2, wrap(opening, slip.width - 4), plain)

  var row = 6
  for (term, rule) in rules {
    lines = wrap(rule, slip.width - 4 - term_width)
    slip.write(2, row, term, bold)
    slip.write_lines(2 + term_width, row, lines, plain)
    row += lines.size + 1
  }

  screen.paste(2, 0, slip)
  screen.write_centered(screen.width / 2, slip.height, hint, Pen {
    color: sheet.chalk,
    is_italic: true,
  })
}
