// Solves books from the text on the screen, by the rules on the slip. It calls none of the game's
// own reasoning, so it shows that what the player is told is enough, and that it's true.
import ./captions { of_page }
import ./invent { BookNumber }
import ./player { Player, beside_page, right }

// A reader is known by their initial. An order, or the bookmarks' owners, is a word of six
// initials.
type Fact =
  | before(u8, u8)
  | reached(u8, page: Int)
  | bookmark(place: Int, spiller: u8, is_stained: Bool)

data Findings { facts: List<Fact> = [], bookmark_pages: List<Int> = [] }

// Returns the caption of each page, from the first to the last.
fn read_captions(edit she: Player) -> List<Text> {
  var found = List<Text>(), screen = she.press("")
  for _ in 0..240 {
    found.push(screen.lines()[13..19].map(beside_page).join(" "))
    screen = she.press(right)
  }

  found
}

// Follows a stain in the direction that its caption gives, as far as the apology.
fn spiller_of(captions: [Text], at: Int) -> u8 {
  apology = if captions[at].contains("a later page") {
    captions[at..].first_where(caption => caption.contains("owns up"))
  } else {
    captions[..at].last_where(caption => caption.contains("owns up"))
  }

  (apology else panic("somebody owns up to every stain"))[0]
}

fn study(captions: [Text]) -> Findings {
  var found = Findings {}
  for at, caption in captions {
    if caption.starts_with("Only") or caption.starts_with("There's") { continue }
    if caption.contains("[") {
      if caption.contains("coffee") {
        place = found.bookmark_pages.size
        found.facts.push(:bookmark(place, spiller_of(captions, at), caption.contains("stained")))
      }

      found.bookmark_pages.push(at + 1)
      continue
    }

    writer = caption[0]
    found.facts.push(:reached(writer, at + 1))
    if caption.cut_text("bends around ").1 is some(other) {
      found.facts.append([:before(other[0], writer), :reached(other[0], at + 1)])
    } else if caption.contains("blurred") or caption.contains("browned") {
      found.facts.push(:before(writer, spiller_of(captions, at)))
    } else if caption.contains("sharp") {
      found.facts.push(:before(spiller_of(captions, at), writer))
    }
  }

  found
}

fn anagrams(word: Str) -> List<Text> {
  if word.is_empty() { return [""] }
  word.char_list().flat_map(c => anagrams(word.replace("{c}", "")).map(rest => "{c}{rest}"))
}

fn position(word: Str, initial: u8) -> Int { word.find(initial) else panic("it's an initial") }

fn Findings.holds(self, fact: Fact, order: Str, owners: Str) -> Bool {
  match fact {
    :before(first, second) => position(order, first) < position(order, second)
    :reached(reader, page) => page <= @bookmark_pages[position(owners, reader)]
    :bookmark(place, spiller, is_stained) => {
      is_stained == (position(order, owners[place]) < position(order, spiller))
    }
  }
}

fn Findings.solutions(self) -> List<(Text, Text)> {
  words = anagrams("ABCDEF")
  orders =
    words.filter(order => @facts.all(fact => fact is not :before(_, _) or @holds(fact, order, "")))
  var found = List<(Text, Text)>()
  for order in orders {
    for owners in words {
      if @facts.all(fact => @holds(fact, order, owners)) { found.push((order, owners)) }
    }
  }

  found
}

fn solve(edit she: Player, captions: [Text]) {
  [(order, owners)] = study(captions).solutions() else panic("there's one answer")
  bookmarks = order.bytes.map(initial => "{position(owners, initial) + 1}").join("")
  expect she.press("\t{order}{bookmarks}\r").contains("Solved at the first try")
}

test "the screen leads to exactly one answer, and the game accepts it" {
  set_time_limit(120s)
  var she = Player.new(each(1, 2, 3, 404, 99_999))
  captions = read_captions(edit she)
  solve(edit she, captions)
}

// This skips drawing the pages, which is what takes the time.
test "any book's captions lead to exactly one answer, and the game accepts it" (
  number: BookNumber,
) {
  var she = Player.new(number)
  captions = List.filled_by(240, at => of_page(she.state.volume, at + 1))
  solve(edit she, captions)
}
