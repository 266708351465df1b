// The printed text. It has no clues in it, and is only there to be written on.
import random { Rng }
import ./book { PageNumber, page_count }
import ./line_breaks { wrap }
import ./prose

pub const line_width = 31
pub const lines_per_page = 16

const pages_per_chapter = 20

pub data Line { text: Text, is_heading: Bool = false }

pub type Novel { pub readonly title: Text, lines: List<Line> }

type Grammar { choices: Map<Text, List<Text>>, rng: Rng }

pub fn Novel.new(take rng: Rng) -> Novel {
  var grammar = Grammar { choices: Map.of_pairs(prose.phrases), rng }
  for (role, names) in prose.casting { grammar.choices[role] = grammar.rng.sample(names, 1) }

  title = grammar.expand("<title>")
  var lines = List<Line>()
  for index, heading in grammar.rng.sample(prose.chapters, page_count / pages_per_chapter) {
    lines.append(grammar.chapter(index + 1, heading))
  }

  Novel { title, lines }
}

pub fn Novel.lines_on(self, number: PageNumber) -> [Line] {
  @lines[(number - 1) * lines_per_page..number * lines_per_page]
}

// A chapter ends with the last paragraph that fits, so that the next starts on a new page.
fn Grammar.chapter(edit self, number: Int, heading: Str) -> List<Line> {
  size = pages_per_chapter * lines_per_page
  blank = Line { text: "" }
  var lines: List<Line> = [
    blank,
    Line { text: "CHAPTER {number}", is_heading: true },
    Line { text: heading, is_heading: true },
    blank,
  ]
  var paragraph = wrap(@sentence("<opening>"), line_width)
  while lines.size + paragraph.size <= size {
    lines.append(paragraph.map(text => Line { text }))
    paragraph = wrap(@paragraph(), line_width, indent: 2)
  }

  lines.grow_to(size, blank)
  lines
}

fn Grammar.paragraph(edit self) -> Text {
  if @rng.chance(0.5) { return @sentence("<speech>") }
  var text = @sentence("<opening>")
  for template in @rng.sample(@choices["sentence"], @rng.between(1, 3)) {
    text.add(" {@sentence(template)}")
  }

  text
}

fn Grammar.sentence(edit self, template: Str) -> Text {
  text = @expand(template)
  if text[0].is_letter() { text[..1].upper_ascii() + text[1..] } else { text }
}

// No phrase is used twice in one template, or she'd mistake her dread for dread.
fn Grammar.expand(edit self, template: Str) -> Text {
  var text = "", used = List<Text>()
  for part in template.split('<') {
    (symbol, some(rest)) = part.cut('>') else {
      text.add(part)
      continue
    }

    unused = @choices[symbol].filter(phrase => not used.has(phrase))
    phrase = @rng.choice(unused) else panic("a template has more gaps than there are phrases")
    text.add(@expand(phrase) + rest)
    used.push(phrase)
  }

  text
}

test "every page has print that fits it, with no gaps left unfilled" {
  printed = Novel.new(random.new(each(1..=5)))
  expect printed.title.size <= line_width
  for number in 1..=page_count {
    lines = printed.lines_on(number)
    expect lines.any(line => not line.text.is_empty())
    expect lines.all(line => line.text.char_count() <= line_width and not line.text.contains("<"))
  }
}

test "a chapter starts on a new page" {
  expect Novel.new(random.new(1)).lines_on(21)[1].text == "CHAPTER 2"
}
