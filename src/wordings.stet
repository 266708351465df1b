// Gives each note its words. Nobody says the same thing twice, so a voice could run out.
import random { Rng }
import ./answer { Reader }
import ./book { Book, Page, PageNumber }
import ./voices

pub type Wordings = Map<(PageNumber, Reader), Text>

type Kind = remark | reply | coffee_apology | seawater_apology

// A note that's waiting for its words.
data Blank { page: PageNumber, writer: Reader, kind: Kind }

pub fn are_enough_for(returned: Book) -> Bool {
  blanks = blanks_in(returned)
  Reader.all.all(writer => Kind.all.all(kind => {
    count_of(blanks, writer, kind) <= choices(writer, kind).size
  }))
}

pub fn deal(edit rng: Rng, returned: Book) -> Wordings {
  proved require are_enough_for(returned)
  claim never panics
  claim every page in returned.pages {
    every note in page.notes { result.has((page.number, note.writer)) }
  }

  blanks = blanks_in(returned)
  var dealt = Wordings()
  var unused = Reader.all.map(writer => Kind.all.map(kind => choices(writer, kind)))
  for at, blank in blanks {
    invariant unused.size == Reader.all.size and every writer: Reader {
      unused[Int(writer)].size == Kind.all.size and every kind: Kind {
        unused[Int(writer)][Int(kind)].size + count_of(blanks[..at], writer, kind)
          == choices(writer, kind).size
      }
    }

    invariant every done in blanks[..at] { dealt.has((done.page, done.writer)) }

    // This blank is one of those that were counted, so a wording is left for it.
    prove count_of(blanks[..at], blank.writer, blank.kind)
      < count_of(blanks, blank.writer, blank.kind)
    prove count_of(blanks, blank.writer, blank.kind) <= choices(blank.writer, blank.kind).size
    edit left = unused[Int(blank.writer)][Int(blank.kind)]
    dealt[(blank.page, blank.writer)] = left.remove(rng.below(left.size))
  }

  dealt
}

fn blanks_in(returned: Book) -> List<Blank> {
  returned.pages.flat_map(page => List.filled_by(page.notes.size, position => {
    Blank { page: page.number, writer: page.notes[position].writer, kind: kind_of(page, position) }
  }))
}

fn kind_of(page: Page, position: Size) -> Kind {
  if page.stain is some(stain) and stain.source == page.number {
    return if stain.liquid is :coffee { :coffee_apology } else { :seawater_apology }
  }

  if position == 0 { :remark } else { :reply }
}

fn count_of(blanks: [Blank], writer: Reader, kind: Kind) -> Size {
  blanks.count(blank => blank.writer == writer and blank.kind == kind)
}

fn choices(writer: Reader, kind: Kind) -> List<Text> {
  voice = voices.of(writer)
  match kind {
    :remark => voice.remarks
    :reply => voice.replies
    :coffee_apology => [voice.coffee_apology]
    :seawater_apology => [voice.seawater_apology]
  }
}

test "no wording is in the voices twice" {
  all_words = Reader.all.flat_map(writer => Kind.all.flat_map(kind => choices(writer, kind)))
  expect Set.of(all_words).size == all_words.size
}
