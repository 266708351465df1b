# The Much Borrowed Book

This is a deduction game for the terminal. Ada, Bram, Cleo, Dev, Edie and Fitz each borrowed a
240-page novel once over the summer, and none of them finished it. From the marks that they left,
you work out the order in which they had it, and the page where each gave up.

## How to play
You need a window of at least 80 by 24. Color helps, but you can play without it. Nothing is saved.

The first screen gives the rules, and a caption beside each page says what's on it.
- Each borrower left an unsigned bookmark where they gave up, and wrote nothing beyond it.
- Notes are signed, and a later note bends around an earlier one.
- A spill soaks the pages around it, and whoever spilled it owns up on the page where it landed.
- Seawater blurs the ink that's already there. Coffee browns that ink, and stains earlier bookmarks.

You give your answer on the library card, which has a row for each turn with the book. If anyone on
it lacks a bookmark, you hand in the order alone. A wrong answer opens the book at a page that
contradicts it, with a rebuttal that says why, and you can try again. The worksheet is a place to
reason, and to ask for a hint. It has one grid for who came before whom, and one for who left which
bookmark.

| Where | Keys |
|-|-|
| In the book | ← → or Space turn a page, and ↑ ↓ or the wheel scroll. PgUp and PgDn turn ten pages, and Home and End go to a cover. `n` and `p` find the next or previous note or bookmark. `z` zooms out to the book's edge, and back. `j` jots the page in your notebook, or crosses it out. `r` shows or hides a rebuttal's whole reason, if it offers one. Tab opens the card, and `w` the worksheet. |
| On the card | ↑ ↓ choose a row. `a` to `f` put that borrower on it, `1` to `6` give it a bookmark, and `x` erases the bookmark. Enter hands the card in. ← → turn the notebook's leaves. Tab goes back to the book, and `w` opens the worksheet. |
| On the worksheet | The arrows move the brackets. `o` marks yes, `x` marks no, and Space erases. `h` takes a hint, which puts stars on the squares that it changes, and Enter opens its page. `w` or Esc goes back. |
| Anywhere | `?` shows the rules, and `q` quits. |

## An example
A number always gives the same book. Without one, you get a book at random.

    stet build
    tmp/main 7

1. Press Space to close the rules, and → six times. On page 7, "Bram owns up to the seawater."
2. Press → three more times. On page 10, "Dev's note is blurred by seawater from an earlier page."
   So Dev had the book before Bram.
3. Press `w` and `h`. The hint agrees: "So Dev came before Bram." Press `w` to go back.
4. Press Tab, type `efdabc`, and press Enter to try that order. Page 114 opens, with "NOT SO. The
   notes make this bookmark Fitz's, but in your order Fitz can't have left it." Press `r` to see
   why.
5. Press Tab, type `edfabc`, and press Enter. The card says "That's the right order."
6. Type `463512` to give each row its bookmark, and press Enter. The ending says "Solved in 3 tries,
   with 1 hint." It then plays the summer back. Press `n` for the next book, or `q` to quit.

When a rebuttal says that a borrower can have left neither of two bookmarks, it opens at the one
that they really left, so a player who knows this can tell more than its words say.

## What's proved
`stet prove` shows that these hold in every book.
- The book has just the marks of one hidden history, and no page contradicts the true answer. Nobody
  writes or spills beyond the page where they gave up, and each borrower spills once.
- The facts behind the captions fit the true answer and no other. This is checked as each book is
  made, by a search that's proved to miss no second answer. It's also checked that there are enough
  different wordings for the notes. A book that fails either check is thrown away.
- Enter on a card with the true answer solves the book, and nothing else does. Only a solved book
  shows its ending. Any other full card opens the first page that contradicts it, and its rebuttal
  rests on marks that are on that page.
- An order alone never solves the book, or changes the card or the worksheet, and it's confirmed
  just if it's right. A wrong one opens a page that contradicts it, chosen as NOTES.md says. The
  pages that its rebuttal rests on contradict it whoever left which bookmark, once you know whose
  stain is whose and where the bookmarks are. Where it works out a bookmark's owner, it finds
  exactly those whom the notes allow.
- The card and the worksheet never change each other. Apart from a hint, a key on the worksheet
  marks or erases just the chosen square and its mirror, as "Bram before Ada" is of "Ada before
  Bram", whatever the answer is.
- A hint erases an untrue mark if there is one. Otherwise it adds true marks, which follow from
  yours and at most one page, again given the stains' owners and the bookmarks' pages. So hints
  alone can finish any worksheet.

## What's only tested
`stet test` covers the rest, on examples and on generated books.
- All of the words are only tested. Models with reasoning of their own solve books from the
  captions, check rebuttals against the pages that they name, and work out which hint should come
  next.
- So is the drawing, such as that every mark shows without color, and that a rebuttal hides no clue.
  Without color, the largest blots can be just a few dots, so there you rely on the caption.
- So is all else that the keys do, and so are the question that `q` asks before work is lost, the
  ending's replay and windows that are too small.
- It's only tested that a book can't be solved without its bookmarks, that no note is repeated, and
  that every number gives a book. slow/shelf.stet makes all 99,999 that can come up at random.

## The code
Tests are in a .tests file that's named for their subject. The models are detective, referee and
tutor.

| In src/ | What it has |
|-|-|
| answer, book, in_coffee, furthest_note | An answer, the visible book with its rules, and two kinds of mark |
| history, invent, puzzle | The hidden summer, its generator, and the check for a second answer |
| objection, card_verdict, order_verdict, shortlist | Why a full card or an order alone is wrong |
| step, hint | The steps of reasoning, and the choice of a hint |
| clue, captions, rebuttal, hint_words, phrases | What the player is told |
| volume, novel, prose, voices, wordings, keepsake | The printed story, the handwriting and the bookmarks |
| game, card, notebook, worksheet, keys, quitting | The player's state, and what each key does |
| view, replay, small_window, sheet, palette, line_breaks, \*_art, \*_screen | The terminal and the drawing |
| proofs/ | Every lemma, and the properties of a book that they share. Nothing there runs |
