# The Much Borrowed Book

A deduction game for the terminal. A novel comes back to a beach library full of coffee, seawater,
bookmarks and marginal notes. Work out the order of its six borrowers, and the page where each gave
up. A wrong answer is met with a page that contradicts it. You can try the order by itself, before
you deal the bookmarks. There's a worksheet to reason on, and hints that explain the next step.

    stet build      # writes tmp/main
    tmp/main        # a book at random
    tmp/main 7      # book No. 7, which is the same every time

It needs a window of at least 80 by 24. It looks best in 24-bit color, and can be played with none.
The first screen gives the rules.

| Key | In the book | On the card | On the worksheet |
|-|-|-|-|
| ← → | turn a page | turn the notebook's leaves | move the cursor |
| ↑ ↓, or the wheel | scroll | choose a row | move the cursor |
| PgUp, PgDn, Home, End | ten pages, or to a cover | | |
| n, p | the next or previous note or bookmark | | |
| z | zoom out to the book's edge, and back | | |
| r | show or put away the whole reason for a rebuttal, if its banner offers one | | |
| j | jot the page in your notebook, or cross it out | | |
| a to f | | put that borrower on this row | |
| 1 to 6 | | give this row a bookmark | |
| o | | | mark yes |
| x | | erase this row's bookmark | mark no |
| Space | turn a page | | erase the mark |
| h | | | take a hint |
| Enter | | hand in your answer, or the order alone if anyone lacks a bookmark | open the hint's page |
| Tab | go to the card | go back to the book | |
| w | open the worksheet | the same | go back, as Esc does |
| ?, q | the rules, quit | the same | the same |

On the worksheet, the cursor is in brackets, and the squares that a hint changed are between stars.

A rebuttal that takes two bookmarks opens at the one that the borrower it names really left, so a
player who knows that can tell more than its words say.

## What's proved
The proofs cover what's in a book, how a card is judged, and what a hint does. The words and the
drawing are only tested. Keys are covered only where a rule below mentions them. So it's only tested
that Enter does nothing but hand in the card, and that `h` does nothing but give a hint.

The proofs state the game's rules twice: for a book in src/book.stet (`explains`), and for its clues
in src/deduction.stet. A clue is what a page's caption tells her, before it's put in words.

**The book**
- It has all of the notes and stains in its hidden history, and no others. Nobody writes or spills
  beyond the page where they gave up, and nobody finishes it.
- Each borrower spills once, three of them coffee and three seawater. No two stains share a page.
- No page contradicts the true answer. No note bends around a later one, a spill spoils exactly
  the ink that was there before it, and coffee stains exactly the bookmarks that were.
- Its pages are numbered in order, and each bookmark is on just the page that's listed for it.

**The clues**
- The page where a spill landed has its spiller's note, and no other. Following a stain the way that
  its clue points leads to that apology, and never to someone else's.
- The clues alone fit the true answer, and no other order or stopping pages. A book with a second
  answer is thrown away as it's made.

**The card**
- Everyone is on it once, and no two share a bookmark. A borrower or a bookmark goes on the row that
  she chose, and the other borrowers keep their order. What's handed in is what the rows say.
- Enter on a card with the true answer solves the book, and no other key or card does. The ending is
  shown only for a solved book. That a new book starts unsolved is only tested.
- Handing in any other full card opens the book at the first page that contradicts it. The rebuttal
  points to marks that are on that page, and that the card gets wrong.

**The order alone**
- Handing in the order alone never solves the book, and changes neither the card nor the worksheet.
  Like a full card, it counts as a try unless the book is solved.
- The true order leaves her on the card, confirmed as right and with no rebuttal. No other order is
  ever confirmed. Within a book, the confirmation lasts just until she changes the order or fills
  the card, and only handing it in again brings it back.
- A wrong order opens the book at the first page that contradicts it by itself, whoever left the
  bookmarks. If there's none, it opens at the first that contradicts it in every dealing that the
  notes allow, or failing that, at the first that does given who really left the bookmarks.
- The reason points to marks that are in the book, and that the order gets wrong. The pages that it
  points to contradict the order however the bookmarks are dealt, given whose stain is on them and
  where the bookmarks are.
- Where it says whose a bookmark must be, it lists exactly those whom the notes allow. The notes that
  it cites are their writers' furthest, and are enough to show it.

**The worksheet**
- "Ada before Bram" and its mirror, "Bram before Ada", are both empty or have opposite marks, and so
  for every pair. The diagonal has no marks.
- No key on the worksheet changes the card, and no key in the book or on the card changes the
  worksheet.
- Apart from taking a hint, a key there marks or erases just the cursor's square and its mirror,
  whatever the answer is. A hint stays until the next one, a changed mark or a new book.

**The hints**
- No hint makes an untrue mark, or changes a true one.
- If any mark is untrue, a hint erases one such mark and its mirror, and changes nothing else.
- Otherwise it fills at least one empty square, if there is one. What it fills follows from marks
  that she already has and at most one page, given whose stain is on it and where the bookmarks are.
- So in every book, from any worksheet, hints alone end with it full and true, and only then say to
  fill in the card. src/trail.stet has the argument.
- A hint is counted just when it changes a mark in an unsolved book.

## What's checked on every book
A book that fails either check is thrown away as it's made, and it's proved that none gets past.
- It has no second answer. The search for one is proved to miss none.
- Each borrower has enough wordings for their notes. Given that, it's proved that every note gets
  its words, without a panic.

## What's only tested
- That every number gives a book. slow/shelf.stet, which the gate doesn't run, makes all 99,999 that
  can come up at random.
- That the bookmarks are needed to solve a book, and that nobody says the same thing twice.
- The words. Every possible caption is read back as its clue, and rebuttals are compared with what
  the page and the guess show. A solver with reasoning of its own solves generated books from their
  captions, and five books from the screen.
- That an order's rebuttal puts all of its reason in words, with the apology's page, and says no more
  about who left a bookmark. It's read from the screen, and checked from just the pages that it names.
- That `r` shows the whole reason, which fits, covers no clue and isn't a try.
- That the card shows the right message.
- That the marks are drawn, show without color, and stay clear of a rebuttal's banner. This is tried
  on generated books, and on every blot, keepsake and reply. Without color, the rim of the largest
  blots can be just a few dots, so there she relies on the caption.
- That the banner covers only the foot of its own page, in any window and however she scrolls.
- Which hint comes first, and its words. A tutor with reasoning of its own works out from the
  captions which kind of step is due, and which pages it has to name. Each kind's sentences, with
  the marks that they name, are checked on an example.
- That the worksheet's screen shows its marks, its cursor and its hint, and gives nothing else away.
  The same keys are played in two books with different answers.
- That the terminal's keys and wheel reach the game, that `q` asks before any work is lost, and
  that any other key stays.
- That nothing moves on in a window that's too small.
- Which key makes which entry on the card, the other keys, and the rest of the screen.

## The code
| In src/ | What it has |
|-|-|
| answer, book, history | An answer, the visible book with its rules, and the summer behind it |
| objection, puzzle, invent | What a page has against an answer, the check for a second answer, and the generator |
| layout, deduction | How the marks lie in any book, and the proof that the clues settle it |
| volume, novel, prose, voices, wordings, keepsake | The printed story, the handwriting and the bookmarks |
| step, hint, explanation | The steps of reasoning, the choice of a hint, and the words for it |
| trail, proofs/invent | The proof that hints can finish every book |
| game, card, notebook, worksheet, keys | The player's state, and what she can do |
| shortlist, refutation, proofs/shortlist, proofs/refutation | Who can have left a bookmark, and why an order is wrong |
| clue, captions, rebuttal | What she's told about a page, and the words for it |
| view, sheet, palette, *_art, *_screen | Drawing |
