# The Much Borrowed Book

A deduction game for the terminal. A novel comes back to a beach library full of coffee, seawater,
bookmarks and marginal notes. Work out the order of its six borrowers, and the page where each gave
up. A wrong answer is met with a page that contradicts it.

    stet build      # writes tmp/main
    tmp/main        # a book at random
    tmp/main 7      # book No. 7, which is the same every time

It needs a window of at least 80 by 24. It looks best in 24-bit color, and can be played with none.
The first screen gives the rules.

| Key | In the book | On the card |
|-|-|-|
| ← → | turn a page | turn the notebook's leaves |
| ↑ ↓, or the wheel | scroll | choose a row |
| PgUp, PgDn, Home, End | ten pages, or to a cover | |
| n, p | the next or previous note or bookmark | |
| z | zoom out to the book's edge, and back | |
| j | jot the page in your notebook, or cross it out | |
| a to f | | put that borrower on this row |
| 1 to 6, x | | give this row a bookmark, or erase it |
| Enter | | hand in your answer |
| Tab | go to the card | go back to the book |
| ?, q | the rules, quit | the same |

## What's proved
These are about the marks that a book holds. `explains`, in src/book.stet, states the game's rules.
- In the hidden history, nobody writes or spills beyond the page where they gave up, and whoever
  spills something signs that page.
- No page contradicts the true answer. No note bends around a later one, a spill spoils exactly
  the ink that was there before it, and coffee stains exactly the bookmarks that were.
- A book allows no other order, and no other stopping pages. This is checked on every book as it's
  made, by a search that's proved to miss no answer, and a book that fails is thrown away.
- Handing in the true answer wins. Any other full card opens the book at a page that it can't explain.

## What's only tested
- That every number gives a book, and that its bookmarks are needed to solve it.
- That a book has all of its history's marks, against a model that lends it out six times.
- That the marks are drawn, and show without color. One test solves books from the captions on the
  screen, with reasoning of its own.
- That the card holds what was typed, the wording of a rebuttal, the keys and the rest of the screen.

## The code
| In src/ | What it has |
|-|-|
| answer, book, history | An answer, the visible book with its rules, and the summer behind it |
| objection, puzzle, invent | What a page has against an answer, the check for a second answer, and the generator |
| volume, novel, prose, voices, keepsake | The printed story, the handwriting and the bookmarks |
| game, card, notebook, keys | The player's state, and what she can do |
| captions, rebuttal | The clues, in words |
| view, sheet, palette, *_art, *_screen | Drawing |
