# Notes

## Rules that must always hold
1. Every mark follows from one hidden history, so no page ever contradicts the true answer.
2. Nobody writes or spills beyond the page where they gave up.
3. A spill marks only what was already in the book, and a note bends only around an earlier one.
4. The clues allow exactly one answer: one order of borrowers, and one last page for each.
5. The right answer is accepted, and a wrong one is met with a page that really contradicts it,
   whatever was handed in before. That goes for a full card, and for an order alone. Anyone can
   check an order's rebuttal from just the pages that it names, and where the bookmarks are. What it
   says tells no more about who left a bookmark than each borrower's furthest note does.
6. Every clue that the answer depends on can be seen on the screen, even without color.
7. Every hint is true, and a step follows from just the pages and marks that it names.
8. In every book, from any worksheet, hints alone end with it full and true.
9. Until the player asks for a hint or hands anything in, the worksheet gives away nothing that the
   captions don't.
10. Handing in the order alone never solves the book, and never changes an entry on the card or a
    mark on the worksheet.
11. One `q` never loses her work. It asks first if an unsolved book has anything on its card, in its
    notebook or on its worksheet, and asks again once she has stayed. Any other key stays, even with
    Shift, Ctrl or Alt, and so does a paste or a turn of the wheel. What answers the question does
    nothing else. Ctrl-Z, Ctrl-L and clicks leave it up, and Ctrl-C quits without asking.
12. In a window under 80 by 24, nothing in the game moves on. She can quit there, but no key plays
    the game. The ending's replay waits, as it does behind the rules, and then goes on from where it
    was.

## Other rules
These are the ones that neither SPEC.md nor README.md gives.

### The book
- A bookmark goes in last, so its owner's own coffee never stains it. Nor does a spill spoil its
  spiller's own notes. Seawater leaves no mark on a bookmark.
- A stain may soak past its spiller's last page. Only the page where it landed shows that they got
  that far, and that page has no note but their apology.
- Three borrowers spill coffee and three seawater. No two stains share a page, and nor do two
  bookmarks.
- Notes never settle everything. The order of one pair of neighbors, and the owners of two
  bookmarks, can be told only from the coffee on the bookmarks.
- What a note says, apart from an apology, is no clue, and nor is what a bookmark is made of.
- A book's number is any positive 64-bit integer, and a random one is at most 99,999. At the ending,
  `n` opens the next number.

### The screens
- Closing the rules returns her to the screen that she came from, even the ending. Once she leaves
  the ending for the book, she gets back to it only by handing in the true answer again.
- A terminal with only 16 colors gets none. Without color, only a blot's rim is drawn.

### Handing in
- The card is a list, so moving a borrower to a row shifts those in between. No two rows share a
  bookmark.
- Each time that she hands in a full card or an order alone counts as a try, unless the book is
  already solved. A rebuttal is a banner that stays at the foot of its page until she hands in
  again.
- With an order alone, any bookmarks on the card aren't judged. A wrong order gets the first of
  these that it can:
  1. The first page that contradicts it by itself, whoever left the bookmarks. That's a page with a
     note, or a bookmark that's stained by the coffee of the borrower she put first. The rebuttal
     names no owner, and says "whoever left this bookmark".
  2. The first bookmark in coffee that contradicts it, for every owner that the furthest notes
     allow.
  3. The first bookmark in coffee whose real owner she put on the wrong side of the spiller. The
     reason also names the second bookmark that it needs, and gives the two in the book's order.
- For the last two, the whole reason says whose the bookmark must be, the pages of the furthest
  notes that show it, and whom she put on the wrong side of whose spill, with the apology's page.
  Where the notes leave two people, it names both and doesn't say which, even if one of them is the
  spiller.
- The banner sums that up, and says to press `r`. That works only in the open book, and lays the
  whole reason over the printed story. It goes with her from page to page, covers no note, bookmark
  or caption, and lasts as long as the banner. It's neither a hint nor a try.
- The right order leaves her on the card, which says so, and takes away any banner. The message
  stays until she changes the order or fills the card, and undoing that doesn't bring it back. A key
  that leaves the order as it was doesn't dismiss it.

### The worksheet
- It opens from the book, the edge or the card, and closes to the same place. It shows the open
  page's caption, the meaning of the square under the cursor, and two grids in alphabetical order.
- In the order grid, row Ada, column Bram means that Ada had the book sometime before Bram. The
  diagonal takes no mark. In the other, row Ada, column 3 means that bookmark 3 is Ada's.
- Marking an order square gives its mirror the opposite mark, and erasing clears both. Nothing else
  fills itself in, and her marks are judged only when she asks for a hint.
- The cursor runs across both grids, and wraps around at their edges.
- A new book has an empty worksheet.

### Hints
- If any mark is untrue, a hint names and erases the first (order grid first, row by row), and tells
  nothing more. Otherwise it takes one step, of the first kind that can fill an empty square. Within
  a kind, the lowest page goes first, and on one page the earlier note.
  1. The notes on one page put one borrower before another.
  2. A borrower's furthest note rules out all the earlier bookmarks.
  3. Marks combine: A before B and B before C, or each bookmark has one owner and each borrower one
     bookmark.
  4. A bookmark in coffee, with any marks needed, rules out an owner, or puts its owner before or
     after the spiller.
- A hint names every page and mark that it rests on, including the apology that tells whose stain it
  is. Its marks are hers to change.
- It stays until the next hint, or until she changes a mark. A key that leaves the marks as they
  were doesn't dismiss it.
- On a full, true worksheet, a hint says to fill in the card.
- The ending gives the number of hints, if there were any. Corrections count. Being told to fill in
  the card doesn't, and nor does a hint after solving. A new book starts from none.
