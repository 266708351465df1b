# Notes

## Open questions about the spec
- The spec promises one order, but she also has to name where each borrower gave up. We take it that
  the clues have to settle those pages too. So each borrower leaves one unsigned bookmark on the page
  where they stopped, and she works out whose is whose.
- The spec doesn't say how she can tell whose stain is whose. Here, whoever spills something owns up
  in a signed note, on the page where it landed.
- Should a large blot be bolder without color? Only its rim is drawn, and the print and the page's
  edges hide most of that. So the page where a spill landed can look less stained than the pages
  around it, though the slip says to follow a spill to where it's biggest. For now she relies on the
  caption. Drawing the rim along the page's edge would help, and would change how every blot looks.
- Should a borrower stay on the row where she put them? Here the card is a list, so putting Bram 3rd
  and then moving Ada from 1st to 6th leaves Bram 2nd. Swapping two rows would leave Bram alone, but
  would break up an order that she has worked out.
- Should there be a key that goes back to the ending? Once she leaves it, by Tab or `?`, she gets to
  the next book only by handing in the true answer again.

## Rules that must always hold
1. Every mark follows from one hidden history, so no page ever contradicts the true answer.
2. Nobody writes or spills beyond the page where they gave up.
3. A spill marks only what was already in the book, and a note bends only around an earlier one.
4. The clues allow exactly one answer: one order of borrowers, and one last page for each.
5. The right answer is accepted, and a wrong one is met with a page that really contradicts it.
6. Every clue that the answer depends on can be seen on the screen, even without color.

## Other rules
- A book has 240 pages, and nobody finishes it. The same six people borrow every book.
- A bookmark goes in last, so its owner's own coffee never stains it. Nor does a spill spoil its
  spiller's own notes.
- Coffee browns earlier ink and stains earlier bookmarks. Seawater blurs earlier ink, and leaves no
  mark on a bookmark.
- A stain may soak past its spiller's last page. Only the page where it landed shows that they got
  that far.
- Each borrower spills once, three of them coffee and three seawater, and no two stains share a page.
- Notes never settle everything. The order of one pair of neighbors, and the owners of two
  bookmarks, can be told only from the coffee on the bookmarks.
- Nobody says the same thing twice in one book.
- What a note says, apart from an apology, is no clue, and nor is what a bookmark is made of.
- A wrong answer gets the first page that contradicts it. The rebuttal stays at the foot of that page
  until she hands in another card. She may try as often as she likes.
- Nothing is saved. So `q` asks first if an unsolved book has anything on its card or in its notebook.
  The key or turn of the wheel that answers it does nothing else. Ctrl-C doesn't ask.
- In a window under 80 by 24, the game waits. She can quit, but no key plays it.
- A book's number is any positive 64-bit integer, and a random one is at most 99,999. At the ending,
  `n` opens the next number.
- A terminal with only 16 colors gets none.
