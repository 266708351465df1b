# Notes

## Open questions about the spec
- The spec promises one order, but she also has to name where each borrower gave up. We take it that
  the clues have to settle those pages too. So each borrower leaves one unsigned bookmark on the page
  where they stopped, and she works out whose is whose.
- The spec doesn't say how she can tell whose stain is whose. Here, whoever spills something owns up
  in a signed note, on the page where it landed.

## Rules that must always hold
1. Every mark follows from one hidden history, so no page ever contradicts the true answer.
2. Nobody writes or spills beyond the page where they gave up.
3. A spill marks only what was already in the book, and a note bends only around an earlier one.
4. The clues allow exactly one answer: one order of borrowers, and one last page for each.
5. The right answer is accepted, and a wrong one is met with a page that really contradicts it.
6. Every clue that the answer depends on can be seen on the screen, even without color.
