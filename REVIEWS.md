# Reviews

## 2027-01-07, at 01e05c0
I found no bug.

### What I tried
- Books 1 to 2,000, against a solver of my own that reads only the captions. Each has one answer,
  and needs its bookmarks. Each of a book's 719 wrong orders gets the page that NOTES.md gives, and
  a banner that's true of the order. Every such banner, and every hint from an empty worksheet, fits
  its room. slow/shelf.stet made all 99,999 books.
- The built program, on a terminal: handing in twice, changing the card after a verdict, going back
  after solving, the next book, the largest number and bad ones, and 30,000 random keys.
- Windows from 1 by 1 to 1,000 by 500, with 24-bit color, 256 colors and none. Capitals, pasted and
  invalid text, signals, and closing the terminal.

### For the owner to decide
The first two are as NOTES.md says, and belong with its open question.

1. **Should an order's page be one that she can check from the notes?** In about 8% of books, some
   wrong order gets a page that agrees with it, until she also uses a second bookmark in coffee. The
   banner is true but doesn't name that second page, so it can look like the game's mistake.
   - In book 81, hand in Bram, Ada, Dev, Edie, Fitz, Cleo alone. Page 109 opens, with "You put Fitz
     after whoever left this bookmark". But the notes allow it to be Cleo's, whom she put after
     Fitz, and only page 76 rules that out. Page 144 would have done with just the notes: they make
     that bookmark Fitz's, and Ada's coffee stains it. 24 of the 2,000 books have such an order.
   - In book 24, Edie, Fitz, Bram, Ada, Cleo, Dev opens page 144, which contradicts it only together
     with page 114. No one page would do here, but the banner could name both. 138 books have one.
2. **Does "the first page that contradicts it" count a bookmark whose owner the notes settle?** In
   book 7, Edie, Fitz, Ada, Dev, Bram, Cleo opens page 165. Page 114 contradicts it too, since the
   notes make that bookmark Fitz's. About half of the books have such an order. The page that she
   gets is a fair one, and the easier to check.
3. **Should "any key to stay" mean any key?** On the card, press `f`, `q` and then Shift-Tab,
   Shift-Up or Ctrl-A. The question stays on the screen, so the next `q` quits.

Without color, the blot where a spill landed is only a few dots (book 7, page 36), as README.md
says. The caption names the spiller, and the owner has settled this one.

## 2027-01-07, again, at 1e6951e
I found no bug. I looked where the review above didn't, and its three questions still stand.

### What I tried
- 210 long games in the built program, in books numbered from 2,001 to near the largest. After each
  of 315,000 keys, I compared the screen with a model of my own that knows a book only from its
  captions. That took in 2,400 tries, 15,000 hints and corrections on worksheets that she had
  marked herself, notebooks of several leaves, the ending's counts, and the next book.
- All 99,999 books that come up at random. Each needs its bookmarks, for the order and for two
  owners. None repeats a note or another book's puzzle, or has a blank page or a line that's too
  long. What a bookmark is made of gives away neither its owner nor their turn.
- Every size and place of blot. Each is biggest on the page where it landed, as the rules say.
- The colors of every cell on every page of books 1 to 60, in 24-bit color and in 256. No letter is
  the color of its paper. The faintest signature has a contrast of 2 to 1, and the caption names it.
- Under tmux: Ctrl-Z, `bg` and `fg`, even with q's question up, a resize while it's stopped, and 200
  screens compared with a full redraw.
- Other terminals' codes for the arrows, Home, End and Enter, clicks, and an arrow key that arrives
  in two parts. Pipes and redirection, and piping the program into itself, are refused with a
  message. A key takes 16 ms in a window of 380 by 100.

### For the owner to decide
4. **Should the ending's replay wait in a window that's too small?** NOTES.md says that "the game
   waits" there, and the replay does wait behind the rules. Solve book 7 (Space, Tab,
   `edfabc463512`, Enter), shrink the window to 60 by 20, and restore it ten seconds later. All six
   loans have played unseen. Nothing is lost, since handing in the card again plays them again.

## Since then
The owner has settled all four questions, and NOTES.md has the rules.
