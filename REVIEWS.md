# Reviews

## 2027-01-09, at 2fd7ed9 (after Walk again)

**No bug found.** All of this was tried on the released site, in Chromium:

- 10,000 random steps in 69 games, on all three straits, against a separate model of the rules:
  words, call backs, Undo, hints and their ways back, Walk again and reloads. The saved words, the
  ice left and the offer matched at each step. That took in 1,700 offers, 200 of them cut short,
  and games with all 20 call backs kept.
- Double clicks and double taps on Walk again at eight window sizes, in play and into the ending.
  A held Enter, Space, = by Shift, and = behind each dialog.
- Offers of up to 29 words at 15 window sizes, where none hid a slab's middle. Hints on games of up
  to 68 words, which took a second at most.
- Saves with odd call backs or a bad plan, 100 games with 20 call backs each, and full storage, which
  the page warns of. Two tabs, Back after another tab had played, odd addresses and three time zones.
- slow/hint_misses.stet, which gives README.md's figures.

**For the owner to decide.** These are gaps that README.md names, or that lie in what it calls only
tested.

1. **Nothing checks that a hint's plan is kept once you walk a word of your own.** The promise that
   a hint never gives up words that followed the last plan depends on that. The program does keep
   it. But a copy that forgot the plan at such a word passed all 179 claims and 192 tests.
2. **A hint can send you back when you needn't go.** On Gray Reach 1221, Reindeer walks MARE on
   4 11 5 12, and MARINE on 18 11 10 16 22 27. Hint offers "Take back 1 word", and costs the star,
   though slow/grading.stet shows that everyone can still get over.
3. **Two quick presses of = walk two routes,** where a double click walks one. In the ticket's case
   2, with Bear chosen, two presses 120 ms apart finish the game before Hare's offer can be read. It
   takes three Undos to get Hare back.
4. **A route that's cut short leaves its traveler on the ice,** which is README.md's open question.
   On Still Sound 1, Bear walks GRIT and ALTAR, and is called back to the start. Wolf crosses by
   2 8 13 18 and ALTAR. Walk again then walks just GRIT, as it says, and nobody else can go until
   Bear is over or goes back.
5. **One unreadable game hides all the saved games, without a word.** With the finished Still Sound 1
   saved beside a game that has `"hints":-1`, or with the stored text cut short, Still Sound 1 opens
   with no words. The old text is kept under `melting-crossing.unread`, but the page can't get it
   back. It took editing the storage by hand.
6. **Two tabs that save at the same instant can lose words,** even on different bridges. A script
   that played both at once lost words in all four tries. Taking turns lost none, even with no
   pause, so one person is unlikely to meet it.

## 2027-01-09, at d7054b5 (where the review above didn't look)

**One bug found,** on the released site in Chromium. Slabs are numbered as in a save.

### Bug: asking again on the same game can give a different hint, which often loses more words

**Input.** Open Still Sound 1225 with nothing saved, and drag these words:

- Reindeer: BREW 4 9 14 13, PARENTS 17 16 20 21 24 25 26, and TISSUE 25 22 26 31 37 42.
- Bear: AREA 2 8 14 15, ERR 10 9 8, LAW 7 6 11, and AMP 6 12 17.

Press Hint. It offers "Call Reindeer back", which loses 3 words. Press Escape, and then Hint again.

**The right answer** is the same offer. README.md says "The same game always gets the same hint", and
that a hint offers whichever way back it finds that loses the fewest words. Its exception is for a
plan's words, which include your own "as far as that hint kept them", and the first hint kept none
of Reindeer's. That offer is sound: taking it and following the hints gets everyone over.

**What it did.** The second hint offers "Take back 5 words", which are TISSUE and all four of Bear's.
A third says the same, so the cheaper offer has gone. It also happens if, in place of Escape, you
reload, press a slab, or take the offer and Undo it.

**It can go the other way too.** On The Jaws 1274, with nothing saved:

- Reindeer: LINER 1 7 12 16 19, EAST 25 31 36 39, and AMPLE 42 45 51 52 58.
- Bear: SHIVER 3 9 14 13 16 19, EAT 25 31 37, and GENTLE 40 44 48 47 52 57.
- Wolf: BEGAN 0 6 11 15 18.

Hint says that it can't find a way, and offers "Take back 1 word". After Escape, Hint starts the word
ARE, and leads everyone over with nothing taken back.

**How often.** In the 900 games of slow/hint_misses.stet, 11 of the 1,988 hints that go back changed
when asked again, and the page did the same in all 11. Eight of the 318 call backs became a way back
that loses one or two more words. The other three hints lost one word fewer.

### What else was tried, and held up

- Drags that end outside the window, or meet Escape, a right click or a resize.
- Caps Lock, French and Russian keys, the browser's own shortcuts, a held ? or Enter, keys behind
  the dialogs, and Enter after a dialog closes.
- The browser's Back with each dialog open, 60 quick Backs and Forwards over four games, a page
  that's open past midnight, and storage that's blocked, which the page warns of.
- The letters and numbers drawn on the canvas, which matched the screen reader's list after each of
  42 bursts of words, call backs and Undos. Nine replays by Watch added under 0.5 MB of memory.
- The ending, the dialogs and the messages at 11 window sizes, from 320 by 256 up. Every button
  could be reached.
- The word list, against a few hundred common words, and the plurals of the everyday ones.

### For the owner to decide

1. **A drag passes over a slab that it can't use without saying so, and letting go walks what's
   left.** On Still Sound 9, drag LEARN for Bear through 1 0 6 5 11. The R is too thin, and Bear
   walks LEAN. On Still Sound 20, TRACTOR on 0 5 6 11 16 20 23 walks TRACT. Tapping those slabs says
   which is too thin, and typing TRACTOR walks nothing. The word bar does show the shorter word
   during the drag, and Undo takes it back.
2. **Enter and Backspace do nothing while Shift is held,** though letters do. Someone who holds it
   to type GRIT in capitals has to let go to walk or correct it.
