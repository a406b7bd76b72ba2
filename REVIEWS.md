# Reviews

## 2027-01-09, at 2fd7ed9 (after Walk again)

**No bug found.** All of this was tried on the released site, in Chromium:

- 10,000 random steps in 69 games, on all three straits, against a separate model of the rules:
  words, call backs, Undo, hints and their ways back, Walk again and reloads. The saved words, the
  ice left and the offer matched at each step. That took in 1,700 offers, 200 of them cut short,
  and games with all 20 call backs kept.
- Double clicks and double taps on Walk again at eight window sizes, in play and into the ending.
  A held Enter, Space, = by Shift, and = behind each dialog.
- Offers of up to 29 words at 15 window sizes, where none hid a slab's middle. Hints on games of up
  to 68 words, which took a second at most.
- Saves with odd call backs or a bad plan, 100 games with 20 call backs each, and full storage, which
  the page warns of. Two tabs, Back after another tab had played, odd addresses and three time zones.
- slow/hint_misses.stet, which gives README.md's figures.

**For the owner to decide.** These are gaps that README.md names, or that lie in what it calls only
tested.

1. **Nothing checks that a hint's plan is kept once you walk a word of your own.** The promise that
   a hint never gives up words that followed the last plan depends on that. The program does keep
   it. But a copy that forgot the plan at such a word passed all 179 claims and 192 tests.
2. **A hint can send you back when you needn't go.** On Gray Reach 1221, Reindeer walks MARE on
   4 11 5 12, and MARINE on 18 11 10 16 22 27. Hint offers "Take back 1 word", and costs the star,
   though slow/grading.stet shows that everyone can still get over.
3. **Two quick presses of = walk two routes,** where a double click walks one. In the ticket's case
   2, with Bear chosen, two presses 120 ms apart finish the game before Hare's offer can be read. It
   takes three Undos to get Hare back.
4. **A route that's cut short leaves its traveler on the ice,** which is README.md's open question.
   On Still Sound 1, Bear walks GRIT and ALTAR, and is called back to the start. Wolf crosses by
   2 8 13 18 and ALTAR. Walk again then walks just GRIT, as it says, and nobody else can go until
   Bear is over or goes back.
5. **One unreadable game hides all the saved games, without a word.** With the finished Still Sound 1
   saved beside a game that has `"hints":-1`, or with the stored text cut short, Still Sound 1 opens
   with no words. The old text is kept under `melting-crossing.unread`, but the page can't get it
   back. It took editing the storage by hand.
6. **Two tabs that save at the same instant can lose words,** even on different bridges. A script
   that played both at once lost words in all four tries. Taking turns lost none, even with no
   pause, so one person is unlikely to meet it.
