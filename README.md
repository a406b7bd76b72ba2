# The Melting Crossing

A word game on a 2D canvas. Lead a hare, a fox, a wolf, a reindeer and a bear over a bridge of
lettered ice by spelling their paths. Every step thins the ice for those still waiting, and at the
end their five trails are drawn over whatever is left.

It's written in Stet, whose pages are experimental. It has only been tried in Chromium.

    stet run --watch    # serves it at http://127.0.0.1:8080 (needs Node 22.15 or later)
    stet prove          # proves the claims
    stet test           # runs the tests, those of the page in Chromium
    stet release        # writes the site to site/dist

    stet run slow/every_bridge.stet --release    # builds and compares every bridge, in 2 minutes
    stet run slow/hint_misses.stet --release     # measures what hints miss and lose, in 3 minutes

**The word list's license hasn't been checked.** It comes from Vim's spelling list, so check that
before publishing.

## How to play

Choose a traveler, and spell a word from a gold-edged slab: drag through it and let go, tap its
letters and press **Walk**, or type it and press Enter. Chain words until one ends by the far shore.

- A drag stops at any slab that can't be the next letter: sunk, too thin, already in the word, not
  touching the last, or an eighth. The page says why, and no letter is added or rubbed out until the
  drag returns to the word's last slab. Letting go while it's stopped walks nothing, and leaves the
  letters. Otherwise, going back one slab rubs out a letter, and a drag can cut a corner.
- A drag can carry on a word that's already begun, and letting go then walks all of it. If anything
  else changes its slabs or its traveler during a drag, that drag walks nothing.
- A typed letter that can't be stepped on, or an eighth, is marked as off the ice, and so are those
  after it. The word holds ten letters, and takes no more. Nothing can be walked while one is off
  the ice. Backspace rubs them out one by one, and → leaves them. Pressing a slab, choosing a
  traveler, Clear, Undo and Hint drop them all first, though that press never walks what's left.
- Choosing a heavier traveler cuts the word short at the first slab that wouldn't hold them.
- **Call back**, or the - key, lists the walked words, during play or at the ending. Pick one, and
  its traveler goes back to just before it, as rule 8 says. The page asks first, names the words that
  will go, and marks them on the trails. Agreeing clears the word being spelled, and costs no hint
  or star. The question goes if another tab changes the game.
- **Undo** reverses the last change, whether a word or a call back, and never lowers the count of
  hints. The last 20 call backs on each bridge can be undone, after a reload too. Past those, it
  takes back words, last first.
- **Walk again**, or the = key, walks the rest of a traveler's old route, on its old slabs, with no
  question. Their old route is the words that they had just before the latest call back that cost
  them any, and a hint's way back counts as one. Only those that Undo can still reverse count, so
  old routes survive a reload, and starting over forgets them.
  - It's offered on their turn, if they have no words or just that route's first words, slab for
    slab, and the page names the words. It isn't offered while that call back is the last change,
    and it's hidden while a word is being spelled or a hint is showing.
  - It stops before a word that has since been spent, or whose ice is now too thin. The page names
    the words that will be walked, and then that one and why. If both are so, it says that it's
    spent. If there are no words before it, there's no offer.
  - It costs no hint or star, and Undo takes the words back one at a time. A double click, or a key
    that's held down, walks only one traveler's route.
  - A list of more than three lines scrolls. A walk of more than 16 hops is shown all at once, unless
    it ends the game.
- Pressing a slab that's sunk, or too thin for whoever's turn it is, says so and names the words
  that wore it, wherever it is. At the ending that goes for sunk slabs.
- **Hint** gives two letters, and then the word. If it finds no way on, it searches harder, and only
  then offers a way back: taking back the last words, or one call back. It offers whichever it finds
  that loses the fewest words. A tie goes to taking back, and then to the word walked latest. It
  names the words, one press does it, and one Undo reverses it, as one of the 20.
- The same game always gets the same hint, after Escape, a press, a reload, or taking its offer and
  Undo. A game is its words, who's chosen, and what the hints remember: their last plan, and their
  last 20 ways back. A hint on other words may change the plan. A reload chooses whoever a hint has
  given letters for, until the game changes.
- A hint never gives up the words at the start of a game that follow the last hint's plan or the
  built-in routes, even where calling one of those back would lose fewer. A plan includes your own
  words, as far as that hint kept them.
- **Bridges** has three straits, each with a bridge for today and random ones. Each bridge has its
  own address, and the browser remembers your games on the last 100.
- The bare address opens the last game if it's half done, and otherwise today's Still Sound. Once
  you change the game or take a hint, the address becomes that bridge's own, so a reload keeps it.
  A half-spelled word and a hint's letters are lost in a reload.
- A saved game that can't be read costs no other, even if the stored text is cut short. A message
  says so until you dismiss it, and on each visit until you change a game or take a hint, which
  drops the unreadable game.
- A save opens with its words up to the first that the rules refuse. It only counts as finished, for
  the bare address and the ✓ in Bridges, if those get everyone across.
- An address with a strait or a number that names no bridge opens what the bare address would. A
  message says so, until you dismiss it, change the game, take a hint or choose a bridge.
- **Start this bridge over**, in Bridges, asks first, and says how many words will be lost. It
  forgets the call backs too, so it's on offer whenever there's anything to undo.
- There's a star for getting everyone across, one for using no more words than the bridge was built
  from, and one for taking no hints. Starting a bridge over doesn't forget its hints.
- The trail of anyone who's across follows the far shore, in front of the others, and ends at them.
  On an upright screen they're drawn smaller there, to leave it room.
- At the end, sunk slabs show their letters clearly, so that each word can be followed. Point at a
  traveler in the list, or tap them, to pick out their trail.
- If the device asks for reduced motion, nothing on the canvas moves unless you press **Watch**.

## The rules

From [the brief](SPEC.md):

1. A slab loses exactly the traveler's weight, from 1 to 5, with each step.
2. A slab can't carry more than its remaining thickness. At 0 it sinks.
3. A word is a built-in one, spelled through neighboring slabs, and starts next to where the last
   one ended.
4. Every bridge is built from routes that get the entire party over.

Where the brief is silent:

5. Slabs are hexagons. A word has 3 to 7 letters and can't use a slab twice, though a later word may.
6. Once a word is spent, nobody else can use it.
7. Travelers cross one at a time. A first word starts in the column by the near shore, and a word
   that ends in the last column lands its traveler.
8. A call back takes away a word and its traveler's later words. Their slabs get the ice back, and
   the words can be spent again. With no words left, the traveler waits on the near shore, and is
   chosen unless someone is on the ice. Otherwise they're on the ice, as the last to set out, and
   anyone else who was on it returns to the near shore and loses their words.

## What's proved, and what's only tested

**Proved** (in site/src/rules, with the longer proofs in its proofs/ folder):

- **The rules.** Every state of a game keeps rules 1, 2, 3, 5, 6 and 7, including one that comes
  from a call back, Walk again, Undo or a save. A word is accepted exactly when those rules allow it,
  and one that's refused changes neither the ice nor the words. Nobody gets across without stepping
  in every column, and the turns run out exactly when all five are over.
- **Calling back** removes exactly the words that rule 8 says, and the page is given just those to
  name. Every other word stays on its slabs, and the ice is just what those words leave. The order
  and the turn go as rule 8 says. Marking the words, and passing on which one you picked, are only
  tested.
- **Undo,** straight after a word or a call back, gives exactly the words, order and ice from before
  it. Spelling, choosing and hints don't change what it will do. A new call back only pushes out an
  earlier one when there are already 20. Long runs of Undo are only tested.
- **Walk again** walks exactly the words that the page is given to name, in order and on their old
  slabs. It changes nobody else's words, and each Undo takes back one of its own. They're the next
  words of the old route, as far as the rules allow, and they're offered just when "How to play"
  above says. The word that stops them is the route's next, and is called spent just when it is.
  That the old route stays right through a long run of words, call backs and Undos is only tested.
  So are that any other such word is on thin ice, that it costs no hint, and that a double click or
  a held key walks only one route.
- **The words.** Looking one up finds exactly those in the list, and each has 3 to 7 letters. Reading
  the list from its file is only tested.
- **Saves.** Saved words are walked again up to the first that the rules refuse, so on the same
  bridge a real game loses none. Writing to the browser and reading back is only tested, and so is
  keeping call backs, old routes and what the hints remember over a reload. So are finding the whole
  games in damaged text, and whether a save counts as finished.
- **Entering a word.** From any state of a game, every word that the rules allow can be entered and
  walked on each of its paths: by tapping, by dragging, and by typing it and pressing →. Spelling,
  rubbing out and choosing a traveler change neither the ice, the words nor the hints' plan. The
  proof starts from which slab or letter was pressed. Working that out from the pointer or a key,
  and walking when a drag is let go, are only tested.
- **Thin slabs.** During play, a slab that's pressed is reported as sunk or too thin just when it
  has less than the traveler's weight, wherever it is. The sentence itself is only tested.
- **Dragging.** Each slab that a drag comes to ends the word, by being added or gone back to, or else
  the drag stops with a reason. A stopped drag changes no slab of the word, and goes on just when
  it's back on the last one. Which reason is given, and that letting go of a stopped drag walks
  nothing, are only tested.
- **Typing.** Each typed letter is added to the word, up to ten, Backspace removes just the last,
  and → changes none. What's walked is all of the word's letters and no others, so never while one
  is off the ice. Showing and marking them is only tested.
- **Stranded.** Someone who's found to be stranded can't get across, however the game goes on,
  unless a word is taken or called back. That everyone with no chain of words left is found is only
  tested, against a slow search.
- **Hints.** Each hinted word is the next in a plan, which is a crossing that keeps the rules, starts
  with your words and gets everyone over. A hint's two letters start such a word. After you walk a
  hinted word, or go back as a hint offers, the next hint goes on from there. That holds if you type
  the word yourself too, since typing keeps to the hint's slabs.
- **Asking again** gets the same word or the same way back: after clearing the word, pressing a
  slab, going back as offered and Undo, or starting from what a save holds, as a reload does. With
  more than one of those in between, or with other hints, it's only tested.
- **How far a hint sends you back.** If your game begins as the remembered plan or the built-in
  routes do, slab for slab and in order, a hint never takes or calls back that beginning. Any word
  after it may go, even one from those routes. The plan is still remembered after a word of your
  own, a call back, Walk again or Undo. Following the built-in routes with the travelers in another
  order is only tested. So are the search for a way on after your own words, and choosing the way
  back that loses fewest. The search can miss a way, so a hint may send you further back than you
  need to go. How often is measured below.
- **Starting over, and calling back to a word that you picked,** only happen once the page's question
  has been answered yes, which is claimed in app.stet. That a double click isn't a yes, and what the
  question says, are only tested.
- **The picture.** Until everyone is over, it's never more than 16 hops behind the game, which is two
  of the longest words. Turning words into hops, and painting the ice from them, are only tested.

Two gaps run through these. Apart from entering a word, no proof rules out a panic or a hang. And
apart from the two questions, the proofs stop at the rules: that each button and key does what it
should, and that the page shows what the rules give it, is only tested.

**Checked as it runs:**

- Rule 4, on every call: the builder walks its five routes under the rules, and starts again if they
  don't get everyone over. What's proved is that no bridge gets past without that. That the builder
  finishes is only tested, on all 299,997 bridges by slow/every_bridge.stet.
- That hints and "Stranded" are worked out on the bridge that's being played.

**Only tested:**

- That links and saves keep their bridges. Tests pin every slab and route of 465 bridges in each
  strait (the first 365, and a spread of the rest), both word lists, and a save from the first
  release. The other bridges are pinned by slow/every_bridge.stet, which `stet test` doesn't run.
- The use of everyday words in the built-in routes, that a hint is for the traveler you chose, the
  totals and stars, addresses, who wore a slab, the sentences on the page, the notes, and the
  drawing. The tests read slabs, travelers, trails and marks back from the canvas by their colors.
  Where trails end, and what they keep off, is tested on random endings and window sizes.
  They check the letters and numbers that are handed to it, and that sunk letters stand out at the
  end, but not their shapes.

**Neither:** how it sounds, and how it works in a real screen reader.

## How often a hint misses

slow/hint_misses.stet plays 900 random games, 300 in each strait, until someone would be stranded,
and asks for a hint after each word. A slow solver then settles which words could have been kept.
Of 6,710 hints, 1,987 go back. These are the words that they lose, before and after hints could
call a traveler back:

| Strait      | Hints that go back | Words lost before | Words lost after | Call backs |
|-------------|-------------------:|------------------:|-----------------:|-----------:|
| Still Sound |                346 |             1,121 |              818 |        116 |
| Gray Reach  |                650 |             2,091 |            1,755 |        136 |
| The Jaws    |                991 |             3,595 |            3,462 |         65 |
| **All**     |          **1,987** |         **6,807** |        **6,035** |    **317** |

For 10 of those hints the solver found a call back that loses fewer, by 18 words in all. A hint first
looks for how many of the last words to take back, which is the "before" column. In that search:

- **2 went back where everyone could still get over,** which is 0.1%.
- 23 more were right to go back, but went further than they had to.
- 1,895 were exactly right, and the solver couldn't settle the other 67.

Searching harder takes up to about half a second on a desktop, and trying call backs up to about as
long again. Only a hint that would take back two words or more tries them. No phone has been timed.

## Known limits

- Enter and Backspace do nothing while Shift is held.
- Two tabs that save at the same instant can lose words, even on different bridges.

## The code

- site/src/rules has the game, with no vars or views. Start with crossing.stet, and then
  play.stet, which has all that a player can do.
- site/src/scene paints the canvas.
- site/src/game.stet has the state, and the files beside it have the views and the input.

It uses Stet's look, icons, dialog, toasts, shortcuts and list_keys. It leaves out tooltips, since
each control has a label, apart from the header's three icons on a phone, where nothing hovers. It
leaves out extra/undo, since Undo is one of the proved rules, and works after a reload. The words to
call back to are in a dialog and not a menu, since a row for each traveler fits far more on a phone.

The 27,972 accepted words are taken from the American English spelling list that comes with Vim,
less names, most abbreviations, and some slurs and crude words. The 2,933 everyday words that bridges
are built from were picked by hand. Changing those, or the builder, changes the bridges that links
and saved games lead to, and dropping an accepted word cuts short any save that used it.
