# The Melting Crossing

The Melting Crossing is a word game that you play in a browser. You lead a hare, a fox, a wolf, a
reindeer and a bear over a bridge of lettered ice by spelling their paths. Every step thins the ice
for those still waiting, so the puzzle is who goes first and which words to spend. At the end, their
five trails are drawn over whatever is left.

**The word list's license hasn't been checked.** It comes from Vim's spelling list, so check that
before you publish the game.

## A first crossing

The game is written in Stet. To start it, you need that and Node 22.15 or later:

    stet run --watch

1. Open <http://127.0.0.1:8080/?strait=sound&bridge=1>. Bear is chosen, and there's 381 ice.
2. Type GRIT, and press Enter. Bear weighs 5 and steps on four slabs, which leaves 361.
3. Type ALTAR, and press Enter. Bear is across, Reindeer is chosen, and there are 2 words and 336
   ice.

Now get the other four over. If you're stuck, press **Hint**.

## The rules

The first four are from [the brief](SPEC.md), and the rest settle what it leaves open.

1. A slab loses exactly the traveler's weight, from 1 to 5, with each step.
2. A slab can't carry more than its remaining thickness. At 0 it sinks.
3. A word is a built-in one, is spelled through neighboring slabs, and starts next to where the last
   one ended.
4. Every bridge is built from routes that get the entire party over.
5. Slabs are hexagons. A word has 3 to 7 letters and can't use a slab twice, though a later word
   may.
6. Once a word is spent, nobody else can use it.
7. Travelers cross one at a time. A first word starts in the column by the near shore, and a word
   that ends in the last column lands its traveler.
8. Calling a traveler back to one of their words takes away that word and their later ones. The
   slabs get the ice back, and the words can be spent again. With no words left, the traveler waits
   on the near shore, and is chosen unless someone is on the ice. Otherwise they're on the ice, as
   the last to set out, and anyone else who was on it returns to the near shore and loses their
   words.

You earn a star for getting everyone across, one for using no more words than the bridge was built
from, and one for taking no hints.

## How to play

Choose a traveler, and spell a word from a gold-edged slab. You can drag through it and let go, tap
its letters and press **Walk**, or type it and press Enter.

- **Call back**, or the - key, lets you pick any walked word and applies rule 8.
- **Undo** reverses the last change.
- **Walk again**, or the = key, walks the rest of a traveler's old route after they've gone back.
- **Hint** gives two letters, and then the word. If it finds no way on, it offers a *way back*,
  which is either a call back or taking back the last few words.
- **Bridges** has three straits, each with a bridge for today and random ones.

The browser saves as you play.

## The fine points

### Spelling

- A drag can cut a corner, and going back one slab rubs out a letter. If it carries on from tapped,
  typed or hinted letters, letting go walks the whole word.
- A drag stops, and says why, at a slab that's sunk, too thin, already in the word, not touching the
  last, or an eighth. It changes no letter until it returns to the word's last slab.
- Letting go walks nothing if the drag is stopped, or if anything else has changed its slabs or its
  traveler.
- A typed letter that can't be the next step is marked as off the ice, and so are those after it, up
  to ten letters in all. Nothing can be walked until they're gone. Backspace rubs them out, and →
  leaves them. Pressing a slab, choosing a traveler, Clear, Undo and Hint drop them all, and that
  press never walks what's left.
- Choosing a heavier traveler cuts the word short at the first slab that wouldn't hold them.
- Pressing any slab that's sunk, or too thin for whoever's turn it is, says so and names the words
  that wore it.

### Going back

- Going back and walking again cost no hint or star. Nothing lowers the count of hints, not even
  starting over.
- Call back works at the ending too. It asks first, naming the words that will go and marking them
  on the trails, and agreeing clears the word being spelled. The question goes if another tab
  changes the game.
- A way back is one change. Undo can reverse the last 20 on each bridge, even after a reload, and
  past those it takes back words, last first.
- A traveler's *old route* is the words that they had just before the latest of those 20 that cost
  them any. Walk again appears on their turn if their words so far, if any, start that route slab
  for slab. It doesn't appear while that way back is the last change, while a word is being spelled
  or while a hint is showing.
- Walk again names its words, and walks them on their old slabs without asking. It stops before a
  word that's spent or else on thin ice, and says which. It doesn't appear if that leaves nothing to
  walk. Undo takes its words back one at a time. A double click or a held key walks only one route.
- **Start this bridge over**, in Bridges, can be used whenever there's anything to undo. It asks
  first, says how many words will be lost, and forgets the ways back and the hints' plan too.

### Hints

- Hints follow a *plan*, which is a whole crossing that starts with the words that the last hint
  kept. They remember it, and the last 20 ways back that they offered.
- A hint searches harder before it offers a way back. It then names the words that would go, and one
  press does it. It offers whichever way it finds that loses the fewest words. A tie goes to taking
  back, and then to the word walked latest.
- A hint never gives up words at the start of a game that follow the plan or the built-in routes,
  even if that would lose fewer.
- The same words, chosen traveler and memory always get the same hint, though a hint on other words
  may change the plan. A reload chooses whoever a hint has given letters for, until the game
  changes.

### Addresses and saves

- Each bridge has its own address, and the browser remembers your games on the last 100. A reload
  loses a half-spelled word and a hint's letters.
- An address that names no bridge opens the last game if it's half done, and otherwise today's Still
  Sound. It becomes that bridge's own once you *play on*, by changing the game or taking a hint. If
  it had a strait or a number, a message says so until you dismiss it, play on or choose a bridge.
- A save opens with its words up to the first that the rules refuse. It only counts as finished, and
  gets its ✓ in Bridges, if those get everyone across.
- A game that can't be read costs no other, even if the stored text is cut short. A message that you
  can dismiss says so on each visit, until you play on, which drops that game.

### The picture

- Once someone is across, their trail follows the far shore in front of the others, and ends at
  them. On an upright screen they're drawn smaller there, to leave it room.
- At the end, sunk slabs show their letters clearly. Point at a traveler in the list, or tap them,
  to pick out their trail.
- A walk of more than 16 hops is shown all at once, unless it ends the game. An old route of more
  than three lines scrolls.
- If the device asks for reduced motion, nothing on the canvas moves unless you press **Watch**.

## Known limits

- Enter and Backspace do nothing while Shift is held.
- Two tabs that save at the same instant can lose words, even on different bridges.
- Stet's pages are experimental, and the game has only been tried in Chromium. Nobody has checked
  how it sounds, how it works in a real screen reader, or how long a hint takes on a phone.
- A hint can miss a way on, and so send you further back than you need to go.

### How often a hint misses

slow/hint_misses.stet plays 300 random games in each strait until someone would be stranded, and
asks for a hint after each word. A slow solver then settles which words could have been kept. Of
6,710 hints, 1,987 go back. A hint first works out how many of the last words to take back, and of
those answers:

- **2 went back where everyone could still get over,** which is 0.1%.
- 23 were right to go back, but went further than they had to.
- 1,895 were exactly right, and the solver couldn't settle the other 67.

If that would lose two words or more, it then looks for a call back that loses fewer, and finds 317.
In the end the hints lose 6,035 words. For 10 of them the solver found a better call back, by 18
words in all. Each of the two searches takes up to about half a second on a desktop.

## What's proved

`stet prove` checks these for every input. They're claimed in site/src/rules, apart from the last
two.

- **The rules.** Every state of a game keeps rules 1, 2, 3, 5, 6 and 7, however it was reached. A
  word is accepted exactly when they allow it, and a refused one changes neither the ice nor the
  words. Nobody gets across without stepping in every column, and the turns run out exactly when all
  five are over.
- **The word list.** A lookup finds exactly the words in it, and each has 3 to 7 letters.
- **Entering a word.** Every allowed word can be tapped, dragged, or typed with the help of →, on
  each of its paths, and then walked. Spelling and choosing change neither the ice, the words, what
  Undo will do nor what the hints remember.
- **Typing.** Each letter is added, up to ten, Backspace removes just the last, and → changes none.
  What's walked is the whole word, so never one with a letter off the ice.
- **Dragging and pressing.** Each slab that a drag comes to ends the word, or else the drag stops
  with a reason. A stopped drag changes no slab of the word, and goes on just when it's back on the
  last one. During play, a pressed slab is called too thin just when it is.
- **Calling back** removes exactly the words that rule 8 says, and the page is given just those to
  name. Every other word stays on its slabs, and the ice, the order and the turn follow that rule.
- **Undo,** straight after a word or a way back, restores exactly the words, order and ice. Hints
  don't change what it will do, and a way back is only forgotten when there are already 20.
- **Walk again** is available just when the fine points say. It walks exactly the words that the
  page is given to name, which are the old route's next ones as far as the rules allow. It changes
  nobody else's words, and each Undo takes back one of its own. The word that stops it is the
  route's next, and is called spent just when it is.
- **Stranded.** Someone who's found to be stranded can't get across unless a word is given up.
- **Hints.** A hint's word, or its two letters, come next in a crossing that keeps the rules, starts
  with your words and gets everyone over. Once you walk or type that word, or go back as offered,
  the next hint goes on from there. If your game begins as the plan or the built-in routes do, slab
  for slab and in order, a hint never gives up that beginning, though any later word may go. The
  plan outlasts your own words, ways back, Walk again and Undo.
- **Asking again** gets the same hint after any one of these: clearing the word, pressing a slab,
  going back as offered and then Undo, or starting from what a save is given.
- **Saves.** Saved words are walked again up to the first that the rules refuse, so on the same
  bridge a real game loses none.
- **The two questions.** Starting over, and calling back to a word that you picked, only happen
  after a yes.
- **The picture** is never more than 16 hops behind the game, until everyone is over.

Apart from entering a word, no proof rules out a panic or a hang.

Two things are checked on every call instead. For rule 4, the builder walks its five routes and
starts again if they don't get everyone over, and it's proved that no bridge gets past without that.
Hints and "Stranded" check that they're working on the bridge that's being played.

## What's only tested

`stet test` checks these on examples and on random games, and runs the page in Chromium.

- **The controls.** The tests cover what each button, key and pointer does, including letting go of
  a drag, double clicks and held keys.
- **What the page says.** That takes in every sentence and question, why a drag stopped, who wore a
  slab, that a word which stops Walk again and isn't spent is on thin ice, the totals, the stars,
  the count of hints and the notes that are played.
- **The drawing.** Slabs, travelers, trails and marks are read back from the canvas by their colors,
  and trails are tried on random endings and window sizes. The tests check which letters and numbers
  are drawn, and that sunk letters stand out at the end, but not their shapes.
- **Long games.** Undo and old routes are compared with a model, through long runs of words, ways
  back and reloads.
- **The searches.** Slow solvers check that everyone who's stranded is found, that hints find a way
  on, and that they choose the way back that loses fewest. Other tests check that a hint is for the
  traveler you chose, that it follows the built-in routes in any order of travelers, and that it's
  the same after several interruptions or other hints.
- **Storage and addresses.** The tests cover writing games to the browser and reading them back,
  finding whole games in damaged text, whether a save is finished, and which bridge an address
  opens.
- **The bridges.** The tests check that the word lists are read from their files, that routes use
  everyday words, and that links and saves keep their bridges. They pin both lists, a save from the
  first release, and 465 bridges in each strait. Only slow/every_bridge.stet shows that the builder
  finishes all 299,997 bridges, and pins the rest.

## Working on it

    stet prove      # proves the claims
    stet test       # runs the tests
    stet release    # writes the site to site/dist

    stet run slow/every_bridge.stet --release    # builds and compares every bridge, in 2 minutes
    stet run slow/hint_misses.stet --release     # measures what hints miss and lose, in 3 minutes

- site/src/rules has the game, with no vars or views. Start with crossing.stet, and then play.stet,
  which has all that a player can do. Its hints are in hints.stet, which asks hint_memory.stet,
  which asks advice.stet to search. The longer proofs are in its proofs/ folder.
- site/src/scene paints the canvas.
- site/src/game.stet has the state, and the files beside it have the views and the input. The
  sentences under the word are in prompts.stet, and the page tests' helpers are in player.tests.

The page uses Stet's look, icons, dialog, toasts, shortcuts and list_keys. It leaves out tooltips,
since each control has a label, apart from the header's three icons on a phone, where nothing
hovers. It leaves out extra/undo, since Undo is one of the proved rules and works after a reload.
The words to call back to are in a dialog and not a menu, since a row for each traveler fits far
more on a phone.

The 27,972 accepted words are from Vim's American English list, less names, most abbreviations, and
some slurs and crude words. The 2,933 everyday words that bridges are built from were picked by
hand. Changing those, or the builder, changes the bridges that links and saved games lead to, and
dropping an accepted word cuts short any save that used it.
