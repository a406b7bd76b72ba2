@import "stet/look";

@palette { color: #5ec8e8; gray: cool }

:root {
  --radius: 10px;
  --font-sans: ui-rounded, "Avenir Next", "Segoe UI", system-ui, sans-serif;
  --font-heading: "Iowan Old Style", "Palatino Linotype", Palatino, Georgia, serif;
  --night: #081226;
  --panel: #0e1d38;
  --edge: #22395e;
  --frost: #e6f2fc;
  --haze: #9db6d4;
  --lamp: #ffd682;
}

body { margin: 0; background: var(--night); }

.game {
  display: grid;
  grid-template:
    "header header" auto
    "stage party" minmax(15rem, 1fr)
    "dock party" auto / minmax(0, 1fr) 17.5rem;
  height: 100dvh;
  color: var(--frost);
  background: var(--night);
}

.game > header {
  grid-area: header;
  display: flex;
  gap: 0.25rem;
  align-items: center;
  padding: 0.5rem 1rem;
  border-bottom: 1px solid var(--edge);
}
.game hgroup { display: flex; flex: 1; flex-wrap: wrap; gap: 0 1rem; align-items: baseline; }
.game h1 { margin: 0; font-size: 1.45rem; font-weight: 600; white-space: nowrap; }
.bridge-name { margin: 0; color: var(--haze); }

/* The canvas is out of the flow, so that its own size never feeds back into the grid's. */
.stage { grid-area: stage; position: relative; }
.stage canvas { position: absolute; inset: 0; width: 100%; height: 100%; touch-action: none; }
.stage canvas:focus-visible { outline: 2px solid var(--edge); outline-offset: -2px; }

.dock {
  grid-area: dock;
  position: relative;
  display: flex;
  gap: 0.5rem 1rem;
  align-items: center;
  min-height: 6.25rem;
  padding: 0.65rem 1rem 0.4rem;
  background: var(--panel);
  border-top: 1px solid var(--edge);
  --word-height: 2.4rem;
  --prompt-size: 0.95rem;
}
.spelling { flex: 1; min-width: 0; }
.controls { display: flex; gap: 0.5rem; }
.controls button { min-height: 2.75rem; color: var(--frost); background: #1c3560; }
.controls button:hover:enabled { background: #27467c; }
.controls button.primary { font-weight: 700; color: #3d2600; background: var(--lamp); }
.controls button.primary:hover:enabled { background: #ffe5ad; }
.controls button:disabled { color: var(--haze); background: #162a4d; opacity: 0.55; }

.word { display: flex; flex: none; gap: 0.25rem; height: var(--word-height); margin: 0 0 0.25rem; }
.word:empty { flex: initial; overflow: hidden; }
.word span, .word:empty::before {
  display: grid;
  place-items: center;
  width: 2.2rem;
  min-width: 0;
  font-size: 1.35rem;
  font-weight: 700;
  color: #10294a;
  background: #cfe6f5;
  border-radius: 7px;
}
.word:empty::before { content: ""; background: none; border: 2px dashed var(--edge); }
.word.ready span { color: #3d2600; background: var(--lamp); }
.word span.off-ice { font-size: 1.1rem; color: #ffb9a8; background: none; border: 2px dashed #ff7a5c; }

/* The height is fixed, so that a longer sentence never moves the slabs under a finger. One that
   names many words takes an empty word's room, and then rises over the edge of the picture. */
.dock:not(.ending) .spelling {
  display: flex;
  flex-direction: column;
  justify-content: flex-end;
  height: calc(var(--word-height) + 0.25rem + 2.5 * var(--prompt-size));
}
.word, .prompt { background: var(--panel); box-shadow: 0 0 0 0.25rem var(--panel); }
.prompt { flex: none; min-height: 2.5em; margin: 0; font-size: var(--prompt-size); line-height: 1.25; color: var(--haze); }
.ending .prompt { position: absolute; inset: auto 0 100%; min-height: 0; padding: 0.2rem 1rem; color: var(--frost); box-shadow: none; }
.prompt .link { font-weight: 700; color: var(--lamp); text-decoration: underline; }
.prompt.refused { color: #ffb9a8; }

/* Walk again is only offered while the word is empty, so it has the word's room. A route that's too
   long for that scrolls, and doesn't cover the slabs. */
.with-rewalk { position: relative; padding-left: 4.25rem; }
.with-rewalk .word { display: none; }
.walk-again { position: absolute; bottom: 0.25rem; left: 0; width: 3.75rem; height: 3.25rem; padding: 0; font-size: 0.9rem; font-weight: 700; line-height: 1.1; white-space: normal; color: #3d2600; background: var(--lamp); }
.walk-again:hover { background: #ffe5ad; }
#old-route { display: block; max-height: 4.4em; overflow-y: auto; color: var(--lamp); }

.party {
  grid-area: party;
  display: flex;
  flex-direction: column;
  gap: 0.75rem;
  padding: 0.75rem;
  overflow-y: auto;
  border-left: 1px solid var(--edge);
}
.party ul { display: grid; gap: 0.5rem; margin: 0; padding: 0; list-style: none; }

.traveler {
  display: grid;
  grid-template:
    "portrait name whereabouts" auto
    "portrait weight weight" auto
    "portrait words words" 1fr / 3.25rem 1fr auto;
  gap: 0 0.65rem;
  align-items: baseline;
  width: 100%;
  min-height: 5rem;
  padding: 0.55rem 0.7rem 0.55rem 0.55rem;
  text-align: left;
  line-height: 1.3;
  background: var(--panel);
  border: 1px solid var(--edge);
  border-radius: 12px;
  transition: background 150ms, border-color 150ms;
}
.traveler:hover { background: #14294b; }
.traveler[aria-pressed="true"] { background: #19325a; border-color: var(--trail); }
.portrait { grid-area: portrait; align-self: center; width: 100%; }
.name { grid-area: name; font-weight: 700; }
.weight { grid-area: weight; font-size: 0.85rem; color: var(--haze); }
.whereabouts { grid-area: whereabouts; font-size: 0.8rem; color: var(--haze); }
.whereabouts.stranded { font-weight: 700; color: #ffb9a8; }
.words {
  grid-area: words;
  font-size: 0.78rem;
  font-weight: 700;
  color: color-mix(in srgb, var(--trail), white 25%);
}

.tally { display: grid; gap: 0.35rem; margin: auto 0 0; padding: 0 0.35rem 0.25rem; }
.tally div { display: flex; align-items: baseline; justify-content: space-between; }
.tally dt { font-size: 0.9rem; color: var(--haze); }
.tally dd { margin: 0; font-size: 1.15rem; font-weight: 700; font-variant-numeric: tabular-nums; }
.tally small { font-size: 0.8rem; font-weight: 400; color: var(--haze); }

.ending h2 { margin: 0 0 0.2rem; font-size: 1.6rem; color: var(--lamp); }
.stars { display: flex; flex-wrap: wrap; gap: 0.2rem 1rem; margin: 0; padding: 0; list-style: none; }
.stars li { display: flex; gap: 0.3rem; align-items: center; color: #7189a8; }
.stars li.earned { color: var(--frost); }
.stars .earned svg { color: var(--lamp); fill: currentColor; }

.game .toasts { --toasts-inset: auto 18.5rem 7rem auto; }
.game .toast { color: var(--frost); background: #1c3560; border-color: var(--edge); }

.game dialog { width: min(37rem, 100vw - 1.5rem); max-width: none; color: var(--frost); background: var(--panel); border: 1px solid var(--edge); }
.game dialog h2 { margin: 0; font-size: 1.5rem; }
.game dialog footer { justify-content: space-between; }

.game dialog.confirm { width: min(26rem, 100vw - 1.5rem); }
.game dialog.confirm p { margin-top: 0.5rem; font-size: 1rem; color: var(--haze); }
.confirm-buttons button { min-height: 2.75rem; }

/* The question about a call back takes the word bar's place, and leaves the marked trails in sight. */
.game.calling-back dialog.confirm {
  display: grid;
  grid-template: "title buttons" auto "detail buttons" 1fr / 1fr auto;
  gap: 0.2rem 1rem;
  width: 100%;
  min-height: var(--dock-height, 6.25rem);
  margin: auto 0 0;
  padding: 0.65rem 1rem;
  border-width: 2px 0 0;
  border-color: var(--lamp);
  border-radius: 0;
}
.game.calling-back dialog.confirm::backdrop { background: none; backdrop-filter: none; }
.game.calling-back dialog.confirm h2 { grid-area: title; font-size: 1.2rem; }
.game.calling-back dialog.confirm p { grid-area: detail; margin: 0; line-height: 1.25; color: var(--frost); }
.game.calling-back .confirm-buttons { grid-area: buttons; align-self: center; margin: 0; }

.walked p { margin: 0.25rem 0 0; color: var(--haze); }
.walked ul { margin: 0.5rem 0; padding: 0; list-style: none; }
.walked li {
  display: grid;
  grid-template: "portrait name words" / 2.25rem 4.75rem 1fr;
  gap: 0 0.5rem;
  align-items: center;
  margin: 0;
  padding: 0.4rem 0;
  border-bottom: 1px solid var(--edge);
}
.walked li div { display: flex; flex-wrap: wrap; gap: 0.35rem; }
.walked li button { min-height: 2.75rem; font-weight: 700; color: color-mix(in srgb, var(--trail), white 45%); background: #1c3560; }
.walked li button:hover { background: #27467c; }

.picker ul { margin: 0.5rem 0; padding: 0; list-style: none; }
.picker li { display: flex; flex-wrap: wrap; gap: 0.5rem 1rem; align-items: center; padding: 0.8rem 0; border-bottom: 1px solid var(--edge); }
.picker li > div:first-of-type { display: grid; flex: 1 1 9rem; }
.picker svg { width: 5.5rem; fill: #bfe3f6; }
.picker small { color: var(--haze); }

.help h2:focus { outline: none; }
.help ol { display: grid; gap: 0.55rem; margin: 1rem 0; padding-left: 1.4rem; }
.help b { color: var(--lamp); }
.help p { color: var(--haze); }
.lineup { display: flex; justify-content: space-evenly; margin: 0.75rem 0 0; padding: 0; list-style: none; }
.lineup li { display: grid; justify-items: center; margin: 0; font-size: 0.8rem; color: var(--haze); }
.lineup .portrait { grid-area: auto; width: 3rem; }

/* Five buttons only leave room for the prompt if their icons go on top. */
@media (max-width: 75rem) {
  .with-rewalk .prompt { font-size: 0.8rem; }
  .dock .controls { gap: 0.35rem; }
  .dock .controls button { flex-direction: column; gap: 0.1rem; min-width: 3.5rem; padding: 0.2rem 0.45rem; font-size: 0.8rem; line-height: 1.1; white-space: nowrap; }
  .ending .controls button.primary { width: min-content; white-space: normal; }
}

/* On a small screen the bridge and the word fill the window, and the party list comes below them. */
@media (max-width: 60rem), (max-height: 30rem) {
  .game {
    grid-template:
      "header" 3rem
      "stage" max(13rem, 100dvh - 3rem - var(--dock-height))
      "dock" minmax(var(--dock-height), auto)
      "party" auto / minmax(0, 1fr);
    height: auto;
    --dock-height: 5.75rem;
  }
  .game > header { padding: 0 0.25rem 0 0.75rem; }
  .dock { min-height: 0; padding: 0.5rem 0.75rem 0.25rem; --word-height: 2rem; }
  .game .toasts { --toasts-inset: 3.5rem 0.75rem auto auto; }
  .party { border: 0; }
  .party ul { grid-template-columns: repeat(auto-fill, minmax(15rem, 1fr)); }
  .tally { order: -1; }
}

@media (max-width: 42rem) {
  .game { --dock-height: 8.5rem; }
  .game hgroup { display: grid; }
  .game h1 { font-size: 1.1rem; line-height: 1.2; }
  .game .bridge-name { font-size: 0.75rem; }
  .game > header button { min-height: 2.75rem; padding-inline: 0.7rem; }
  .game > header button span { position: absolute; width: 1px; overflow: hidden; clip-path: inset(50%); }

  .dock { display: grid; gap: 0.2rem; padding-bottom: 0.5rem; --prompt-size: 0.8rem; }
  .dock .controls button { flex: 1; min-width: auto; padding-inline: 0.2rem; }
  .game.calling-back dialog.confirm { grid-template: "title" auto "detail" 1fr "buttons" auto / 1fr; padding: 0.5rem 0.75rem; }
  .game.calling-back dialog.confirm p { font-size: 0.85rem; }
  .ending h2 { font-size: 1.3rem; }
  .stars { gap: 0.2rem 0.7rem; font-size: 0.85rem; }
}
