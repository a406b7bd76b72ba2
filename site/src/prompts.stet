// All that's said under the word, about what to do next or what's wrong, and the warning in a call
// back's question. The views only show what they're given.
import ./rules/crossing { Crossing, Move }
import ./rules/dictionary { longest_word, shortest_word }
import ./rules/draft { Obstacle, slabs_sunk, verdict }
import ./rules/party { Traveler }
import ./rules/play { Notice }
import ./rules/rewalk { Rewalk }
import ./rules/way_back { WayBack, words_lost }

pub data Prompt {
  // What Walk again would walk. This comes first.
  old_route: Text? = none,
  sentence: Text,
  is_bad_news: Bool = false,
  // This comes last, on a button that goes back as a hint says.
  way_back_label: Text? = none,
}

pub fn prompt(
  crossing: Crossing,
  draft: Move,
  off_ice: [Char],
  notice: Notice?,
  rewalk: Rewalk?,
  stranded: [Traveler],
) -> Prompt {
  said = match notice {
    some(given) => answer(crossing, draft, given, stranded)
    none if off_ice.first() is some(letter) => bad_news(explain_off_ice(crossing, draft, letter))
    none => progress(crossing, draft, stranded)
  }

  Prompt { ..said, old_route: rewalk.map(it => name_rewalk(crossing, it)) }
}

// Once everyone is over, there's only something to say of a sunk slab that's been pressed.
pub fn ending_prompt(crossing: Crossing, notice: Notice?) -> Text? {
  some(:refused_press(:too_thin(slab))) = notice else return none
  explain_thin(crossing, none, slab, says_who_wore: true)
}

fn plain(sentence: Str) -> Prompt { Prompt { sentence } }
fn bad_news(sentence: Str) -> Prompt { Prompt { sentence, is_bad_news: true } }

fn answer(crossing: Crossing, draft: Move, notice: Notice, stranded: [Traveler]) -> Prompt {
  word = crossing.bridge.word(draft.path)
  match notice {
    :refused_press(obstacle) => bad_news(explain(crossing, draft, obstacle, says_who_wore: true))
    :stopped_drag(obstacle) => bad_news(explain(crossing, draft, obstacle))
    :not_a_word if word.size < shortest_word =>
      bad_news("A word needs {shortest_word} letters or more.")
    :not_a_word => bad_news("{word} isn’t in the word list.")
    :unavailable(traveler) if crossing.is_across(traveler) =>
      bad_news("{traveler.title} is already across.")
    :unavailable(_) =>
      bad_news("{draft.traveler.title} has to get across first, or go back by Undo or Call back.")
    :hinted_start(letters) => plain("Try a word of {letters} letters. Ask again for the rest.")
    :hinted_word => plain("Everyone can still get across if you walk this.")
    :hinted_way_back(way) => Prompt {
      sentence: "The hints can’t find a way from here. "
        + "Going back loses {name_words(crossing, words_lost(crossing, way))}.",
      is_bad_news: true,
      way_back_label: way_back_label(crossing, way),
    }
    :has_other_paths =>
      plain("{progress(crossing, draft, stranded).sentence} Press → for another path.")
  }
}

fn way_back_label(crossing: Crossing, way: WayBack) -> Text {
  match way {
    :take_back(place) => "Take back {(crossing.moves.size - place).with_noun("word", "words")}"
    :call_back(place) => "Call {crossing.moves[place].traveler.title} back"
  }
}

// The words that Walk again will walk, and then the one that stops it.
fn name_rewalk(crossing: Crossing, rewalk: Rewalk) -> Text {
  words = rewalk.words.map(move => crossing.bridge.word(move.path))
  route = "{rewalk.words[0].traveler.title}’s old route: {listed(words, " and ")}."
  stop = rewalk.stopped_by else return route
  reason = if stop.is_spent { "which has been spent" } else { "whose ice is too thin" }
  "{route} It stops before {crossing.bridge.word(stop.word.path)}, {reason}."
}

// Why this letter, which was typed after the draft's, is off the ice.
fn explain_off_ice(crossing: Crossing, draft: Move, letter: Char) -> Text {
  if draft.path.size == longest_word { return explain(crossing, draft, :too_long) }
  "There’s no {letter} that {draft.traveler.title} can step on next."
}

fn progress(crossing: Crossing, draft: Move, stranded: [Traveler]) -> Prompt {
  word = crossing.bridge.word(draft.path)
  match verdict(crossing, draft) {
    :empty if stranded.last() is some(heaviest) => bad_news(
      "No chain of words is left that gets {heaviest.title} across. "
        + "Undo, call someone back, or take a hint."
    )
    :empty => plain(invitation(crossing, draft))
    :unfinished => plain("Keep spelling.")
    :dead_end => plain("No word in the list starts with {word}.")
    :spent => plain("{word} has been spent. Each word works once.")
    :ready => plain(forecast(crossing, draft))
  }
}

fn invitation(crossing: Crossing, draft: Move) -> Text {
  title = draft.traveler.title
  if crossing.moves.is_empty() {
    return "Get all five across. Drag or type a word for {title}, from a gold-edged slab. "
      + "Each step thins the ice by {draft.traveler.weight}."
  }

  if crossing.walker() is not none { return "Start the next word on a slab beside {title}." }
  "Spell a word for {title}, starting on a slab by the shore."
}

// What walking this word would do.
fn forecast(crossing: Crossing, draft: Move) -> Text {
  sunk = slabs_sunk(crossing, draft)
  cost = "Takes {draft.traveler.weight} from each slab"
  sinking = if sunk > 0 { ", and sinks {sunk}" } else { "" }
  landing = if crossing.bridge.lands(draft.path) {
    " {draft.traveler.title} gets across!"
  } else {
    ""
  }

  "{cost}{sinking}.{landing}"
}

fn explain(
  crossing: Crossing,
  draft: Move,
  obstacle: Obstacle,
  says_who_wore: Bool = false,
) -> Text {
  title = draft.traveler.title
  match obstacle {
    :out_of_reach if crossing.walker() is none =>
      "A first word starts by the shore where {title} is waiting."
    :out_of_reach => "Each word starts next to where the last one ended."
    :repeated => "A word can’t use a slab twice."
    :not_adjacent => "Each letter has to touch the one before it."
    :too_long => "A word has {longest_word} letters at most."
    :too_thin(slab) => explain_thin(crossing, draft.traveler, slab, says_who_wore: says_who_wore)
  }
}

// `turn` is none at the ending, where no slab is too thin unless it has sunk.
fn explain_thin(crossing: Crossing, turn: Traveler?, slab: Int, says_who_wore: Bool) -> Text {
  why = if crossing.ice[slab] > 0 and turn is some(traveler) {
    "That slab has {crossing.ice[slab]} left, and {traveler.title} weighs {traveler.weight}."
  } else {
    "That slab has sunk."
  }

  if says_who_wore { "{why} {who_wore(crossing, slab)}" } else { why }
}

fn who_wore(crossing: Crossing, slab: Int) -> Text {
  moves = crossing.moves_over(slab)
  if moves.is_empty() { return "Nobody has stepped there." }
  "Worn by {name_words(crossing, moves)}."
}

// The first of the words that a call back loses is the one that was picked.
pub fn call_back_warning(crossing: Crossing, lost: [Move]) -> Text {
  warning = "You’ll lose {name_words(crossing, lost)}."
  other = lost.first_where(it => it.traveler != lost[0].traveler) else return warning
  "{warning} They cross one at a time, so {other.traveler.title} returns to the near shore."
}

// As in "Bear’s GRIT and ALTAR, and Wolf’s WEASEL".
fn name_words(crossing: Crossing, moves: [Move]) -> Text {
  var travelers = moves.map(move => move.traveler)
  travelers.dedup_by(it => it)
  groups = travelers.map(traveler => {
    words = moves.filter(it => it.traveler == traveler).map(it => crossing.bridge.word(it.path))
    "{traveler.title}’s {listed(words, " and ")}"
  })

  listed(groups, if moves.size > groups.size { ", and " } else { " and " })
}

fn listed(items: [Text], before_last: Str) -> Text {
  if items.size < 2 { return items.join("") }
  items[..items.size - 1].join(", ") + before_last + items[items.size - 1]
}
