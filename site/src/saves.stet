// The games that this browser remembers: their words, the ways back that Undo can reverse, and what
// the hints remember. No ice is stored. Words are walked again under the rules before they're used,
// and a hint checks what it remembers, so a damaged save can't break a game.
import json { Json }
import storage
import ./rules/advice { Offer }
import ./rules/bridge { Bridge }
import ./rules/crossing { Move, replay }
import ./rules/hint_memory { HintMemory, SavedHints }
import ./rules/history { SavedWayBack }
import ./rules/party { Traveler }
import ./rules/play { Play }
import ./rules/puzzle { BridgeName, build }

const most_games = 100

pub data SavedGame {
  name: BridgeName,
  moves: List<Move>,
  // How many hints have been taken.
  hints: u32,
  // This is only written for earlier releases, which need it. Ask `is_finished`.
  is_complete: Bool,
  // `plan`, `offers` and `hinted` are the parts of a SavedHints, which are stored apart.
  plan: List<Move> = [],
  ways_back: List<SavedWayBack> = [],
  offers: List<Offer> = [],
  hinted: Traveler? = none,
}

// Games that are already in browsers use this name.
SavedGame is Json { ways_back as "call_backs" }

pub fn SavedGame.new(name: BridgeName, play: Play, hints: u32) -> SavedGame {
  SavedHints { memory, hinted } = play.hints_to_save()
  SavedGame {
    name,
    moves: play.crossing.moves,
    hints,
    is_complete: play.crossing.is_complete(),
    plan: memory.plan,
    ways_back: play.history.to_save(play.crossing),
    offers: memory.offers,
    hinted,
  }
}

pub fn SavedGame.resumed(self, bridge: Bridge) -> Play {
  hints = SavedHints { memory: HintMemory { plan: @plan, offers: @offers }, hinted: @hinted }
  Play(replay(bridge, @moves), hints: hints, ways_back: @ways_back)
}

// The rules may refuse one of the words, and then the game opens without it and those after it.
pub fn SavedGame.is_finished(self) -> Bool { replay(build(@name).bridge(), @moves).is_complete() }

// The latest to be played is last. `is_salvaged` only tells how these were read.
data Saves { games: List<SavedGame> = [], is_salvaged: Bool = false }
Saves is Json { skip is_salvaged }

live saves = storage.slot("melting-crossing", Saves {}, from_text: read_saves)

// Whether some or all of what's stored couldn't be read. The next save leaves that out, and the
// slot sets the old text aside: as ".replaced" if games were salvaged from it, and otherwise as
// ".unread".
pub live is_damaged = @saves.value.is_salvaged or @saves.is_unreadable

// It's none if the text is damaged, and has no game to salvage.
fn read_saves(text: Str) -> Saves? {
  decoded = json.try_decode<Saves>(text)

  // Text that decodes with no games may be damaged too, since a misspelled "games" is just skipped.
  has_games = decoded is some(whole) and not whole.games.is_empty()
  if has_games { decoded } else { salvage(text) else decoded }
}

// The games that are still whole, in text that may no longer be JSON. No string in a game has a
// brace, so each is whatever lies between a pair of them.
fn salvage(text: Str) -> Saves? {
  var games = List<SavedGame>(), opened = List<Int>()
  for at, byte in text.bytes {
    if byte == '{' { opened.push(at) }
    if byte == '}'
        and opened.pop() is some(start)
        and json.try_decode<SavedGame>(text[start..at + 1]) is some(game) {
      games.push(game)
    }
  }

  if games.is_empty() { none } else { Saves { games, is_salvaged: true } }
}

pub fn find(name: BridgeName) -> SavedGame? {
  @saves.value.games.first_where(it => it.name == name)
}

// The last bridge that was played, if it was left half done.
pub fn unfinished() -> BridgeName? {
  last = try @saves.value.games.last()
  if last.is_finished() or last.moves.is_empty() { none } else { last.name }
}

pub fn keep(game: SavedGame) {
  @saves.change(it => {
    others = it.games.filter(other => other.name != game.name)
    it = Saves { games: others.last_items(most_games - 1) + [game] }
  })
}
