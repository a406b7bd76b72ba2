// The games that this browser remembers. Only moves are kept, and they're walked again under the
// rules before they're used, so a damaged save can't break a game.
import json { Json }
import storage
import ./rules/advice { Offer }
import ./rules/bridge { Bridge }
import ./rules/crossing { Move, replay }
import ./rules/hint_memory { HintMemory, SavedHints }
import ./rules/history { SavedWayBack }
import ./rules/party { Traveler }
import ./rules/play { Play }
import ./rules/puzzle { BridgeName, build }

const most_games = 100

pub data SavedGame {
  name: BridgeName,
  moves: List<Move>,
  hints: u32,
  // This is only written for earlier releases, which need it. Ask `is_finished`.
  is_complete: Bool,
  // `plan`, `offers` and `hinted` are one SavedHints, in the places where they've always been
  // stored.
  plan: List<Move> = [],
  ways_back: List<SavedWayBack> = [],
  offers: List<Offer> = [],
  hinted: Traveler? = none,
}

SavedGame is Json { ways_back as "call_backs" }

pub fn SavedGame.new(name: BridgeName, play: Play, hints: u32) -> SavedGame {
  SavedHints { memory, hinted } = play.hints_to_save()
  SavedGame {
    name,
    moves: play.crossing.moves,
    hints,
    is_complete: play.crossing.is_complete(),
    plan: memory.plan,
    ways_back: play.history.to_save(play.crossing),
    offers: memory.offers,
    hinted,
  }
}

pub fn SavedGame.resumed(self, bridge: Bridge) -> Play {
  hints = SavedHints { memory: HintMemory { plan: @plan, offers: @offers }, hinted: @hinted }
  Play(replay(bridge, @moves), hints: hints, ways_back: @ways_back)
}

// The rules may refuse one of the words, and then the game opens without it and those after it.
pub fn SavedGame.is_finished(self) -> Bool { replay(build(@name).bridge(), @moves).is_complete() }

// The latest to be played is last.
data Saves { games: List<SavedGame> = [], is_damaged: Bool = false }
Saves is Json { skip is_damaged }

live saves = storage.slot("melting-crossing", Saves {}, from_text: read_saves)

// Whether some of what's stored couldn't be read. The next save leaves that out.
pub live is_damaged = @saves.is_unreadable or @saves.value.is_damaged

fn read_saves(text: Str) -> Saves? {
  whole = json.try_decode<Saves>(text)
  if whole?.games.is_empty() == false { return whole }
  games = games_in(text)
  if games.is_empty() { whole } else { Saves { games, is_damaged: true } }
}

// The games that are still whole, in text that may no longer be JSON. No string in a game has a
// brace, so each is whatever lies between a pair of them.
fn games_in(text: Str) -> List<SavedGame> {
  var games = List<SavedGame>(), opened = List<Int>()
  for at, byte in text.bytes {
    if byte == '{' { opened.push(at) }
    if byte == '}'
        and opened.pop() is some(start)
        and json.try_decode<SavedGame>(text[start..at + 1]) is some(game) {
      games.push(game)
    }
  }

  games
}

pub fn find(name: BridgeName) -> SavedGame? {
  @saves.value.games.first_where(it => it.name == name)
}

// The last bridge that was played, if it was left half done.
pub fn unfinished() -> BridgeName? {
  last = try @saves.value.games.last()
  if last.is_finished() or last.moves.is_empty() { none } else { last.name }
}

pub fn keep(game: SavedGame) {
  @saves.change(it => {
    others = it.games.filter(other => other.name != game.name)
    it.games = others.last_items(most_games - 1) + [game]
    it.is_damaged = false
  })
}
