// The games that this browser remembers. Only moves are kept, and they're walked again under the
// rules before they're used, so a damaged save can't break a game.
import json { Json }
import storage
import ./rules/advice { Offer }
import ./rules/crossing { Move }
import ./rules/history { SavedCallBack }
import ./rules/puzzle { BridgeName }

const most_games = 100

pub data SavedGame {
  name: BridgeName,
  moves: List<Move>,
  hints: u32,
  is_complete: Bool,
  // The crossing that the last hint came from, which a new search might not find again.
  plan: List<Move> = [],
  call_backs: List<SavedCallBack> = [],
  offers: List<Offer> = [],
}

SavedGame is Json

pub fn SavedGame.is_finished(self) -> Bool { @is_complete }

// The latest to be played is last.
data Saves { games: List<SavedGame> = [] }
Saves is Json

live saves = storage.slot("melting-crossing", Saves {}, from_text: read_saves)

fn read_saves(text: Str) -> Saves? { json.try_decode<Saves>(text) }

pub fn find(name: BridgeName) -> SavedGame? {
  @saves.value.games.first_where(it => it.name == name)
}

// The last bridge that was played, if it was left half done.
pub fn unfinished() -> BridgeName? {
  last = try @saves.value.games.last()
  if last.is_finished() or last.moves.is_empty() { none } else { last.name }
}

pub fn keep(game: SavedGame) {
  @saves.change(it => {
    others = it.games.filter(other => other.name != game.name)
    it.games = others.last_items(most_games - 1) + [game]
  })
}
