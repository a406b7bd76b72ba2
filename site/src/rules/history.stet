// The ways back that have been taken, and that Undo can reverse. Each was a call back, or a hint's
// taking back of words.
import ./crossing { Crossing, Move, replay }
import ./party { Traveler }

const most_ways_back = 20

// `kept` is how many words it left. It's the last change whenever the game has that many again,
// since any words that are walked after it have to be undone first.
data PastWayBack { before: Crossing, kept: Size }

// The latest is last.
pub type History { ways_back: List<PastWayBack> }
  claim @ways_back.size <= 20
  claim every i in 1..@ways_back.size { @ways_back[i - 1].leads_to(@ways_back[i].before) }

spec fn PastWayBack.leads_to(self, later: Crossing) -> Bool {
  @before.bridge == later.bridge and @kept <= later.moves.size
}

// Whether this can be the history of a game that has come to `now`.
pub spec fn History.leads_to(self, now: Crossing) -> Bool {
  if @ways_back.last() is some(latest) { latest.leads_to(now) }
}

// The crossing from before the last change, if that was a way back.
pub spec fn History.before_way_back(self, now: Crossing) -> Crossing? {
  latest = try @ways_back.last()
  if latest.kept == now.moves.size { latest.before } else { none }
}

// Whether this has one more way back, and has forgotten none but the oldest of 20.
pub spec fn History.adds_one_to(self, earlier: History) -> Bool {
  @ways_back.size > 0 and @ways_back[..@ways_back.size - 1] == earlier.ways_back.last_items(19)
}

// Whether a word of this traveler's isn't among those that the way back at `i` left.
spec fn History.costs(self, i: Int, traveler: Traveler, now: Crossing) -> Bool {
  later = if i == @ways_back.size - 1 { now } else { @ways_back[i + 1].before }
  any move in @ways_back[i].before.moves {
    move.traveler == traveler and not later.moves[..@ways_back[i].kept].has(move)
  }
}

pub fn History.is_empty(self) -> Bool { @ways_back.is_empty() }

pub fn History.record(edit self, before: Crossing, after: Crossing) {
  proved require @leads_to(before) and before.bridge == after.bridge
  claim @leads_to(after) and @before_way_back(after) == before and @adds_one_to(old self)

  @ways_back =
    @ways_back.last_items(most_ways_back - 1) + [PastWayBack { before, kept: after.moves.size }]
}

// Returns the crossing from before the last change, if that was a way back, and forgets it.
pub fn History.undo(edit self, now: Crossing) -> Crossing? {
  proved require @leads_to(now)
  claim result == (old self).before_way_back(now)
  claim if result is some(before) {
    @leads_to(before) and @ways_back == (old @ways_back)[..old @ways_back.size - 1]
  } else {
    self == old self
  }

  if @ways_back.last()?.kept != now.moves.size { return none }
  @ways_back.pop()?.before
}

// The words that a traveler had just before the latest way back that cost them any. There are none
// while that's the last change, since Undo brings them back.
pub fn History.old_route(self, now: Crossing, traveler: Traveler) -> List<Move> {
  proved require @leads_to(now)
  claim every i, way_back in @ways_back {
    if @costs(i, traveler, now)
        and every later in i + 1..@ways_back.size { not @costs(later, traveler, now) } {
      if i == @ways_back.size - 1 and @before_way_back(now) is not none {
        result.is_empty()
      } else {
        result == way_back.before.moves.filter(move => move.traveler == traveler)
      }
    }
  }

  claim result.is_empty() or any i in 0..@ways_back.size { @costs(i, traveler, now) }
  claim every move in result { move.traveler == traveler }

  latest = List.filled_by(@ways_back.size, i => i).last_where(i => {
    kept = @words_kept(i, now)
    @ways_back[i].before.route_of(traveler).any(move => not kept.has(move))
  }) else return []

  if latest == @ways_back.size - 1 and @ways_back[latest].kept == now.moves.size { return [] }
  @ways_back[latest].before.route_of(traveler)
}

// What a way back left is how the game still began at the next one, or begins now.
fn History.words_kept(self, i: Int, now: Crossing) -> List<Move> {
  later = @ways_back.get(i + 1)?.before else now
  later.moves[..@ways_back[i].kept]
}

// A browser keeps up to 2,000 of these, and rewrites them at each word. So the words that were kept
// aren't repeated: `order` has the game from before, as places in those and then in `lost`.
pub data SavedWayBack { kept: Int, lost: List<Move>, order: List<Int> }

pub fn History.to_save(self, now: Crossing) -> List<SavedWayBack> {
  List.filled_by(@ways_back.size, i => {
    kept = @words_kept(i, now)
    moves = @ways_back[i].before.moves
    lost = moves.filter(move => not kept.has(move))
    words = kept + lost
    order = moves.map(move => words.find(move) else panic("a word is kept or lost"))
    SavedWayBack { kept: kept.size, lost, order }
  })
}

// This goes back from the latest, and stops at one that's damaged or that the rules refuse.
pub fn History.from_save(saved: [SavedWayBack], now: Crossing) -> History {
  claim result.leads_to(now)

  var ways_back = List<PastWayBack>()
  for entry in reverse saved.last_items(most_ways_back) {
    way_back = entry.read(ways_back.first()?.before else now) else break
    ways_back.insert(0, way_back)
  }

  History { ways_back }
}

fn SavedWayBack.read(self, later: Crossing) -> PastWayBack? {
  if not 0 <= @kept <= later.moves.size { return none }
  words = later.moves[..@kept] + @lost
  before = replay(later.bridge, @order.filter_map(place => words.get(place)))
  is_whole = before.moves.size == @order.size and @order.size == words.size
  if is_whole { PastWayBack { before, kept: @kept } } else { none }
}
