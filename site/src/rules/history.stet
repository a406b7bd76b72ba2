// The call backs that Undo can reverse. A hint's taking back of words counts as one too.
import ./crossing { Crossing, Move, replay }
import ./party { Traveler }

const most_call_backs = 20

// `kept` is how many words it left. It's the last change whenever the game has that many again,
// since any words that are walked after it have to be undone first.
data CallBack { before: Crossing, kept: Size }

// The latest is last.
pub type History { call_backs: List<CallBack> }
  claim @call_backs.size <= 20
  claim every i in 1..@call_backs.size { @call_backs[i - 1].leads_to(@call_backs[i].before) }

spec fn CallBack.leads_to(self, later: Crossing) -> Bool {
  @before.bridge == later.bridge and @kept <= later.moves.size
}

// Whether this can be the history of a game that has come to `now`.
pub spec fn History.leads_to(self, now: Crossing) -> Bool {
  if @call_backs.last() is some(latest) { latest.leads_to(now) }
}

// The crossing from before the last change, if that was a call back.
pub spec fn History.before_call_back(self, now: Crossing) -> Crossing? {
  latest = try @call_backs.last()
  if latest.kept == now.moves.size { latest.before } else { none }
}

// Whether this has one more call back, and has forgotten none but the oldest of 20.
pub spec fn History.adds_one_to(self, earlier: History) -> Bool {
  @call_backs.size > 0 and @call_backs[..@call_backs.size - 1] == earlier.call_backs.last_items(19)
}

// Whether a word of this traveler's isn't among those that the call back at `i` left.
spec fn History.costs(self, i: Int, traveler: Traveler, now: Crossing) -> Bool {
  later = if i == @call_backs.size - 1 { now } else { @call_backs[i + 1].before }
  any move in @call_backs[i].before.moves {
    move.traveler == traveler and not later.moves[..@call_backs[i].kept].has(move)
  }
}

pub fn History.is_empty(self) -> Bool { @call_backs.is_empty() }

pub fn History.record(edit self, before: Crossing, after: Crossing) {
  proved require @leads_to(before) and before.bridge == after.bridge
  claim @leads_to(after) and @before_call_back(after) == before and @adds_one_to(old self)

  @call_backs =
    @call_backs.last_items(most_call_backs - 1) + [CallBack { before, kept: after.moves.size }]
}

// Returns the crossing from before the last change, if that was a call back, and forgets it.
pub fn History.undo(edit self, now: Crossing) -> Crossing? {
  proved require @leads_to(now)
  claim result == (old self).before_call_back(now)
  claim if result is some(before) {
    @leads_to(before) and @call_backs == (old @call_backs)[..old @call_backs.size - 1]
  } else {
    self == old self
  }

  if @call_backs.last()?.kept != now.moves.size { return none }
  @call_backs.pop()?.before
}

// The words that a traveler had just before the latest call back that cost them any. There are none
// while that's the last change, since Undo brings them back.
pub fn History.old_route(self, now: Crossing, traveler: Traveler) -> List<Move> {
  proved require @leads_to(now)
  claim every i, call_back in @call_backs {
    if @costs(i, traveler, now)
        and every later in i + 1..@call_backs.size { not @costs(later, traveler, now) } {
      if i == @call_backs.size - 1 and @before_call_back(now) is not none {
        result.is_empty()
      } else {
        result == call_back.before.moves.filter(move => move.traveler == traveler)
      }
    }
  }

  claim result.is_empty() or any i in 0..@call_backs.size { @costs(i, traveler, now) }
  claim every move in result { move.traveler == traveler }

  latest = List.filled_by(@call_backs.size, i => i).last_where(i => {
    kept = @words_kept(i, now)
    @call_backs[i].before.route_of(traveler).any(move => not kept.has(move))
  }) else return []

  if latest == @call_backs.size - 1 and @call_backs[latest].kept == now.moves.size { return [] }
  @call_backs[latest].before.route_of(traveler)
}

// What a call back left is how the game still began at the next one, or begins now.
fn History.words_kept(self, i: Int, now: Crossing) -> List<Move> {
  later = @call_backs.get(i + 1)?.before else now
  later.moves[..@call_backs[i].kept]
}

// A browser keeps up to 2,000 of these, and rewrites them at each word. So the words that were kept
// aren't repeated: `order` has the game from before, as places in those and then in `lost`.
pub data SavedCallBack { kept: Int, lost: List<Move>, order: List<Int> }

pub fn History.to_save(self, now: Crossing) -> List<SavedCallBack> {
  List.filled_by(@call_backs.size, i => {
    kept = @words_kept(i, now)
    moves = @call_backs[i].before.moves
    lost = moves.filter(move => not kept.has(move))
    words = kept + lost
    order = moves.map(move => words.find(move) else panic("a word is kept or lost"))
    SavedCallBack { kept: kept.size, lost, order }
  })
}

// This goes back from the latest, and stops at one that's damaged or that the rules refuse.
pub fn History.from_save(saved: [SavedCallBack], now: Crossing) -> History {
  claim result.leads_to(now)

  var call_backs = List<CallBack>()
  for entry in reverse saved.last_items(most_call_backs) {
    call_back = entry.read(call_backs.first()?.before else now) else break
    call_backs.insert(0, call_back)
  }

  History { call_backs }
}

fn SavedCallBack.read(self, later: Crossing) -> CallBack? {
  if not 0 <= @kept <= later.moves.size { return none }
  words = later.moves[..@kept] + @lost
  before = replay(later.bridge, @order.filter_map(place => words.get(place)))
  is_whole = before.moves.size == @order.size and @order.size == words.size
  if is_whole { CallBack { before, kept: @kept } } else { none }
}
