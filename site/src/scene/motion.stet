// The rules take a word all at once, and the picture catches up a hop at a time. It never holds the
// player up, since what's shown is worked out from the crossing and from how far it has got.
import ../rules/crossing { Crossing }
import ../rules/party { Traveler }

const hops_a_second = 5.5
const finale_seconds = 2.0
pub const splash_seconds = 1.1

// This is enough for two of the longest words, each with a hop ashore.
const most_hops_behind = 16

// A hop lands on a slab, or on the far shore if that's none. `letter` is its place in its word.
pub data Hop { traveler: Traveler, slab: Int?, letter: Int }

pub fn hops_of(crossing: Crossing) -> List<Hop> {
  var hops = List<Hop>()
  for move in crossing.moves {
    traveler = move.traveler
    for letter, slab in move.path { hops.push(Hop { traveler, slab, letter }) }
    if crossing.bridge.lands(move.path) {
      hops.push(Hop { traveler, slab: none, letter: move.path.size })
    }
  }

  hops
}

// What's left of a landing: rings on the water, and the weight that the slab lost.
pub data Splash { hop: Hop, has_sunk: Bool, age: F64 = 0.0 }

pub type Motion {
  // How many hops have been shown, and what share of the next one.
  pub readonly landed: Size = 0,
  pub readonly flight: F64 = 0.0,
  // The crossing's hops, as they were in the last frame.
  hops: List<Hop> = [],
  pub readonly splashes: List<Splash> = [],
  // This rises from 0 to 1 once everyone is over.
  pub readonly finale: F64 = 0.0,
}

// The picture with nothing left to catch up on.
pub fn Motion.settled(crossing: Crossing) -> Motion {
  hops = hops_of(crossing)
  Motion { landed: hops.size, hops, finale: if crossing.is_complete() { 1.0 } else { 0.0 } }
}

// The picture before anyone had set out.
pub fn Motion.rewound() -> Motion { Motion { finale: 1.0 } }

// Returns the landings that happened in this time.
pub fn Motion.advance(edit self, crossing: Crossing, seconds: F64) -> List<Splash> {
  // While there are words to find, the ice that's shown is under three seconds out of date.
  claim crossing.is_complete() or 0 <= hops_of(crossing).size - @landed <= 16

  for edit splash in @splashes { splash.age += seconds }
  @splashes.retain(splash => splash.age < splash_seconds)
  @finale = if crossing.is_complete() { min(@finale + seconds / finale_seconds, 1.0) } else { 0.0 }

  hops = hops_of(crossing)
  behind = hops.size - @landed

  // Undo and calling back may remove hops that have been shown, or put them in another order.
  is_rewritten = behind < 0 or not hops.starts_with(@hops.first_items(@landed))
  if is_rewritten or (behind > most_hops_behind and not crossing.is_complete()) {
    self = Motion.settled(crossing)
  }

  @hops = copy hops
  @flight += seconds * hops_a_second
  var landings = List<Splash>()
  while @flight >= 1.0 and @landed < hops.size {
    hop = hops[@landed]
    @flight -= 1.0
    @landed += 1
    landings.push(Splash { hop, has_sunk: hop.slab is some(slab) and @ice(crossing)[slab] == 0 })
  }

  if @landed == hops.size { @flight = 0.0 }
  @splashes.extend(landings)
  landings
}

pub fn Motion.has_caught_up(self, crossing: Crossing) -> Bool { @landed >= hops_of(crossing).size }

// Each slab's thickness, with the hops that haven't been shown yet given back.
pub fn Motion.ice(self, crossing: Crossing) -> List<Int> {
  var ice = copy crossing.ice
  for i, hop in hops_of(crossing) {
    if i >= @landed and hop.slab is some(slab) { ice[slab] += hop.traveler.weight }
  }

  ice
}

// The hops of this traveler's that have been shown, and the one that they're in the middle of.
pub data Journey { done: List<Hop>, underway: Hop? }

pub fn Motion.journey(self, crossing: Crossing, traveler: Traveler) -> Journey {
  hops = hops_of(crossing)
  Journey {
    done: hops.first_items(@landed).filter(hop => hop.traveler == traveler),
    underway: if hops.get(@landed)?.traveler == traveler { hops[@landed] } else { none },
  }
}
