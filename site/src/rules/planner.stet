// Looks for routes for everyone who isn't over yet. The travelers take turns to choose their
// cheapest route, and any slab or word that they fight over gets dearer, until they stop fighting.
// This may miss routes that exist, and advice.stet checks the ones that it finds.
import random { Rng }
import ./atlas { Atlas, Spelling, first_slabs }
import ./crossing { Crossing, Move }
import ./party { Traveler }

// The first rounds favor everyday words, and are usually enough. Those after them have steeper
// prices, and go on for as long as the hint has patience.
const quick_rounds = 40

// This takes about half a second in a desktop browser.
const full_patience = 1_500_000

// A long game has many call backs to try, so there's a limit that counts the quick rounds too.
const most_priced_for_call_backs = 1_100_000

// `words` is how many more one hint may price after the quick rounds, over all of its searches, and
// `priced` is how many it has in any round. They aren't times, so the same game always gets the
// same hint.
pub type Patience { words: Size, priced: Int = 0 }

pub fn Patience.new() -> Patience { Patience { words: full_patience } }

pub fn Patience.for_call_backs() -> Patience { Patience { words: full_patience / 3 } }

pub fn Patience.allows_a_call_back(self) -> Bool { @priced < most_priced_for_call_backs }

// A rare word makes a poor hint, so it's only used to get out of trouble.
const everyday_price = 10
const rare_price = 45
const crowding_price = 15
const price_rise = 4

// These are for the steep prices.
const crowding_factor = 3
const word_toll_factor = 10

type Route { traveler: Traveler, words: List<Spelling> }

// What's been added to the prices of the slabs and words that were fought over in earlier rounds.
type Tolls { slabs: List<Int>, words: Map<Text, Int> = Map() }

pub fn find_routes(atlas: Atlas, crossing: Crossing, edit patience: Patience) -> List<Move>? {
  travelers = Traveler.all.reversed().filter(traveler => not crossing.is_across(traveler))
  open_words = travelers.map(traveler => atlas.open_words(crossing, traveler))
  var routes = travelers.map(traveler => Route { traveler, words: [] })
  var tolls = Tolls { slabs: List.filled(crossing.ice.size, 0) }
  var rng = random.new(0)

  // A search only gets a quarter of what's left. It may be hopeless, and then the hint has to try
  // again with fewer of the player's words.
  round_cost = 1 + open_words.sum(by_slab => by_slab.size + by_slab.sum(words => words.size))
  for round in 0..quick_rounds + patience.words / 4 / round_cost {
    patience.priced += round_cost
    if round >= quick_rounds { patience.words -= round_cost }
    for i, traveler in travelers {
      routes[i].words = []
      prices = if round < quick_rounds {
        prices_for(traveler, crossing, routes, tolls)
      } else {
        steep_prices_for(traveler, crossing, routes, tolls, edit rng)
      }

      routes[i].words = try cheapest_route(atlas, crossing, traveler, open_words[i], prices)
    }

    if not tolls.raise(crossing, routes) {
      return routes.flat_map(route => {
        route.words.map(word => Move { traveler: route.traveler, path: word.path })
      })
    }
  }

  none
}

// How thick each slab would be after these routes. It's below zero where they ask too much.
fn ice_after(crossing: Crossing, routes: [Route]) -> List<Int> {
  var ice = copy crossing.ice
  for route in routes {
    for word in route.words {
      for slab in word.path { ice[slab] -= route.traveler.weight }
    }
  }

  ice
}

// The tolls, and more for whatever the other routes have already taken.
fn prices_for(traveler: Traveler, crossing: Crossing, others: [Route], tolls: Tolls) -> Tolls {
  var prices = tolls
  for slab, left in ice_after(crossing, others) {
    if left < traveler.weight { prices.slabs[slab] += crowding_price }
  }

  for route in others {
    for word in route.words { prices.words.get_or_insert(word.word, 0) += crowding_price }
  }

  prices
}

// Here a slab costs more for a heavier traveler, and crowding multiplies a toll, so that it still
// counts when the tolls are high. The jitter shakes travelers out of taking turns to give way.
fn steep_prices_for(
  traveler: Traveler,
  crossing: Crossing,
  others: [Route],
  tolls: Tolls,
  edit rng: Rng,
) -> Tolls {
  var prices = tolls
  for slab, left in ice_after(crossing, others) {
    crowding = if left < traveler.weight { crowding_factor } else { 1 }
    jitter = rng.between(4, 8)
    prices.slabs[slab] = (price_rise + tolls.slabs[slab]) * traveler.weight * crowding * jitter
  }

  for _, edit price in prices.words { price *= word_toll_factor }
  for route in others {
    for word in route.words { prices.words.get_or_insert(word.word, 0) *= crowding_factor }
  }

  prices
}

// Returns false if the routes have nothing to fight over.
fn Tolls.raise(edit self, crossing: Crossing, routes: [Route]) -> Bool {
  var was_raised = false, used = Set<Text>()
  for slab, left in ice_after(crossing, routes) {
    if left >= 0 { continue }
    @slabs[slab] += price_rise
    was_raised = true
  }

  for word in routes.flat_map(route => route.words) {
    if used.add(word.word) { continue }
    @words.get_or_insert(word.word, 0) += price_rise
    was_raised = true
  }

  was_raised
}

fn Tolls.price(self, word: Spelling) -> Int {
  base = if word.is_everyday { everyday_price } else { rare_price }
  base + (@words.get(word.word) else 0) + word.path.sum(slab => @slabs[slab])
}

data Chain { words: List<Spelling> = [], price: Int = 0 }

// This is Dijkstra's search. `chains` has the cheapest known way to start a word on each slab.
fn cheapest_route(
  atlas: Atlas,
  crossing: Crossing,
  traveler: Traveler,
  open_words: [List<Spelling>],
  prices: Tolls,
) -> List<Spelling>? {
  var chains = Map.of(first_slabs(crossing, traveler), slab => (slab, Chain {}))
  var settled = Set<Int>(), best: Chain? = none
  while chains.keys().min_by(slab => chains[slab].price) is some(start) {
    chain = chains.swap_remove(start) else panic("the slab is one of the keys")
    _ = settled.add(start)
    for word in open_words[start] {
      price = chain.price + prices.price(word)
      if crossing.bridge.lands(word.path) {
        if is_cheaper(price, best) { best = Chain { words: chain.words + [word], price } }
        continue
      }

      for next in atlas.neighbors[word.end()] {
        if not settled.has(next) and is_cheaper(price, chains.get(next)) {
          chains[next] = Chain { words: chain.words + [word], price }
        }
      }
    }
  }

  best?.words
}

fn is_cheaper(price: Int, rival: read Chain?) -> Bool {
  chain = rival else return true
  price < chain.price
}
