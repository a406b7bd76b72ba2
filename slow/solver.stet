// Settles whether everyone can still get over, as a yardstick for the hints. It shares only the
// atlas with their search, and unlike that it can show that there's no way.
import /site/src/rules/atlas { Atlas, Spelling, first_slabs }
import /site/src/rules/crossing { Crossing, Move, replay }
import /site/src/rules/party { Traveler }

pub type Outlook = crossable | hopeless | unsettled

const most_cases = 3000
const pricing_rounds = 20

// In each case that's tried, some travelers have to do without something.
type Loss = slab(Int) | word(Text) | path(List<Int>)
data Ban { walker: Int, loss: Loss }

// `words` has those that start on each slab.
data Walker { traveler: Traveler, starts: List<Int>, words: List<List<Spelling>> }
data Step { walker: Int, weight: Int, word: Spelling }

// `prices` has one for each slab.
data Case { walkers: List<Walker>, prices: List<Int> }

// It looks for routes, and if those clash, it tries each way for one of them to give up what they
// clash over. Any real crossing fits one of those cases.
pub fn outlook(atlas: Atlas, crossing: Crossing) -> Outlook {
  walkers = Traveler.all.reversed()
    .filter(it => not crossing.is_across(it))
    .map(traveler => Walker {
      traveler,
      starts: first_slabs(crossing, traveler),
      words: atlas.open_words(crossing, traveler),
    })

  var cases: List<Case> = [Case { walkers, prices: List.filled(crossing.ice.size, 10) }]
  for _ in 0..most_cases {
    var case = cases.pop() else return :hopeless
    if case.is_priced_out(atlas, crossing.ice) { continue }
    steps = case.routes(atlas, crossing.ice)
    bans = clash(steps, crossing.ice, case.prices) else {
      moves =
        steps.map(step => Move { traveler: walkers[step.walker].traveler, path: step.word.path })
      in_turn = moves.sorted_by(move => crossing.is_waiting(move.traveler))
      if replay(crossing.bridge, crossing.moves + in_turn).is_complete() { return :crossable }
      panic("routes that don't clash keep the rules")
    }

    for ban in reverse bans { cases.push(case.without(ban)) }
  }

  :unsettled
}

// If at some prices even the cheapest routes wear away more than all of the ice is worth, then no
// routes fit on it. This looks for such prices, by raising those of the slabs that are overloaded.
fn Case.is_priced_out(edit self, atlas: Atlas, ice: [Int]) -> Bool {
  for _ in 0..pricing_rounds {
    var left = ice.list()
    for walker in @walkers {
      route = cheapest(atlas, walker, word => word.path.sum(it => @prices[it])) else return true
      for word in route {
        for slab in word.path { left[slab] -= walker.traveler.weight }
      }
    }

    if atlas.bridge.all_slabs().sum(slab => left[slab] * @prices[slab]) < 0 { return true }
    for slab, edit price in @prices { price = max(price - 3 * left[slab], 0) }
  }

  false
}

// Each traveler in turn takes a cheap route, and shuns what those before them have used up.
fn Case.routes(self, atlas: Atlas, ice: [Int]) -> List<Step> {
  var left = ice.list(), steps = List<Step>()
  for i, walker in @walkers {
    weight = walker.traveler.weight
    route = cheapest(atlas, walker, word => {
      clashes =
        word.path.count(it => left[it] < weight) + steps.count(it => it.word.word == word.word)
      1 + word.path.sum(it => @prices[it]) + 30 * clashes
    })

    for word in route else panic("someone with no route is priced out") {
      for slab in word.path { left[slab] -= weight }
      steps.push(Step { walker: i, weight, word })
    }
  }

  steps
}

fn cheapest(atlas: Atlas, walker: Walker, price: fn(Spelling) -> Int) -> List<Spelling>? {
  // The far shore counts as one more slab. `ways` has where each was reached from, and by what.
  shore = walker.words.size
  var costs = List.filled(shore + 1, Int.max_value()), to_try = copy walker.starts
  var ways = List.filled(shore + 1, (-1, 0))
  onward = atlas.bridge.all_slabs().map(end => {
    if atlas.bridge.is_by_far_shore(end) { [shore] } else { copy atlas.neighbors[end] }
  })

  for start in to_try { costs[start] = 0 }
  while to_try.find_min_by(slab => costs[slab]) is some(place) {
    from = to_try.swap_remove(place)
    if from == shore { break }
    for i, word in walker.words[from] {
      cost = costs[from] + price(word)
      for to in onward[word.end()] {
        if cost >= costs[to] { continue }
        if not to_try.has(to) { to_try.push(to) }
        costs[to] = cost
        ways[to] = (from, i)
      }
    }
  }

  var route = List<Spelling>(), way = ways[shore]
  while way.0 >= 0 {
    route.insert(0, walker.words[way.0][way.1])
    way = ways[way.0]
  }

  if route.is_empty() { none } else { route }
}

// Bans of which any real crossing keeps at least one, or none if the steps don't clash.
fn clash(steps: [Step], ice: [Int], prices: [Int]) -> List<Ban>? {
  var narrow: List<Ban>? = none
  for slab in List.filled_by(ice.size, it => it).sorted_by(it => -prices[it]) {
    over = steps.filter(step => step.word.path.has(slab))
    var once_each = copy over
    once_each.dedup_by(step => step.walker)
    if too_heavy(once_each, ice[slab]) is some(heavy) {
      return heavy.map(step => Ban { walker: step.walker, loss: :slab(slab) })
    }

    if too_heavy(over, ice[slab]) is some(heavy) { narrow = heavy.map(ban_on_path) }
  }

  for i, step in steps {
    other = steps[..i].first_where(it => it.word.word == step.word.word) else continue
    if other.walker != step.walker {
      return [other, step].map(it => Ban { walker: it.walker, loss: :word(it.word.word) })
    }

    narrow = [other, step].map(ban_on_path)
  }

  narrow
}

fn ban_on_path(step: Step) -> Ban { Ban { walker: step.walker, loss: :path(step.word.path) } }

// The first few steps that together are more than a slab can carry.
fn too_heavy(steps: [Step], thickness: Int) -> List<Step>? {
  for count in 1..=steps.size {
    if steps[..count].sum(step => step.weight) > thickness { return steps[..count] }
  }

  none
}

fn Case.without(self, ban: Ban) -> Case {
  var case = self
  for edit words in case.walkers[ban.walker].words {
    words.retain(word => match ban.loss {
      :slab(slab) => not word.path.has(slab)
      :word(letters) => word.word != letters
      :path(path) => word.path != path
    })
  }

  case
}
