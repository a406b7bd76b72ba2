// Lays the party's routes over blank ice, lettering the slabs as it goes. Nothing here is trusted:
// puzzle.stet walks the routes under the real rules before a bridge is played.
import random { Rng }
import ./bridge { Cell }
import ./crossing { Move }
import ./dictionary { everyday_words }
import ./party { Traveler }

// Each word of a route is the best of this many that fit.
const words_compared = 24
const most_words_in_a_route = 5

pub type Sketch {
  cells: List<Cell>,
  last_column: Int,
  // For each slab, its neighbors that are no closer to the near shore.
  onward: List<List<Int>>,
  pub readonly letters: List<u8?>,
  pub readonly moves: List<Move> = [],
  unused_words: List<Text>,
}

pub fn Sketch.new(cells: [Cell], letters: [u8?], edit rng: Rng) -> Sketch {
  var unused_words = copy everyday_words()
  rng.shuffle(edit unused_words)
  Sketch {
    cells,
    last_column: cells.last()?.column else panic("a bridge has slabs"),
    onward: cells.map(
      from => slabs_where(cells, to => from.touches(to) and to.column >= from.column)
    ),
    letters,
    unused_words,
  }
}

fn slabs_where(cells: [Cell], is_wanted: fn(Cell) -> Bool) -> List<Int> {
  List.filled_by(cells.size, slab => slab).filter(slab => is_wanted(cells[slab]))
}

// Returns false at a dead end, which leaves the sketch with half a route.
pub fn Sketch.add_route(edit self, traveler: Traveler, edit rng: Rng) -> Bool {
  var starts = slabs_where(@cells, cell => cell.column == 0), trail = List<Int>()
  for _ in 0..most_words_in_a_route {
    rng.shuffle(edit starts)
    for edit slabs in @onward { rng.shuffle(edit slabs) }
    fit = @best_fit(starts, trail, rng.below(@unused_words.size)) else return false
    word = @unused_words.swap_remove(fit.word)
    for i, slab in fit.path { @letters[slab] = word[i] }
    @moves.push(Move { traveler, path: fit.path })
    trail.extend(fit.path)

    end = trail[trail.size - 1]
    if @cells[end].column == @last_column { return true }
    starts = copy @onward[end]
  }

  false
}

// `word` is a place in `unused_words`.
data Fit { word: Int, path: List<Int> }

fn Sketch.best_fit(self, starts: [Int], trail: [Int], first_word: Int) -> Fit? {
  var fits = List<Fit>(), path = List<Int>()
  for offset in 0..@unused_words.size {
    word = (first_word + offset) % @unused_words.size
    if @spell(@unused_words[word], starts, trail, edit path) {
      fits.push(Fit { word, path: replace(edit path, []) })
      if fits.size == words_compared { break }
    }
  }

  fits.max_by(fit => @merit(fit.path))
}

// Extends `path` to spell the rest of a word, over slabs that are blank or have the right letter.
fn Sketch.spell(self, word: [u8], choices: [Int], trail: [Int], edit path: List<Int>) -> Bool {
  letter = word.get(path.size) else return true
  for slab in choices {
    if (@letters[slab] else letter) != letter or path.has(slab) or trail.has(slab) { continue }
    path.push(slab)
    if @spell(word, @onward[slab], trail, edit path) { return true }
    _ = path.pop()
  }

  false
}

// A good word makes headway, and shares slabs with other routes, which leaves blanks for the rest.
fn Sketch.merit(self, path: [Int]) -> Int {
  headway = Int(@cells[path[path.size - 1]].column) - @cells[path[0]].column
  blanks_used = path.count(slab => @letters[slab] is none)
  3 * headway - 2 * blanks_used
}
