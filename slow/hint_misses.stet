// Measures how often a hint takes back good words, for README.md.
import parallel
import /site/src/rules/puzzle { BridgeName }
import /site/src/rules/strait { Strait }
import ./grading { Grade, grades }

// These are the bridges that are played in each strait.
const first_number = 1001
const bridges_played = 300

fn main() {
  for strait in Strait.all {
    games = parallel.filled_by(bridges_played, i => grades(BridgeName {
      strait,
      number: first_number + i,
    }))

    all = games.flat_map(game => game)
    counts = Grade.all.map(grade => "{all.count(it => it == grade)} {grade.name.replace("_", " ")}")
    Console.print("{strait.title}: of {all.size} hints, {counts.join(", ")}.")
  }
}
