// Measures how often a hint takes back good words, and how many words hints lose, for README.md.
import parallel
import /site/src/rules/puzzle { BridgeName }
import /site/src/rules/strait { Strait }
import ./grading { Grade, grades, losses }

// These are the bridges that are played in each strait.
const first_number = 1001
const bridges_played = 300

fn main() {
  for strait in Strait.all {
    names = List.filled_by(bridges_played, i => BridgeName { strait, number: first_number + i })
    all = parallel.map(names, grades).flat_map(game => game)
    counts = Grade.all.map(grade => "{all.count(it => it == grade)} {grade.name.replace("_", " ")}")
    Console.print("{strait.title}: of {all.size} hints, {counts.join(", ")}.")

    back = parallel.map(names, losses).flat_map(game => game)
    Console.print(
      "  Words lost: {back.sum(it => it.before)} without call backs, and {back.sum(it => it.after)} "
        + "with them, by {back.count(it => it.after < it.before)} call backs. The solver betters "
        + "{back.count(it => it.fewest < it.after)} of {back.size}, and loses {back.sum(it => it.fewest)}."
    )
  }
}
