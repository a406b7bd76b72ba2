// The five who have to get across.

pub type Weight = Int where 1 <= it <= 5

pub table Traveler | title: Str | weight: Weight {
  hare             | "Hare"     | 1
  fox              | "Fox"      | 2
  wolf             | "Wolf"     | 3
  reindeer         | "Reindeer" | 4
  bear             | "Bear"     | 5
}
