import ../rules/samples { after, coats, hot, move, stand }

fn scene(crossing: Crossing, draft: Move) -> Scene {
  layout = Layout(crossing.bridge, 900.0, 600.0)
  Scene { layout, crossing, draft, motion: Motion.settled(crossing), spotlight: none, time: 0.0 }
}

test "each slab is drawn with its own letter and thickness, and what it is to the traveler" {
  looks = scene(after([move(:bear, stand)]), move(:reindeer, [1, 4]))
    .slab_looks()
    .sorted_by(it => it.slab)
  expect looks.map(it => it.letter) == "SCHTOEARNTDES".bytes
  expect looks.map(it => it.thickness) == [4, 9, 9, 10, 9, 6, 3, 2, 10, 5, 4, 9, 9]
  expect looks[..8].map(it => it.role)
    == [:plain, :spelled(5), :next, :next, :spelled(5), :plain, :too_thin, :too_thin]
}

test "each traveler is drawn where they are" {
  shown = scene(after([move(:bear, stand), move(:wolf, coats), move(:fox, hot)]), move(:fox, []))
  (bear, wolf) = (shown.figure(:bear).foot, shown.figure(:wolf).foot)
  expect shown.figure(:hare).foot.x < shown.center(0).x - shown.layout.radius
  expect (shown.figure(:fox).foot - shown.center(3)).length() < 0.7 * shown.layout.radius

  // The bear landed from the top slab, and the wolf from the bottom one.
  expect min(bear.x, wolf.x) > shown.center(10).x + shown.layout.radius and bear.y < wolf.y
}
