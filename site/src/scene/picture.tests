import random
import ../rules/atlas { Atlas }
import ../rules/bridge { Bridge, Slab }
import ../rules/crossing { replay }
import ../rules/planner { Patience, find_routes }
import ../rules/puzzle { BridgeName, build }
import ../rules/samples { after, coats, hot, move, stand }
import ../rules/strait { Strait }
import ./trails { trail_points }

fn scene(crossing: Crossing, draft: Move) -> Scene {
  layout = Layout(crossing.bridge, 900.0, 600.0)
  Scene { layout, crossing, draft, motion: Motion.settled(crossing), spotlight: none, time: 0.0 }
}

test "each slab is drawn with its own letter and thickness, and what it is to the traveler" {
  looks = scene(after([move(:bear, stand)]), move(:reindeer, [1, 4]))
    .slab_looks()
    .sorted_by(it => it.slab)
  expect looks.map(it => it.letter) == "SCHTOEARNTDES".bytes
  expect looks.map(it => it.thickness) == [4, 9, 9, 10, 9, 6, 3, 2, 10, 5, 4, 9, 9]
  expect looks[..8].map(it => it.role)
    == [:plain, :spelled(5), :next, :next, :spelled(5), :plain, :too_thin, :too_thin]
}

test "each traveler is drawn where they are" {
  shown = scene(after([move(:bear, stand), move(:wolf, coats), move(:fox, hot)]), move(:fox, []))
  (bear, wolf) = (shown.figure(:bear).foot, shown.figure(:wolf).foot)
  expect shown.figure(:hare).foot.x < shown.center(0).x - shown.layout.radius
  expect (shown.figure(:fox).foot - shown.center(3)).length() < 0.7 * shown.layout.radius

  // The bear landed from the top slab, and the wolf from the bottom one.
  expect min(bear.x, wolf.x) > shown.center(10).x + shown.layout.radius and bear.y < wolf.y
}

// The party crosses in any order, on thick ice. All but `ways_off` of the last slabs have sunk, so
// they may have to land together, and far from where there's room to stand.
fn drawn_ending(strait: Strait, ways_off: Int, edit rng: random.Rng) -> Crossing {
  built = build(BridgeName { strait, number: 1 + rng.below(1000) }).solution.bridge
  open = rng.sample(built.all_slabs().filter(it => built.is_by_far_shore(it)), ways_off)
  slabs = built.all_slabs().map(it => Slab {
    ..built.slabs[it],
    thickness: if built.is_by_far_shore(it) and not open.has(it) { 0 } else { 99 },
  })

  bridge = Bridge { ..built, slabs }
  var patience = Patience()
  found = find_routes(Atlas(bridge), Crossing(bridge), edit patience)
  moves = found else return drawn_ending(strait, ways_off, edit rng)
  order = rng.sample(Traveler.all, Traveler.all.size)
  replay(bridge, order.flat_map(traveler => moves.filter(it => it.traveler == traveler)))
}

// Whether a bold trail through this point would touch the box around a figure. Portraits are at
// most 84 units wide and 110 tall, and the patch that they stand on is 24 deep.
fn touches(layout: Layout, figure: Figure, point: Point) -> Bool {
  unit = figure.size * layout.radius * (0.0105 + 0.0008 * F64(figure.traveler.weight))
  top = if figure.traveler == :bear { 90.0 } else { 110.0 }
  (from_foot, margin) = (point - figure.foot, 0.091 * layout.radius)
  from_foot.x.abs() < 42.0 * unit + margin
    and -top * unit - margin < from_foot.y < 12.0 * unit + margin
}

test "in any ending and window, a trail ends at its traveler and keeps off other slabs and travelers" {
  set_time_limit(120s)
  var rng = random.new(each(1..=6))
  crossing = drawn_ending(each(Strait.all), each(1, 2, 5), edit rng)
  expect crossing.is_complete()
  for _ in 0..6 {
    (width, height) = (F64(rng.between(300, 2000)), F64(rng.between(200, 1500)))
    layout = Layout(crossing.bridge, width, height)
    motion = Motion.settled(crossing)
    shown = Scene { layout, crossing, draft: none, motion, spotlight: none, time: 0.0 }
    figures = Traveler.all.map(it => shown.figure(it))
    for own in figures {
      hops = motion.journey(crossing, own.traveler).done
      points = trail_points(layout, crossing, own.traveler, hops)
      expect (points[points.size - 1] - own.foot).length() < 0.4 * layout.radius
      expect own.foot.x + 0.6 * layout.radius < width and own.foot.y + 0.1 * layout.radius < height

      // These are the stretches from the last slab on.
      for i in hops.size..points.size {
        for step in 0..=40 {
          point = points[i - 1].toward(points[i], F64(step) / 40.0)
          expect figures.all(other => other == own or not touches(layout, other, point))
          under = layout.slab_at(crossing.bridge, point, 1.0)
          expect under is none or under == hops[hops.size - 2].slab
        }
      }
    }
  }
}
