import ../rules/puzzle { BridgeName, build }
import ../rules/strait { Strait }

test "every slab fits on the canvas, and is found where it's drawn" {
  bridge = build(BridgeName { strait: each(Strait.all), number: 1 }).bridge()
  (width, height) = each((980.0, 640.0), (390.0, 560.0), (600.0, 600.0), (2000.0, 300.0))
  layout = Layout(bridge, width, height)
  margin = 0.8 * layout.radius
  for slab in bridge.all_slabs() {
    center = layout.center(bridge, slab)
    expect margin < center.x < width - margin
    expect layout.horizon + margin < center.y < height - margin
    expect layout.slab_at(bridge, center + Point { x: 0.7 * layout.radius }, 1.0) == slab
  }

  expect layout.slab_at(bridge, layout.ashore(:near, 2.0, 0.0), 1.0) is none
}

test "slabs are drawn side by side just when the rules call them neighbors" {
  bridge = build(BridgeName { strait: :jaws, number: 1 }).bridge()
  layout = Layout(bridge, each(400.0, 1200.0), 700.0)
  for a in bridge.all_slabs() {
    for b in 0..a {
      apart = (layout.center(bridge, a) - layout.center(bridge, b)).length()
      expect (apart < 2.0 * layout.radius) == bridge.are_neighbors(a, b)
    }
  }
}
