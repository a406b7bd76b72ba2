import test_tabs { css, open_tab, wait }
import ./rules/puzzle { BridgeName, build }
import ./scene/layout { Layout }

test "the canvas has pale ice wherever there's a slab, and dark sea beside the narrows"
    with test_tabs {
  tab = open_tab("/")
  wait(100ms)
  bridge = build(BridgeName { strait: :sound, number: 1 }).bridge()
  box = tab.bounding_box(css("canvas"))
  layout = Layout(bridge, box.width, box.height)
  for slab in bridge.all_slabs() {
    center = layout.center(bridge, slab)
    expect tab.color_at(css("canvas"), center.x + 0.5 * layout.radius, center.y).b > 160
  }

  sea = layout.at(layout.span / 2.0, 5.0)
  expect tab.color_at(css("canvas"), sea.x, sea.y).r < 60
}
