// Paints one frame, from the back to the front.
import browser
import ../rules/crossing { Crossing }
import ./layout { Layout }
import ./shapes { Pen }
import ./scenery { draw_scenery, draw_snowfall }
import ./slabs { SlabLook, draw_lettering, draw_slab }

pub fn paint(pen: Pen, layout: Layout, crossing: Crossing, time: F64) {
  pen.line_cap = :round
  pen.line_join = :round
  draw_scenery(pen, layout, time)
  looks = crossing.bridge.all_slabs().map(slab => SlabLook {
    slab,
    center: layout.center(crossing.bridge, slab),
    letter: crossing.bridge.slabs[slab].letter,
    thickness: crossing.ice[slab],
  })

  for look in looks.sorted_by(it => it.center.y) { draw_slab(pen, layout, look) }
  for look in looks { draw_lettering(pen, layout, look) }
  draw_snowfall(pen, layout, time)
}
