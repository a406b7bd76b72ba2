// Paints one frame, from the back to the front.
import browser
import ../rules/crossing { Crossing, Move }
import ../rules/draft { obstacle }
import ../rules/party { Traveler }
import ./figures { Figure, berth, draw_figure, draw_weight, stance }
import ./layout { Layout }
import ./scenery { draw_scenery, draw_snowfall }
import ./shapes { Pen, stroke, trace_line }
import ./slabs { Role, SlabLook, draw_lettering, draw_slab }

// `time` is in seconds, and only moves the weather.
pub data Scene { crossing: Crossing, draft: Move?, time: F64 }

pub fn Scene.paint(self, pen: Pen, layout: Layout) {
  pen.line_cap = :round
  pen.line_join = :round
  draw_scenery(pen, layout, @time)
  looks = @crossing.bridge.all_slabs().map(slab => @look(layout, slab))
  for look in looks.sorted_by(it => it.center.y) { draw_slab(pen, layout, look) }
  @draw_draft(pen, layout)
  for look in looks { draw_lettering(pen, layout, look) }
  @draw_party(pen, layout)
  draw_snowfall(pen, layout, @time)
}

fn Scene.look(self, layout: Layout, slab: Int) -> SlabLook {
  SlabLook {
    slab,
    center: layout.center(@crossing.bridge, slab),
    letter: @crossing.bridge.slabs[slab].letter,
    thickness: @crossing.ice[slab],
    role: @role(slab),
  }
}

fn Scene.role(self, slab: Int) -> Role {
  draft = @draft else return :plain
  if draft.path.has(slab) { return :spelled(@crossing.ice[slab] - draft.traveler.weight) }
  if not @crossing.can_carry(slab, draft.traveler) { return :too_thin }
  if obstacle(@crossing, draft, slab) is none { :next } else { :plain }
}

// Short planks join the letters, so that their order can be seen without covering them.
fn Scene.draw_draft(self, pen: Pen, layout: Layout) {
  draft = @draft else return
  centers = draft.path.map(slab => layout.center(@crossing.bridge, slab))
  for i in 1..centers.size {
    (from, to) = (centers[i - 1], centers[i])
    trace_line(pen, [from.toward(to, 0.42), from.toward(to, 0.58)])
    stroke(pen, "#e8920c", 0.22 * layout.radius)
  }
}

fn Scene.draw_party(self, pen: Pen, layout: Layout) {
  for figure in Traveler.all.map(it => @figure(layout, it)).sorted_by(it => it.foot.y) {
    draw_figure(pen, layout, figure)
    if @crossing.is_waiting(figure.traveler) { draw_weight(pen, layout, figure) }
  }
}

fn Scene.figure(self, layout: Layout, traveler: Traveler) -> Figure {
  if @crossing.walker() is some(walker) and walker.traveler == traveler {
    foot = stance(layout, layout.center(@crossing.bridge, walker.slab))
    return Figure { traveler, foot, size: 0.8, is_chosen: false }
  }

  foot = berth(layout, if @crossing.is_across(traveler) { :far } else { :near }, traveler)
  Figure { traveler, foot, size: 1.0, is_chosen: @draft?.traveler == traveler }
}
