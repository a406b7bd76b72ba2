// Paints one frame, from the back to the front.
import browser
import ../rules/crossing { Crossing, Move }
import ../rules/draft { obstacle }
import ../rules/party { Traveler }
import ./figures { Figure, draw_figure, draw_weight, full_size, small_size, stance }
import ./layout { Layout }
import ./motion { Hop, Motion, Splash, hops_of }
import ./point { Point }
import ./scenery { draw_scenery, draw_snowfall }
import ./shapes { Pen, stroke, trace_line }
import ./shores { far_berth, far_size, near_berth }
import ./slabs { Role, SlabLook, draw_lettering, draw_slab }
import ./splashes { draw_loss, draw_wash }
import ./trails { draw_trail, mark_trail }

pub data Scene {
  layout: Layout,
  crossing: Crossing,
  draft: Move?,
  motion: Motion,
  // Whose trail is picked out from the rest.
  spotlight: Traveler?,
  // The words that are about to go, which are always the end of a trail.
  marked: List<Move> = [],
  // This is in seconds, and only moves the weather.
  time: F64,
}

pub fn Scene.paint(self, pen: Pen) {
  pen.line_cap = :round
  pen.line_join = :round
  looks = @slab_looks()
  draw_scenery(pen, @layout, @time)
  for (center, splash) in @splashes() { draw_wash(pen, @layout, center, splash) }
  for look in looks { draw_slab(pen, @layout, look) }
  @draw_trails(pen)
  @draw_marks(pen)
  @draw_draft(pen)
  for look in looks { draw_lettering(pen, @layout, look) }
  @draw_party(pen)
  for (center, splash) in @splashes() { draw_loss(pen, @layout, center, splash) }
  draw_snowfall(pen, @layout, @time)
}

fn Scene.center(self, slab: Int) -> Point { @layout.center(@crossing.bridge, slab) }

fn Scene.splashes(self) -> List<(Point, Splash)> {
  @motion.splashes.filter_map(splash => splash.hop.slab.map(slab => (@center(slab), splash)))
}

// These are in the order in which they overlap.
fn Scene.slab_looks(self) -> List<SlabLook> {
  ice = @motion.ice(@crossing)
  has_caught_up = @motion.has_caught_up(@crossing)
  looks = @crossing.bridge.all_slabs().map(slab => SlabLook {
    slab,
    center: @center(slab),
    letter: @crossing.bridge.slabs[slab].letter,
    thickness: ice[slab],
    role: @role(slab, ice[slab], has_caught_up),
    is_ending: @draft is none,
  })

  looks.sorted_by(look => look.center.y)
}

fn Scene.role(self, slab: Int, thickness: Int, has_caught_up: Bool) -> Role {
  draft = @draft else return :plain
  if draft.path.has(slab) { return :spelled(@crossing.ice[slab] - draft.traveler.weight) }
  if thickness < draft.traveler.weight { return :too_thin }
  if has_caught_up and obstacle(@crossing, draft, slab) is none { :next } else { :plain }
}

// Trails are faint while there are words to find, and all five stand out at the end.
fn Scene.draw_trails(self, pen: Pen) {
  for traveler in Traveler.all.sorted_by(it => it == @spotlight) {
    boldness = match @spotlight {
      _ if not @marked.is_empty() => 0.0
      some(picked) => if picked == traveler { 1.0 } else { 0.0 }
      none if @draft?.traveler == traveler => 0.4
      none => @motion.finale
    }

    draw_trail(pen, @layout, @crossing, @motion.journey(@crossing, traveler).done, boldness)
  }
}

fn Scene.draw_marks(self, pen: Pen) {
  for traveler in Traveler.all.filter(it => @marked.any(move => move.traveler == it)) {
    kept = @crossing.moves.filter(move => move.traveler == traveler and not @marked.has(move))
    hops = hops_of(@crossing).filter(hop => hop.traveler == traveler)
    mark_trail(pen, @layout, @crossing, hops, kept.sum(move => Int(move.path.size)))
  }
}

// Short planks join the letters, so that their order can be seen without covering them.
fn Scene.draw_draft(self, pen: Pen) {
  draft = @draft else return
  for i in 1..draft.path.size {
    (from, to) = (@center(draft.path[i - 1]), @center(draft.path[i]))
    trace_line(pen, [from.toward(to, 0.42), from.toward(to, 0.58)])
    stroke(pen, "#e8920c", 0.22 * @layout.radius)
  }
}

fn Scene.draw_party(self, pen: Pen) {
  for figure in Traveler.all.map(it => @figure(it)).sorted_by(it => it.foot.y) {
    draw_figure(pen, @layout, figure)
    if @crossing.is_waiting(figure.traveler) { draw_weight(pen, @layout, figure) }
  }
}

fn Scene.figure(self, traveler: Traveler) -> Figure {
  journey = @motion.journey(@crossing, traveler)
  resting = if journey.done.last() is some(hop) {
    @figure_after(hop)
  } else {
    is_chosen = @draft?.traveler == traveler and @crossing.is_waiting(traveler)
    Figure { traveler, foot: near_berth(@layout, traveler), size: full_size, is_chosen }
  }

  hop = journey.underway else return resting
  resting.leaping_to(@figure_after(hop), @motion.flight)
}

fn Scene.figure_after(self, hop: Hop) -> Figure {
  traveler = hop.traveler
  if hop.slab is some(slab) {
    return Figure { traveler, foot: stance(@layout, @center(slab)), size: small_size }
  }

  foot = far_berth(@layout, @crossing, traveler) else panic("a hop ashore is a landing")
  Figure { traveler, foot, size: far_size(@layout) }
}
