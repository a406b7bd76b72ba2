import test_tabs { BrowserTab, TestColor, css, wait }
import ../player { layout_of, open_played }
import ../rules/crossing { Crossing }
import ../rules/puzzle { BridgeName, build }
import ../rules/strait { Strait }

with test_tabs

// A page that shows a finished crossing, with the snow standing still.
data Ending { tab: BrowserTab, crossing: Crossing, layout: Layout }

fn Ending.new(tab: BrowserTab, crossing: Crossing, width: Int, height: Int) -> Ending {
  tab.set_reduced_motion(true)
  tab.resize(width, height)
  wait(250ms)
  Ending { tab, crossing, layout: layout_of(tab, bridge: crossing.bridge) }
}

fn Ending.sunk(self) -> List<Int> {
  @crossing.bridge.all_slabs().filter(slab => @crossing.ice[slab] == 0)
}

// The pixels across a slab, at this many radii above its middle.
fn Ending.row(self, slab: Int, height: F64) -> List<TestColor> {
  middle = @layout.center(@crossing.bridge, slab).raised(height * @layout.radius)
  reach = (0.45 * @layout.radius).to_int_clamped(0, 100)
  List.filled_by(
    2 * reach + 1,
    i => @tab.color_at(css("canvas"), middle.x + F64(i - reach), middle.y),
  )
}

// No trail is either of these.
fn is_pale(color: TestColor) -> Bool { color.g > 170 and color.b > 190 }
fn is_dark(color: TestColor) -> Bool { max(color.r, max(color.g, color.b)) < 110 }

// Whether the letter is pale, with something dark between it and any trail on either side.
fn Ending.is_readable(self, slab: Int) -> Bool {
  row = @row(slab, 0.13)
  first = row.find_where(is_pale) else return false
  last = row.find_last_where(is_pale) else return false
  row[..first].last_items(3).any(is_dark) and row[last + 1..].first_items(3).any(is_dark)
}

test "at the end each sunk slab's letter can be read, and it has no ice and no thickness" {
  set_time_limit(120s)
  (width, height) = each((1280, 800), (375, 667))
  name = BridgeName { strait: :jaws, number: 8 }
  crossing = build(name).solution
  ending = Ending(open_played(name, crossing.moves), crossing, width, height)
  expect ending.sunk().size == 12
  expect ending.sunk().filter(slab => not ending.is_readable(slab)) == []
  expect ending.sunk().filter(slab => ending.row(slab, -0.41).any(is_pale)) == []
}

test "sunk letters can be read in each strait, in a small window, and with a trail picked out" {
  set_time_limit(120s)
  (strait, number, width, height) =
    each((Strait.sound, 5, 700, 360), (Strait.reach, 2, 320, 568), (Strait.jaws, 3, 390, 800))
  name = BridgeName { strait, number }
  crossing = build(name).solution
  ending = Ending(open_played(name, crossing.moves), crossing, width, height)
  expect not ending.sunk().is_empty()
  expect ending.sunk().filter(slab => not ending.is_readable(slab)) == []
  ending.tab.focus(css(".bear"))
  wait(250ms)
  expect ending.sunk().filter(slab => not ending.is_readable(slab)) == []

  // During play they're faint, so that nobody tries to spell with them.
  ending.tab.click("Undo")
  wait(250ms)
  last_word = ending.crossing.moves[ending.crossing.moves.size - 1].path
  expect not ending.sunk().any(slab => not last_word.has(slab) and ending.is_readable(slab))
}
