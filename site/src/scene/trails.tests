import ../rules/samples { after, coats, hot, move }
import ./motion { hops_of }

test "a trail runs from shore to shore over just the slabs that were stepped on" {
  traveler = each(Traveler.all)
  crossing = after([move(traveler, coats)])
  layout = Layout(crossing.bridge, each(400.0, 1200.0), 700.0)
  points = trail_points(layout, crossing, traveler, hops_of(crossing))
  slabs = points.map(point => layout.slab_at(crossing.bridge, point, 0.5))
  expect slabs == [none, 1, 4, 6, 9, 12, none, none, none]
}

test "a trail that's half walked ends under the traveler" {
  crossing = after([move(:bear, hot)])
  layout = Layout(crossing.bridge, 1200.0, 700.0)
  points = trail_points(layout, crossing, :bear, hops_of(crossing))
  expect points.map(point => layout.slab_at(crossing.bridge, point, 0.5)) == [none, 2, 4, 3]
}
