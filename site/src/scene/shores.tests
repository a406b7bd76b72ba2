test "the far shore has its edge, lanes, berths and forest in that order, and the cabin aside" {
  shore = each(wide, upright)
  last_lane = first_lane + 4.0 * shore.lane_gap
  expect water_edge < first_lane and last_lane < shore.far_berths < shore.far_forest
  expect water_edge + raggedness < shore.cabin_inland < shore.far_forest
  expect (shore.cabin_across - shore.middle_berth).abs() > 2.5 * shore.berth_gap
}
