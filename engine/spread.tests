fn stops_with(ways_on: [Size]) -> List<Stop> {
  List.filled_by(ways_on.size, at => {
    Stop { node: at + 1, is_chosen: at == ways_on.size - 1, ways_on: ways_on[at] }
  })
}

test "a route's legs end at nodes with many links, and at its last stop" {
  var spread = Spread {}
  spread.add_route(0, stops_with([3, 4, 5, 3, 2]), 2.0)
  expect spread.legs == [Leg { from: 0, to: 3, length: 3 }, Leg { from: 3, to: 5, length: 2 }]
  expect spread.width == 1.0 and spread.log_cut_count == 4.0.ln()
}

test "a route that's usually down counts for less, and one among chosen nodes for nothing" {
  var spread = Spread {}
  spread.add_route(0, stops_with([3, 3, 3]), 0.25)
  expect spread == Spread { width: 0.25, log_cut_count: 0.25 * 2.0.ln() }
  spread.add_route(0, stops_with([3]), 2.0)
  expect spread.width == 0.25
}
