import system { FakeLog, FakeStdout }

test "the demo prints what README.md shows" {
  var stdout = FakeStdout.new()
  code = with Console = edit stdout, Log = FakeLog.new() { main() }
  expect code == 0
  expect stdout.out.utf8_lossy().lines() == [
    "The odds are 1 in 1,614,274,486, give or take 0.5%.",
    " 48.4%  north-bridge, market-hospital, hospital-fire station",
    " 38.7%  south-fire station, market-fire station, hospital-fire station",
    "  9.7%  bridge-hospital, market-hospital, hospital-fire station",
    "  3.2%  plant-north, plant-south, plant-market",
  ]
}

test "an unresolved answer prints its cuts, but no odds or shares" {
  ring = [
    Link { from: "a", to: "b", failure_probability: 0.01 },
    Link { from: "b", to: "c", failure_probability: 0.02 },
    Link { from: "c", to: "a", failure_probability: 0.03 },
  ]

  var stdout = FakeStdout.new()
  with Console = edit stdout {
    report(ring, ["a", "b", "c"], Options { orders: 2, max_cuts: 1 })
  }

  expect stdout.out.utf8_lossy().lines()
    == ["The odds aren't known. More orders may resolve them.", "        b-c, c-a"]
}
