fn link(from: Str, to: Str) -> Link { Link { from, to, failure_probability: 0.5 } }

test "a route may use links in either direction, but only those that are up" {
  links = [link("a", "b"), link("c", "b"), link("c", "d")]
  expect joins_all(links, [true, true, true], ["d", "a"])
  expect joins_all(links, [true, true, false], ["a", "b", "c"])
  expect not joins_all(links, [true, true, false], ["a", "b", "d"])
}

test "a node with no links is joined only to itself" {
  links = [link("a", "b")]
  expect joins_all(links, [true], ["z", "z"])
  expect not joins_all(links, [true], ["a", "z"])
}

test "the check on cuts rejects links that leave a way round" {
  links = [link("a", "b"), link("b", "c"), link("a", "c")]
  expect is_cut(links, [2, 0], ["a", "c"])
  expect not is_cut(links, [0, 1], ["a", "c"]) and not is_cut(links, [], ["a", "c"])
}
