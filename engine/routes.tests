fn link(from: Str, to: Str) -> Link { Link { from, to, failure_probability: 0.5 } }

test "a route may use links in either direction, but only those that are up" {
  links = [link("a", "b"), link("c", "b"), link("c", "d")]
  expect joins_all(links, [true, true, true], ["d", "a"])
  expect joins_all(links, [true, true, false], ["a", "b", "c"])
  expect not joins_all(links, [true, true, false], ["a", "b", "d"])
}

test "a node with no links is joined only to itself" {
  links = [link("a", "b")]
  expect joins_all(links, [true], ["z", "z"])
  expect not joins_all(links, [true], ["a", "z"])
}

test "the check on cuts rejects links that leave a way round" {
  links = [link("a", "b"), link("b", "c"), link("a", "c")]
  expect is_minimal_cut(links, [2, 0], ["a", "c"])
  expect not is_minimal_cut(links, [0, 1], ["a", "c"]) and not is_minimal_cut(links, [], ["a", "c"])
}

test "it rejects a link to spare, a third side and a position that isn't a link's" {
  links = [link("a", "b"), link("b", "c"), link("c", "d")]
  expect is_minimal_cut(links, [1], ["a", "c"])
  expect not is_minimal_cut(links, [1, 2], ["a", "c"])
  expect not is_minimal_cut(links, [0, 1], ["a", "b", "c"])
  expect not is_minimal_cut(links, [1, each(-1, 3)], ["a", "c"])
}
