// Networks with junctions, which are counted exactly, with known answers.
import connected { Estimate, Link, Options, estimate }
import ./shared/accuracy { Tolerance, is_accurate }
import ./shared/networks { Ladders, link, node }

fn bridge(from: Str, to: Str, q: F64) -> List<Link> {
  Ladders { rungs: 1, failure_probability: q }.between([from], to)
}

fn bridges_and_link() -> List<Link> {
  bridge("s", "m", 1e-6) + [link("m", "n", 0.001)] + bridge("n", "t", 1e-6)
}

// The two bridges add 4e-12 to the odds of the part between them, which is the likeliest cut.
fn expect_middle_is_exact(result: Estimate, links: [Int], nodes: [Int]) {
  expect result.method == :sampled and result.relative_error == 1e-10
  expect result.probability.is_near(1.000000004e-3, 5e-13)
  expect result.cuts[0].links == links and result.cuts[0].nodes == nodes
  expect result.cuts[0].probability == 0.001
}

test "a junction that can fail is counted exactly" {
  links = bridge("s", "m", 1e-6) + bridge("m", "t", 1e-6)
  expect_middle_is_exact(estimate(links, ["s", "t"], nodes: [node("m", 0.001)]), [], [0])
}

test "so is the only link between two junctions" {
  expect_middle_is_exact(estimate(bridges_and_link(), ["s", "t"]), [5], [])
}

test "and that link counts once if it's listed from both ends" {
  entries = networks.from_both_ends(bridges_and_link())
  result = estimate(entries, ["s", "t"], Options { listed_from_both_ends: true })
  expect_middle_is_exact(result, [10, 11], [])
}

test "three bridges from one junction all count, whether or not it's chosen" {
  chosen: List<Text> = ["a", "b", "c", "m"]
  links = chosen[..3].flat_map(end => bridge("m", end, 0.1))
  result = estimate(links, chosen[..each(3, 4)])
  expect is_accurate(result, 0.0631806, Tolerance { error_below: 0.01 })
}
