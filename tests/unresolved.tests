// Answers on both sides of the line between `sampled` and `unresolved`.
import connected { Options, estimate }
import ./model
import ./shared/accuracy { is_close }
import ./shared/networks { link }

fn ring() -> List<connected.Link> {
  [link("a", "b", 0.01), link("b", "c", 0.01), link("c", "a", 0.01)]
}

test "README.md's five links are sampled, but two orders leave them unresolved" {
  usable = networks.town().estimate()
  expect usable.method == :sampled and is_close(usable.probability, 5.01e-12, 1e-3)

  rough = networks.town().estimate(Options { orders: 2 })
  expect rough.method == :unresolved
  expect is_close(rough.probability, 4e-12) and is_close(rough.relative_error, 0.5)
}

test "an error of exactly a quarter is sampled, and a larger one is unresolved" {
  (orders, method, error) =
    each((3, connected.Method.unresolved, 1.0 / 3.0), (4, :sampled, 0.25), (5, :sampled, 0.2))
  result = estimate(ring(), ["a", "b", "c"], Options { orders })
  expect result.method == method and result.relative_error == error
  expect is_close(result.probability, 2.98e-4)
}

test "too few orders don't matter to a network that simplifies completely" {
  result = estimate(ring(), ["a", "b"], Options { orders: 2 })
  expect result.method == :simplified and is_close(result.probability, 1.99e-4)
  expect result.relative_error == 0.0 and result.standard_error == 0.0
}

test "three leaves on 512 spines are unresolved, and still get real cuts" {
  set_time_limit(120s)
  network = networks.fabric(3, 512, 0.1)
  result = network.estimate(Options { seed: 1 })
  expect result.method == :unresolved and result.log10_probability.is_near(-493.275, 5e-4)
  expect 10.0.pow(-492.361 - result.log10_probability).is_near(1.0, 4.0 * result.relative_error)
  expect result.cuts.size == 10 and result.cuts[0].links.size == 512
  expect result.cuts.all(cut => model.is_apart_without(network, cut.links))
}

test "an exact part that dwarfs an unresolved one makes the answer sampled" {
  set_time_limit(120s)
  var network = networks.fabric(3, 512, 0.1)
  network.links.push(link("leaf 0", "town", 0.001))
  network.chosen.push("town")
  result = network.estimate(Options { seed: 1 })
  expect result.method == :sampled and result.relative_error == 1e-10
  expect is_close(result.probability, 0.001) and result.cuts[0].links == [3 * 512]
}

test "three leaves on 128 spines are sampled or unresolved, as each seed's error falls" {
  set_time_limit(120s)
  (seed, method, error) = each((1, connected.Method.sampled, 0.203), (0, :unresolved, 0.364))
  result = networks.fabric(3, 128, 0.1).estimate(Options { seed })
  expect result.method == method and result.relative_error.is_near(error, 5e-4)
}
