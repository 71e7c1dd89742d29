// Networks of ladders, in which nearly all of the risk is in very many unlikely cuts, far from the
// weakest one.
import connected { Options }
import ../../tests/shared/networks { Ladders, Network }

pub data WrongAnswer { name: Text, seed: Int }

// The chance that ladders of two rails are all cut, by following which rails are still fed.
pub fn chance_all_cut(ladders: Ladders) -> F64 {
  require ladders.rails == 2, ladders.rung_probability is none

  (down, up) = (ladders.failure_probability, 1.0 - ladders.failure_probability)
  var both = 1.0, one = 0.0, neither = 0.0
  for _ in 0..=ladders.rungs {
    neither += both * down * down + one * down
    fed = both * 2.0 * up * down + one * up
    (both, one) = (both * up * up + fed * up, fed * down)
  }

  neither.powi(ladders.count)
}

pub fn route(first: Ladders, second: Ladders, third: Ladders) -> Network {
  links = first.between(["s"], "m") + second.between(["m"], "n") + third.between(["n"], "t")
  Network { links, chosen: ["s", "t"] }
}

// Each seed's answer has to be `sampled` and right, with an error below `most_error` if there is
// one. Otherwise it may be `unresolved`.
pub fn check(name: Str, network: Network, truth: F64, options: [Options], most_error: F64? = none) {
  for each in options {
    odds = network.estimate(each)
    accuracy = "{(odds.probability / truth).to_fixed(3)} of the truth"
    Console.print("{name}: {odds.method}, {accuracy}, give or take {odds.relative_error}")
    if odds.method == :unresolved and most_error is none { continue }
    is_right =
      odds.method == :sampled and odds.probability.is_near(truth, 4.0 * odds.standard_error)
    if not (is_right and odds.relative_error <= (most_error else 0.25)) {
      fail WrongAnswer { name, seed: each.seed }
    }
  }
}

pub fn ten_seeds() -> List<Options> { List.filled_by(10, seed => Options { orders: 1000, seed }) }

// Chosen sites that each have a link to every hub, and a chosen town behind ladders from the hubs.
pub fn sites_and_town(
  sites: Size,
  hub_count: Size,
  link_down: F64,
  hub_down: F64,
  ladders: Ladders,
) -> Network {
  var network = networks.fabric(sites, hub_count, link_down).with_others_at(hub_down)
  network.links.append(ladders.between(network.nodes.map(hub => hub.name), "town"))
  network.chosen.push("town")
  network
}
