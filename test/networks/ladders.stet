// Networks of ladders, in which nearly all of the risk is in very many unlikely cuts, far from the
// weakest one.
import connected { Options }
import ../../tests/shared/accuracy { check, right_or_warned }
import ../../tests/shared/networks { Ladders, Network }

// The chance that ladders of two rails are all cut, by following which rails are still fed.
pub fn chance_all_cut(ladders: Ladders) -> F64 {
  require ladders.rails == 2, ladders.rung_probability is none

  (down, up) = (ladders.failure_probability, 1.0 - ladders.failure_probability)
  var both = 1.0, one = 0.0, neither = 0.0
  for _ in 0..=ladders.rungs {
    neither += both * down * down + one * down
    fed = both * 2.0 * up * down + one * up
    (both, one) = (both * up * up + fed * up, fed * down)
  }

  neither.powi(ladders.count)
}

pub fn route(first: Ladders, second: Ladders, third: Ladders) -> Network {
  links = first.between(["s"], "m") + second.between(["m"], "n") + third.between(["n"], "t")
  Network { links, chosen: ["s", "t"] }
}

// Checks that the network's answer with each of these options is right, or else `unresolved`.
pub fn check_each(name: Str, network: Network, truth: F64, options: [Options]) {
  for each in options {
    check("{name}, seed {each.seed}", network.estimate(each), truth, right_or_warned)
  }
}

pub fn ten_seeds() -> List<Options> { List.filled_by(10, seed => Options { orders: 1000, seed }) }

// Chosen sites that each have a link to every hub, and a chosen town behind ladders from the hubs.
pub fn sites_and_town(
  sites: Size,
  hub_count: Size,
  link_down: F64,
  hub_down: F64,
  ladders: Ladders,
) -> Network {
  var network = networks.fabric(sites, hub_count, link_down).with_others_at(hub_down)
  network.links.append(ladders.between(network.nodes.map(hub => hub.name), "town"))
  network.chosen.push("town")
  network
}
