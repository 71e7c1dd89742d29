// Networks that are too large to try every outage of, and that mislead plain permutation sampling.
import connected { Options }
import ./model
import ./samples
import ./shared/accuracy { Tolerance, is_accurate, is_close }
import ./shared/networks { Network, link, on_ladder }

test "the sweep agrees with trying every outage" (seed: u32) {
  network = samples.meshed_network(seed)
  expect is_close(model.chance_apart_by_sweep(network), model.chance_apart(network))
}

test "it does with nodes that fail too, whether they're chosen or not" (
  seed: u32,
  is_meshed: Bool,
) {
  network = samples.small_network(seed, is_meshed, has_nodes: true)
  expect is_close(model.chance_apart_by_sweep(network), model.chance_apart(network))
}

test "the model counts a chosen node that's down, unless it's the only one" {
  links = [link("a", "b", 0.1), link("b", "c", 0.2), link("b", "d", 0.5)]
  nodes = [networks.node("a", 0.01), networks.node("b", 0.05), networks.node("d", 0.5)]
  expect is_close(model.chance_apart(Network { links, nodes, chosen: ["a", "c"] }), 0.32284)
  expect model.chance_apart(Network { links, nodes, chosen: ["b"] }) == 0.0
}

fn agrees_with_sweep(network: Network) -> Bool {
  result = network.estimate(Options { orders: 2000 })
  is_accurate(result, model.chance_apart_by_sweep(network), Tolerance { error_below: 0.05 })
}

test "a sturdy trunk isn't hidden by a flimsy mesh beside it" {
  var network = networks.strip(2, 20, 0.1, 0.1)
  network.links.append(networks.bridge(each(1e-3, 1e-9)).links)
  expect agrees_with_sweep(network)
}

test "many routes side by side, with only flimsy links between them" {
  expect agrees_with_sweep(networks.strip(12, 1, each(0.1, 1e-6), 0.99))
}

test "well-linked chosen nodes aren't hidden by the poorly linked nodes around them" {
  q = each(0.05, 1e-6)
  var network = networks.strip(2, 30, q, q)
  for rung in 0..30 by 6 {
    network.links.push(link(if rung < 15 { "s" } else { "t" }, on_ladder("t", 0, rung, 0), q))
  }

  network.links.append([
    link("s", on_ladder("t", 0, 9, 1), q),
    link("t", on_ladder("t", 0, 15, 1), q),
    link("t", on_ladder("t", 0, 21, 1), q),
    link("t", on_ladder("t", 0, 27, 0), q),
  ])
  expect agrees_with_sweep(network)
}

test "cases neither miss nor repeat the disconnections that leave three sides or more" {
  // The sweep needs the links spine by spine.
  var network = networks.fabric(4, 16, each(0.6, 0.68)).with_others_at(each(0.0, 0.3))
  network.links.sort_by(each => each.to[..])
  expect agrees_with_sweep(network)
}

test "sturdy nodes aren't hidden by flimsy links, nor sturdy links by flimsy nodes" {
  q = each(1e-3, 1e-9)
  (trunk_links, trunk_nodes, mesh_links, mesh_nodes) = each((0.0, q, 0.1, 0.0), (q, 0.0, 0.0, 0.1))
  mesh = networks.strip(2, 20, mesh_links, mesh_links).with_others_at(mesh_nodes)
  trunk = networks.bridge(trunk_links).with_others_at(trunk_nodes)
  expect agrees_with_sweep(Network {
    ..mesh,
    links: mesh.links + trunk.links,
    nodes: mesh.nodes + trunk.nodes,
  })
}
