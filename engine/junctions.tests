import random
import ../tests/model
import ../tests/shared/networks { Network, link }
import ./routes { Link }

// A sparse network that's all joined, whose chosen nodes never fail.
fn any_graph(edit rng: random.Rng) -> Graph {
  nodes = rng.between(3, 14)
  var links = List<Link>()
  for node in 1..nodes {
    for _ in 0..rng.between(1, 2) {
      links.push(link("{node}", "{rng.between(max(node - 3, 0), node - 1)}", 0.5))
    }
  }

  rng.shuffle(edit links)
  chosen = rng.sample(List.filled_by(nodes, node => "{node}"), rng.between(2, 3))
  network = Network { links, chosen }.with_others_at(0.5)
  Graph.of(network.links, network.chosen, network.nodes)
}

fn Graph.is_apart_without(self, removed: [Int]) -> Bool {
  nodes = List.filled_by(@node_count(), node => node)
  network = Network {
    links: @edges[..@links_end()].map(edge => link("{edge.from}", "{edge.to}", 0.5)),
    nodes: @edges[@links_end()..].map(edge => networks.node("{edge.from}", 0.5)),
    chosen: nodes.filter(node => @is_chosen[node]).map(node => "{node}"),
  }

  model.is_apart_without(network, removed)
}

test "just the same outages part a network that's been taken apart" (seed: u32) {
  var rng = random.new(seed)
  graph = any_graph(edit rng)
  apart = taken_apart(graph) else return
  for _ in 0..40 {
    down = rng.sample(List.filled_by(graph.edges.size, at => at), rng.between(1, 4))
    expect apart.is_apart_without(down) == graph.is_apart_without(down)
  }
}

test "a node becomes chosen just if it's a cut by itself" (seed: u32) {
  var rng = random.new(seed)
  graph = any_graph(edit rng)
  apart = taken_apart(graph) else graph
  for at in graph.links_end()..graph.edges.size {
    expect apart.is_chosen[graph.edges[at].from] == graph.is_apart_without([at])
  }
}

test "no junction is left but the common start" (seed: u32) {
  var rng = random.new(seed)
  graph = any_graph(edit rng)
  apart = taken_apart(graph) else graph
  for node in 0..apart.node_count() {
    others = Graph {
      is_chosen: List.filled_by(apart.node_count(), each => apart.is_chosen[each] and each != node),
      edges: apart.edges + [Edge { from: node, to: node, rate: 1.0 }],
    }

    expect others.is_apart_without([apart.edges.size]) == (common_start(apart) == node)
  }
}
