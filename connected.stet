// Estimates the chance that chosen nodes of a network are cut apart when its links and nodes fail
// at random, even where that is far too rare for plain simulation to see.

pub module

import ./engine/checks { broken }
import ./engine/cuts { Ranking }
import ./engine/graph { Graph, are_below }
import ./engine/orders
import ./engine/pairs
import ./engine/rates
import ./engine/routes {
  are_joined, has_none_to_spare, is_minimal_cut, joins_all, separates, usable_links,
}
import ./engine/sampling
import ./engine/simplify { Simplified, is_irreducible }
import ./engine/tally { Summary }

// A link between two named nodes: `Link { from: "plant", to: "tower", failure_probability: 1e-4 }`.
pub type Link = routes.Link

// A node that can fail: `Node { name: "pump", failure_probability: 1e-5 }`.
pub type Node = routes.Node

// The arithmetic keeps about ten digits, so an answer that drew orders never claims more.
const rounding_error = 1e-10

// Four relative errors that are larger than this reach below zero. It's the line between `sampled`
// and `unresolved` that callers are promised. engine/tally.stet's `largest_trusted_error` needn't
// equal it, since this is applied last, to whatever error is reported.
const largest_usable_error = 0.25

// An error can't be estimated from fewer than two orders.
pub type OrderCount = Int where it >= 2

pub data Options {
  // How many repair orders to draw. Four times as many halve the error.
  orders: OrderCount = 10_000,
  seed: Int = 0,
  // The most cuts to report.
  max_cuts: Size = 10,
  // Whether a link may be listed twice, as a-b and as b-a. Each entry is then paired with the
  // earliest unpaired one before it that runs the other way and has exactly the same probability,
  // and a pair is one link. Two entries whose probabilities differ at all are still two links.
  listed_from_both_ends: Bool = false,
}

// How an answer was found. Only the last two draw orders and have an error. `unresolved` means that
// `relative_error` is above 0.25, so the probability and shares may be many times too low or too
// high. The cuts are still real, and more orders may resolve it.
pub type Method = already_apart | never_apart | simplified | sampled | unresolved

// Links and nodes whose removal separates the chosen nodes, and that don't if any one of them is
// put back.
pub data Cut {
  // Positions in the list of links, in ascending order. A link that's listed from both ends has
  // both of its entries here, since either one would keep its ends joined.
  links: List<Int>,
  // Positions in the list of nodes, in ascending order. None of the cut's links touches these.
  nodes: List<Int> = [],
  // The chance that all of them are down. A pair of entries counts once.
  probability: F64,
  // The fraction of disconnections in which all of them are down.
  share: F64,
}

pub data Estimate {
  method: Method,
  // The chance that some two of the chosen nodes have no working route between them.
  probability: F64,
  standard_error: F64,
  // These two stay accurate below 1e-308, where the two above underflow to 0.
  log10_probability: F64,
  relative_error: F64,
  // The likeliest cuts that were found, likeliest first.
  cuts: List<Cut>,
}

// `bad_probability` holds the position of a link whose probability isn't between 0 and 1. The
// cases after it hold a position in the list of nodes.
pub type Problem =
  | no_chosen_nodes
  | bad_probability(Int)
  | bad_node_probability(Int)
  | repeated_node(Int)
  | unknown_node(Int)

Problem is Shown {
  fn text(self) -> Text {
    match self {
      :no_chosen_nodes => "no nodes were chosen"
      :bad_probability(at) => "the failure probability of link {at} isn't between 0 and 1"
      :bad_node_probability(at) => "the failure probability of node {at} isn't between 0 and 1"
      :repeated_node(at) => "node {at} has the same name as an earlier one"
      :unknown_node(at) => "node {at} is neither chosen nor an end of any link"
    }
  }
}

// Finds the chance that the chosen nodes are not all joined. A node that isn't in `nodes` never
// fails.
pub fn estimate(
  links: [Link],
  chosen: [Text],
  options: Options = Options {},
  nodes: [Node] = [],
) -> Estimate fails Problem uses nothing {
  spec can_be_joined = are_joined(links, can_be_used(links, nodes), chosen)
  spec is_surely_joined = are_joined(links, can_always_be_used(links, nodes), chosen)
  spec has_bad_link = links.any(link => not 0.0 <= link.failure_probability <= 1.0)

  claim terminates
  claim never panics except [broken]

  claim fails
    == (chosen.is_empty() or has_bad_link or not are_sound(links, chosen, nodes, nodes.size))
  claim if fails :bad_probability(at) {
    0 <= at < links.size and not 0.0 <= links[at].failure_probability <= 1.0
  }

  // A node is only blamed if nothing before it is wrong, and for the first reason that fits.
  claim if fails :bad_node_probability(at) | :repeated_node(at) | :unknown_node(at) {
    not chosen.is_empty()
      and not has_bad_link
      and 0 <= at < nodes.size
      and are_sound(links, chosen, nodes, at)
  }

  claim if fails :bad_node_probability(at) { not 0.0 <= nodes[at].failure_probability <= 1.0 }
  claim if fails :repeated_node(at) {
    0.0 <= nodes[at].failure_probability <= 1.0 and is_repeat(nodes, at)
  }

  claim if fails :unknown_node(at) {
    0.0 <= nodes[at].failure_probability <= 1.0
      and not is_repeat(nodes, at)
      and not is_known(links, chosen, nodes[at].name)
  }

  claim if succeeds { (result.method == :already_apart) == not can_be_joined }
  claim if succeeds { (result.method == :never_apart) == is_surely_joined }

  claim if succeeds and not can_be_joined {
    result.probability == 1.0 and result.standard_error == 0.0
  }

  claim if succeeds and is_surely_joined {
    result.probability == 0.0 and result.standard_error == 0.0
  }

  // Orders are only drawn for a network that no rule can simplify any further.
  claim before orders.draw_given(core, _, _, _, _) {
    not core.edges.is_empty() and is_irreducible(core)
  }

  claim if succeeds and result.method is not :sampled | :unresolved {
    orders.draw_given never called
  }

  claim if succeeds and can_be_joined and not is_surely_joined {
    (result.method == :simplified)
      == simplify.simplify(
        Graph.of(links, chosen, nodes).with_always_down(later_entries(links, options))
      ).core.edges.is_empty()
  }

  claim if succeeds {
    0.0 <= result.probability <= 1.0
      and result.log10_probability <= 0.0
      and result.standard_error >= 0.0
  }

  claim if succeeds {
    match result.method {
      :sampled => 0.0 < result.relative_error <= 0.25
      :unresolved => result.relative_error > 0.25
      :already_apart | :never_apart | :simplified =>
        result.relative_error == 0.0 and result.standard_error == 0.0
    }
  }

  claim if succeeds {
    result.cuts.size <= options.max_cuts
      and result.cuts.is_empty() == (options.max_cuts == 0 or is_surely_joined)
  }

  claim if succeeds {
    every cut in result.cuts { 0.0 <= cut.probability <= 1.0 }
  }

  claim if succeeds {
    every cut in result.cuts { cut.is_real(links, chosen, nodes) }
  }

  claim if succeeds {
    every cut in result.cuts { cut.blames_only_what_can_fail(links, nodes) }
  }

  // An empty list is surely a mistake, and would otherwise be told that it's perfectly safe.
  if chosen.is_empty() { fail :no_chosen_nodes }
  if links.find_where(link => not 0.0 <= link.failure_probability <= 1.0) is some(at) {
    fail :bad_probability(at)
  }

  check_nodes(links, chosen, nodes)
  proof routes.more_links_still_join(
    links,
    can_always_be_used(links, nodes),
    can_be_used(links, nodes),
    chosen,
  )

  // A pair of entries is one link, so only its earlier entry has a chance of failing. The later one
  // becomes an edge that's always down, which changes no odds and keeps every position. A cut gets
  // each such edge that it needs to separate the list as it was given, so it names both entries.
  later = later_entries(links, options)
  graph = Graph.of(links, chosen, nodes).with_always_down(later)
  possible = usable_links(links, nodes, chance => chance < 1.0)
  sure = usable_links(links, nodes, chance => chance == 0.0)
  prove possible == can_be_used(links, nodes) and sure == can_always_be_used(links, nodes)
  if not joins_all(links, possible, chosen) {
    var found = List<Cut>()
    if options.max_cuts > 0 {
      found.push(checked_cut(links, later, chosen, nodes, cuts.complete(graph, []), 0.0))
    }

    return Estimate {
      ..exact(:already_apart, 0.0),
      probability: 1.0,
      log10_probability: 0.0,
      cuts: found,
    }
  }

  if joins_all(links, sure, chosen) {
    return Estimate {
      ..exact(:never_apart, F64.infinity()),
      probability: 0.0,
      log10_probability: -F64.infinity(),
    }
  }

  simple = simplify.simplify(graph)
  var ranking = Ranking.new(simple, options.max_cuts)
  odds = if simple.core.edges.is_empty() {
    exact(:simplified, simple.required_rate())
  } else {
    core = sampling.sample_core(simple, options.orders, options.seed, edit ranking)
    with_required(core, simple.required_rate())
  }

  found = ranking.likeliest(simple.required).map(
    edges => checked_cut(
      links,
      later,
      chosen,
      nodes,
      cuts.complete(graph, edges),
      odds.log10_probability,
    )
  )
  if not is_in_range(odds) { broken(:odds_in_range) }

  if found.is_empty() and options.max_cuts > 0 { broken(:some_cut) }
  Estimate { ..odds, cuts: found }
}

// The later entry of each pair, if the options allow pairs. Its earlier entry stands for it in the
// odds, but cuts name both.
fn later_entries(links: [Link], options: Options) -> Set<Size> {
  proved require every link in links { 0.0 <= link.failure_probability <= 1.0 }

  if options.listed_from_both_ends { pairs.later_entries(links) } else { Set() }
}

// Which links can be up, along with both of their ends.
spec fn can_be_used(links: [Link], nodes: [Node]) -> [Bool] {
  links.map(
    link => link.failure_probability < 1.0 and every node in nodes {
      if is_end_of(link, node.name) { node.failure_probability < 1.0 }
    }
  )
}

// Which links never fail, and have no end that can.
spec fn can_always_be_used(links: [Link], nodes: [Node]) -> [Bool] {
  links.map(
    link => link.failure_probability == 0.0 and every node in nodes {
      if is_end_of(link, node.name) { node.failure_probability == 0.0 }
    }
  )
}

spec fn is_end_of(link: Link, name: Str) -> Bool { link.from == name or link.to == name }

// Whether there's no reason to refuse any of the first `count` nodes.
spec fn are_sound(links: [Link], chosen: [Text], nodes: [Node], count: Int) -> Bool {
  every at in 0..min(count, nodes.size) {
    0.0 <= nodes[at].failure_probability <= 1.0
      and not is_repeat(nodes, at)
      and is_known(links, chosen, nodes[at].name)
  }
}

spec fn is_repeat(nodes: [Node], at: Int) -> Bool {
  at < nodes.size and any earlier in 0..at { nodes[earlier].name == nodes[at].name }
}

spec fn is_known(links: [Link], chosen: [Text], name: Str) -> Bool {
  chosen.has(name) or any link in links { is_end_of(link, name) }
}

fn check_nodes(links: [Link], chosen: [Text], nodes: [Node]) fails Problem {
  // A misspelled name would make the network look safer than it is.
  unknown = unknown_names(links, chosen, nodes)
  var listed = Set<Text>()
  for at, node in nodes {
    // So the one that's refused is the earliest that's faulty.
    invariant are_sound(links, chosen, nodes, at)
    invariant every name: Text {
      listed.has(name) == any earlier in 0..at { nodes[earlier].name == name }
    }

    if not 0.0 <= node.failure_probability <= 1.0 { fail :bad_node_probability(at) }
    if listed.has(node.name) { fail :repeated_node(at) }
    if unknown.has(node.name) { fail :unknown_node(at) }
    listed.add(node.name)
  }
}

fn unknown_names(links: [Link], chosen: [Text], nodes: [Node]) -> Set<Text> {
  claim every node in nodes { result.has(node.name) != is_known(links, chosen, node.name) }

  var unknown = Set.of(nodes.map(node => node.name)).difference(Set.of(chosen))
  for at, link in links {
    invariant every node in nodes {
      unknown.has(node.name) != is_known(links[..at], chosen, node.name)
    }

    _ = unknown.swap_remove(link.from)
    _ = unknown.swap_remove(link.to)
  }

  unknown
}

// This is false if any of the numbers is NaN.
fn is_in_range(odds: Estimate) -> Bool {
  0.0 <= odds.probability <= 1.0
    and odds.log10_probability <= 0.0
    and odds.standard_error >= 0.0
    and odds.relative_error >= 0.0
}

// Whether it lists links and nodes that there are, in ascending order, and they separate the chosen
// nodes with none to spare.
spec fn Cut.is_real(self, links: [Link], chosen: [Text], nodes: [Node]) -> Bool {
  down = @nodes.filter_map(at => nodes.get(at)?.name)
  is_ascending(@links)
    and is_ascending(@nodes)
    and (every at in @nodes { 0 <= at < nodes.size })
    and separates(links, @links, down, chosen)
    and has_none_to_spare(links, @links, down, chosen)
}

spec fn Cut.blames_only_what_can_fail(self, links: [Link], nodes: [Node]) -> Bool {
  (every at in @links { 0 <= at < links.size and links[at].failure_probability > 0.0 })
    and every at in @nodes { 0 <= at < nodes.size and nodes[at].failure_probability > 0.0 }
}

// Every cut that's reported comes through here. The edges of the nodes come after the links'.
fn checked_cut(
  links: [Link],
  later: Set<Size>,
  chosen: [Text],
  nodes: [Node],
  edges: [Size],
  log10_apart: F64,
) -> Cut {
  require not chosen.is_empty()
  proved require are_below(edges, links.size + nodes.size)
  proved require every link in links { 0.0 <= link.failure_probability <= 1.0 }
  proved require every node in nodes { 0.0 <= node.failure_probability <= 1.0 }
  claim result.is_real(links, chosen, nodes) and result.blames_only_what_can_fail(links, nodes)
  claim 0.0 <= result.probability <= 1.0

  cut_links = edges.filter(at => at < links.size).map(at => Int(at))
  cut_nodes = edges.filter(at => at >= links.size).map(at => at - links.size)
  is_real = is_minimal_cut(links, cut_links, cut_nodes.map(at => nodes[at].name), chosen)
  if not (is_real and is_ascending(cut_links) and is_ascending(cut_nodes)) { broken(:minimal_cuts) }

  can_happen = cut_links.all(at => links[at].failure_probability > 0.0)
    and cut_nodes.all(at => nodes[at].failure_probability > 0.0)
  if not can_happen { broken(:minimal_cuts) }

  chances = cut_links.filter(at => not later.has(at)).map(at => links[at].failure_probability)
    + cut_nodes.map(at => nodes[at].failure_probability)

  var probability = 1.0, log10_probability = 0.0
  for chance in chances {
    invariant 0.0 <= probability <= 1.0

    probability *= chance
    log10_probability += chance.log10()
  }

  Cut {
    links: cut_links,
    nodes: cut_nodes,
    probability,
    share: 10.0.pow(log10_probability - log10_apart),
  }
}

fn is_ascending(positions: [Int]) -> Bool {
  every at in 1..positions.size { positions[at - 1] < positions[at] }
}

fn exact(method: Method, rate: F64) -> Estimate {
  Estimate {
    method,
    probability: rates.chance_down(rate),
    standard_error: 0.0,
    log10_probability: rates.log10_chance_down(rate),
    relative_error: 0.0,
    cuts: [],
  }
}

// The core is in series with the required parts, so its error only counts while they are up.
fn with_required(core: Summary, required_rate: F64) -> Estimate {
  rate = rates.series(required_rate, -core.log_mean)
  log_share_of_core = core.log_mean + rate + rates.chance_up(required_rate).ln()
  relative_error = max((core.log_relative_error + log_share_of_core).exp(), rounding_error)

  // Either factor of the error may be too large or too small for a float.
  log_relative_error = max(core.log_relative_error + log_share_of_core, rounding_error.ln())
  method: Method = if relative_error > largest_usable_error { :unresolved } else { :sampled }
  Estimate {
    ..exact(method, rate),
    standard_error: (log_relative_error - rate).exp(),
    relative_error,
  }
}
