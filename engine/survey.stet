// Decides from their flows which chosen nodes can share a case.
//
// A chosen node's rivals are the edges that its flow would add to a race. Most nodes share one case
// with all of the others' rivals, but two kinds can't:
// - A node with many routes. Its own cut is only left last if its rivals win every one of its
//   races.
// - A node whose flow goes through a crowded node, which is one that can fail and that many other
//   flows go through too. That one is in cuts of them all, but is only left last if it outlasts all
//   of their rivals.
//
// Each of those gets a case of its own, unless several have the same weakest cut, as leaves with
// sturdy links to the same spines do. That cut's disconnections all go to the first, and an order
// would hardly ever meet one of the others' cuts. So they fill a case until it has enough rivals.
import ./loads { Finding }

// With more routes than this, a node is a case of its own. Below it, sharing a case costs little:
// three nodes that share six routes get an error of 2.5% from 10,000 orders.
const widest_shared = 6.0

// A node whose flows have more rivals than this is crowded. With no limit, 64 leaves on six spines
// were up to five errors out.
const most_rivals_at_node = 8.0

// With this many, most of a case's orders have at least one.
const enough_rivals = 2.0

pub type Survey {
  pub readonly has_wide_flow: Bool = false,
  pub readonly has_crowded_node: Bool = false,
  // The nodes that can't be in the shared case.
  loners: Map<Size, Loner> = Map(),
  // A number for each of their weakest cuts, in the order that those were met.
  families: Map<List<Size>, Size> = Map(),
  // For the edge of each node that can fail, the rivals of the flows that have gone through it.
  rivals_at_node: Map<Size, F64> = Map(),
}

data Loner { family: Size, rivals: F64 }

pub fn Survey.new() -> Survey { Survey {} }

pub fn Survey.note(edit self, found: Finding) {
  Finding { node, rivals, failing_nodes, .. } = found
  is_wide = found.width > widest_shared
  is_crowded = failing_nodes.any(at => (@rivals_at_node.get(at) else 0.0) > most_rivals_at_node)
  for at in failing_nodes { @rivals_at_node.get_or_insert(at, 0.0) += rivals }

  if is_wide { @has_wide_flow = true }
  if is_crowded { @has_crowded_node = true }
  if is_wide or is_crowded {
    next = @families.size
    @loners[node] = Loner {
      family: @families.get_or_insert(found.weakest_edges.sorted(), next),
      rivals,
    }
  }
}

pub fn Survey.has_loners(self) -> Bool { not @loners.is_empty() }

// A case is a run of the lineup, so this moves the loners to the front, after its first node. It
// returns where each case ends.
pub fn Survey.arrange(self, edit lineup: [Size]) -> List<Size> {
  require not lineup.is_empty()
  claim is_permutation(lineup, old lineup)
  claim result.size > 0 and every end in result { 0 < end <= lineup.size }

  lineup[1..].sort_by(node => @loners.get(node)?.family else @families.size)
  var ends = List<Size>(), rivals = 0.0
  for turn in 2..lineup.size {
    last = @loners.get(lineup[turn - 1]) else break
    rivals += last.rivals
    if rivals < enough_rivals and @loners.get(lineup[turn])?.family == last.family { continue }
    ends.push(turn)
    rivals = 0.0
  }

  ends.push(lineup.size)
  ends
}
