// Replaces series and parallel links with single ones, without changing the odds.
//
// A node that can fail is a part too. It's required if the node is chosen, and it goes into the
// series if the node is the middle of one. What's left is then taken apart at its junctions, and
// the rules are applied again.
part proofs/simplify

import ./graph { Edge, Graph, are_among, are_below }
import ./junctions
import ./rates

// How a part is made: from one of the original edges, or from two earlier parts.
pub type Shape = edge(Size) | series(Size, Size) | parallel(Size, Size)
pub data Part { shape: Shape, rate: F64 }

// The chosen nodes stay joined if every required part is up, and the core's chosen nodes stay
// joined. Those events are independent.
pub data Simplified {
  // How many edges there were to begin with.
  edge_count: Size,
  parts: List<Part>,
  required: List<Size>,
  // What couldn't be simplified. It has no edges if the network simplified completely. Its chosen
  // nodes never fail.
  core: Graph,
  // The part that each of the core's edges stands for.
  core_parts: List<Size>,
}

// Whether each part is made from an edge that there is, or from parts before it.
pub spec fn are_well_made(parts: [Part], edge_count: Int) -> Bool {
  every at, part in parts {
    match part.shape {
      :edge(edge) => edge < edge_count
      :series(a, b) | :parallel(a, b) => a < at and b < at
    }
  }
}

// Whether every position in it refers to something.
pub spec fn Simplified.is_valid(self) -> Bool {
  are_well_made(@parts, @edge_count)
    and are_below(@required, @parts.size)
    and are_below(@core_parts, @parts.size)
    and @core.is_valid()
    and @core_parts.size == @core.edges.size
}

// Whether no rule can remove any node, even once parallel edges are combined. Each has three
// different neighbors, or two if it's chosen.
pub spec fn is_irreducible(core: Graph) -> Bool {
  every node in 0..core.is_chosen.size { has_enough_neighbors(core, node) }
}

spec fn has_enough_neighbors(core: Graph, node: Int) -> Bool {
  any a: Size {
    any b: Size {
      a != b
        and are_adjacent(core.edges, node, a)
        and are_adjacent(core.edges, node, b)
        and (core.is_chosen[node]
          or any c: Size { c != a and c != b and are_adjacent(core.edges, node, c) })
    }
  }
}

spec fn are_adjacent(edges: [Edge], a: Int, b: Int) -> Bool {
  a != b and any edge in edges {
    (edge.from == a and edge.to == b) or (edge.from == b and edge.to == a)
  }
}

// The rate of all the required parts in series.
pub fn Simplified.required_rate(self) -> F64 {
  proved require are_below(@required, @parts.size)

  var rate = F64.infinity()
  for part in @required { rate = rates.series(rate, @parts[part].rate) }
  rate
}

// The chosen nodes have to be joined when every edge that can be up is up.
pub fn simplify(graph: Graph) -> Simplified {
  proved require graph.is_valid()
  claim result.is_valid() and result.edge_count == graph.edges.size
  claim is_irreducible(result.core)

  simple = by_rules(graph)
  var apart = junctions.taken_apart(simple.core) else return simple

  // A part's rate can underflow, but it mustn't then be left out as one that's always down.
  for edit edge in apart.edges { edge.rate = max(edge.rate, least_rate) }
  simple.followed_by(by_rules(apart))
}

const least_rate = 5e-324

// `next` was made from this one's core, and takes its place.
fn Simplified.followed_by(take self, next: Simplified) -> Simplified {
  proved require @is_valid(), next.is_valid(), next.edge_count == @core_parts.size
  claim result.is_valid() and result.edge_count == old @edge_count
  claim identical(result.core, next.core)

  // Where each of its parts is among these.
  var places = List<Size>()
  for done, Part { shape, rate } in next.parts {
    invariant @is_valid() and @edge_count == old @edge_count and @core_parts == old @core_parts
    invariant places.size == done and are_below(places, @parts.size)

    match shape {
      :edge(at) => {
        places.push(@core_parts[at])
        continue
      }
      :series(a, b) => @parts.push(Part { shape: :series(places[a], places[b]), rate })
      :parallel(a, b) => @parts.push(Part { shape: :parallel(places[a], places[b]), rate })
    }

    places.push(@parts.size - 1)
  }

  @required.append(next.required.map(part => places[part]))
  Simplified { ..self, core: next.core, core_parts: next.core_parts.map(part => places[part]) }
}

fn by_rules(graph: Graph) -> Simplified {
  proved require graph.is_valid()
  claim result.is_valid() and result.edge_count == graph.edges.size
  claim is_irreducible(result.core)

  var work = Work.new(graph)
  work.reduce_all()
  simple = work.finish()

  // A node stops counting as one that can fail once it's required, so the core may be quite safe.
  if simple.core.groups_joined_by(edge => edge.never_fails()).chosen_count > 1 { return simple }
  Simplified { ..simple, core: Graph { is_chosen: [], edges: [] }, core_parts: [] }
}

type Work {
  edge_count: Size,
  parts: List<Part> = [],
  required: List<Size> = [],
  // For each node, the part that leads to each of its neighbors.
  neighbors: List<Map<Size, Size>>,
  // The part that stands for each node, if it can fail and isn't required.
  own_parts: List<Size?>,
  is_chosen: List<Bool>,
  chosen_count: Size,
  // The nodes that a rule may apply to.
  waiting: List<Size>,
}

spec fn Work.is_valid(self) -> Bool {
  are_well_made(@parts, @edge_count)
    and are_below(@required, @parts.size)
    and are_below(@waiting, @neighbors.size)
    and @is_chosen.size == @neighbors.size
    and @own_parts.size == @neighbors.size
    and every node, own in @own_parts {
      if own is some(part) { part < @parts.size and not @is_chosen[node] }
    }
    and @chosen_count == @is_chosen.count(flag => flag)
    and are_mutual(@neighbors, @parts.size)
}

// Whether each node's neighbors are other nodes, which have it as a neighbor by the same part.
spec fn are_mutual(neighbors: [Map<Size, Size>], part_count: Int) -> Bool {
  every node in 0..neighbors.size {
    every other, part in neighbors[node] {
      other < neighbors.size
        and other != node
        and part < part_count
        and neighbors[other].get(node) == part
    }
  }
}

// Whether no rule applies to a node.
spec fn Work.is_settled(self, node: Int) -> Bool {
  size = @neighbors[node].size
  size == 0 or size > 2 or (size == 2 and @is_chosen[node])
}

spec fn Work.is_settled_or_waiting(self, node: Int) -> Bool {
  @is_settled(node) or @waiting.has(node)
}

// Which of the original edges are up.
spec data Outage { is_up: List<Bool> }

// One of two sides for each node.
spec data Sides { is_near: List<Bool> }

spec fn is_part_up(parts: [Part], outage: Outage, at: Int) -> Bool {
  decreases at

  0 <= at < parts.size and match parts[at].shape {
    :edge(edge) => outage.is_up.get(edge) else false
    :series(a, b) =>
      a < at and b < at and is_part_up(parts, outage, a) and is_part_up(parts, outage, b)
    :parallel(a, b) =>
      a < at and b < at and (is_part_up(parts, outage, a) or is_part_up(parts, outage, b))
  }
}

spec fn Work.part_between(self, a: Int, b: Int) -> Size? {
  if 0 <= a < @neighbors.size and 0 <= b < @neighbors.size { @neighbors[a].get(b) } else { none }
}

spec fn Work.is_linked(self, outage: Outage, a: Int, b: Int) -> Bool {
  @part_between(a, b) is some(part) and is_part_up(@parts, outage, part)
}

spec fn Work.is_node_up(self, outage: Outage, node: Int) -> Bool {
  not (0 <= node < @own_parts.size
    and @own_parts[node] is some(own)
    and not is_part_up(@parts, outage, own))
}

// Whether the part between two nodes is up, and so are they.
spec fn Work.is_open(self, outage: Outage, a: Int, b: Int) -> Bool {
  @is_linked(outage, a, b) and @is_node_up(outage, a) and @is_node_up(outage, b)
}

// Whether there are chosen nodes on both sides, and no open way between the sides.
spec fn Work.is_parted_into(self, outage: Outage, sides: Sides) -> Bool {
  count = @is_chosen.size
  sides.is_near.size == count
    and (any node in 0..count { @is_chosen[node] and sides.is_near[node] })
    and (any node in 0..count { @is_chosen[node] and not sides.is_near[node] })
    and every a in 0..count {
      every b in 0..count {
        if @is_open(outage, a, b) { sides.is_near[a] == sides.is_near[b] }
      }
    }
}

spec fn Work.is_parted(self, outage: Outage) -> Bool {
  any sides: Sides { @is_parted_into(outage, sides) }
}

// Whether this outage is a disconnection.
spec fn Work.is_apart(self, outage: Outage) -> Bool {
  @is_parted(outage) or any part in @required { not is_part_up(@parts, outage, part) }
}

spec fn are_ends(a: Int, b: Int, from: Int, to: Int) -> Bool {
  (a == from and b == to) or (a == to and b == from)
}

// Twice the number of parts that are still between nodes.
spec fn Work.end_count(self) -> Int { @neighbors.sum(each => each.size) }

// Merges the ends of links that never fail, unless one of those can, and leaves out the edges that
// can't matter.
fn Work.new(graph: Graph) -> Work {
  proved require graph.is_valid()
  claim result.is_valid() and result.edge_count == graph.edges.size
  claim every node in 0..result.neighbors.size { result.waiting.has(node) }

  sure = graph.groups_joined_by(edge => edge.never_fails())
  possible = graph.groups_joined_by(edge => not edge.is_always_down())
  is_chosen =
    List.filled_by(graph.node_count(), node => sure.leader(node) == node and sure.has_chosen(node))
  var work = Work {
    edge_count: graph.edges.size,
    neighbors: List.filled(graph.node_count(), Map<Size, Size>()),
    own_parts: List.filled(graph.node_count(), none),
    chosen_count: is_chosen.count(flag => flag),
    is_chosen,
    waiting: List.filled_by(graph.node_count(), node => node),
  }

  for at, edge in graph.edges {
    invariant work.is_valid() and work.edge_count == graph.edges.size

    (from, to) = (sure.leader(edge.from), sure.leader(edge.to))
    if edge.is_always_down() or not (possible.has_chosen(from) and possible.has_chosen(to)) {
      continue
    }

    if from != to {
      part = work.add_part(:edge(at), edge.rate)
      work.connect(from, to, part)
    } else if edge.is_node() and not edge.never_fails() {
      part = work.add_part(:edge(at), edge.rate)
      if work.is_chosen[from] { work.required.push(part) } else { work.own_parts[from] = part }
    }
  }

  work
}

fn Work.add_part(edit self, shape: Shape, rate: F64) -> Size {
  @parts.push(Part { shape, rate })
  @parts.size - 1
}

fn Work.in_series(edit self, a: Size, b: Size) -> Size {
  proved require a < @parts.size, b < @parts.size

  @add_part(:series(a, b), rates.series(@parts[a].rate, @parts[b].rate))
}

fn Work.in_parallel(edit self, a: Size, b: Size) -> Size {
  proved require a < @parts.size, b < @parts.size

  @add_part(:parallel(a, b), rates.parallel(@parts[a].rate, @parts[b].rate))
}

// Puts a part between two nodes, in parallel with any that's there already.
fn Work.connect(edit self, from: Size, to: Size, part: Size) {
  proved require @is_valid(), from < @neighbors.size, to < @neighbors.size, from != to
  proved require part < @parts.size
  claim @is_valid() and @neighbors.size == old @neighbors.size
  claim @end_count() <= (old self).end_count() + 2
  claim (old @parts).is_prefix_of(@parts)
  claim every outage: Outage {
    every a in 0..@neighbors.size {
      every b in 0..@neighbors.size {
        @is_linked(outage, a, b)
          == ((old self).is_linked(outage, a, b)
            or (are_ends(a, b, from, to) and is_part_up(old @parts, outage, part)))
      }
    }
  }

  claim every other in 0..@neighbors.size {
    other == from or other == to or identical(@neighbors[other], (old @neighbors)[other])
  }

  spec before = self
  whole = if @neighbors[from].get(to) is some(existing) {
    @in_parallel(existing, part)
  } else {
    part
  }

  @neighbors[from][to] = whole
  @neighbors[to][from] = whole
  prove every outage: Outage {
    every at in 0..before.parts.size {
      is_part_up(@parts, outage, at) == is_part_up(before.parts, outage, at)
    }
  }
}

// Takes away the part between two nodes. A rule may then apply to the second.
fn Work.disconnect(edit self, node: Size, neighbor: Size) {
  proved require @is_valid(), node < @neighbors.size, @neighbors[node].has(neighbor)
  claim @is_valid() and @neighbors.size == old @neighbors.size
  claim @end_count() == (old self).end_count() - 2
  claim @neighbors[node].size == (old @neighbors)[node].size - 1
  claim @waiting == old @waiting + [neighbor]
  claim every a in 0..@neighbors.size {
    every b in 0..@neighbors.size {
      @part_between(a, b)
        == if are_ends(a, b, node, neighbor) { none } else { (old self).part_between(a, b) }
    }
  }

  claim every other in 0..@neighbors.size {
    other == node or other == neighbor or identical(@neighbors[other], (old @neighbors)[other])
  }

  claim every other: Size {
    other == neighbor or @neighbors[node].has(other) == (old @neighbors)[node].has(other)
  }

  _ = @neighbors[node].swap_remove(neighbor)
  _ = @neighbors[neighbor].swap_remove(node)
  @waiting.push(neighbor)
}

// Has a chosen node's neighbor be joined in its place, so that neighbor has to be up.
fn Work.pass_choice(edit self, node: Size, neighbor: Size) {
  proved require @is_valid(), node < @neighbors.size, neighbor < @neighbors.size
  proved require @is_chosen[node], node != neighbor
  claim @is_valid()

  if @is_chosen[neighbor] { @chosen_count -= 1 }
  @is_chosen[node] = false
  @is_chosen[neighbor] = true
  if @own_parts[neighbor].take() is some(own) { @required.push(own) }
}

// Applies the rules until none is left to apply.
fn Work.reduce_all(edit self) {
  proved require @is_valid(), every node in 0..@neighbors.size { @waiting.has(node) }
  claim @is_valid()
  claim @chosen_count <= 1 or every node in 0..@neighbors.size { @is_settled(node) }

  // Just the same outages are disconnections, so the odds are the same.
  claim every outage: Outage { @is_apart(outage) == (old self).is_apart(outage) }

  while @chosen_count > 1 and @waiting.pop() is some(node) {
    invariant @is_valid() and every each in 0..@neighbors.size { @is_settled_or_waiting(each) }
    decreases (@end_count(), @waiting.size)

    @reduce(node)
  }
}

// Removes a node if a rule applies to it.
fn Work.reduce(edit self, node: Size) {
  proved require @is_valid(), node < @neighbors.size, @chosen_count > 1
  claim @is_valid()
  claim identical(self, old self) or @end_count() < (old self).end_count()
  claim @neighbors.size == old @neighbors.size and @is_settled(node)
  claim every other in 0..@neighbors.size {
    if (old self).is_settled_or_waiting(other) { @is_settled_or_waiting(other) }
  }

  claim every outage: Outage { @is_apart(outage) == (old self).is_apart(outage) }

  spec before = self
  if @neighbors[node].size > 2 { return }
  match @neighbors[node].entry_list() {
    [only] => {
      // A dead end only matters if it's chosen.
      if @is_chosen[node] {
        @required.push(only.value)
        @pass_choice(node, only.key)
      }

      @disconnect(node, only.key)
      prove every outage: Outage { @is_apart(outage) == before.is_apart(outage) } by {
        dead_end_changes_nothing(before, self, outage, node, only.key, only.value)
      }
    }
    [left, right] if not @is_chosen[node] => {
      @disconnect(node, left.key)
      @disconnect(node, right.key)
      first = if @own_parts[node] is some(own) { @in_series(left.value, own) } else { left.value }
      part = @in_series(first, right.value)
      spec between = self
      @connect(left.key, right.key, part)
      prove every outage: Outage { @is_apart(outage) == before.is_apart(outage) } by {
        prove every at in 0..before.parts.size {
          is_part_up(between.parts, outage, at) == is_part_up(before.parts, outage, at)
            and is_part_up(@parts, outage, at) == is_part_up(before.parts, outage, at)
        } by {
          later_parts_change_nothing(before.parts, between.parts, outage, at)
        }

        prove every each in 0..@neighbors.size {
          @is_node_up(outage, each) == before.is_node_up(outage, each)
        }

        prove is_part_up(between.parts, outage, part)
          == (before.is_linked(outage, node, left.key)
            and before.is_node_up(outage, node)
            and before.is_linked(outage, node, right.key))
        prove every a in 0..@neighbors.size {
          every b in 0..@neighbors.size {
            between.is_linked(outage, a, b)
              == (a != node and b != node and before.is_linked(outage, a, b))
          }
        }

        series_changes_nothing(before, self, outage, node, left.key, right.key)
      }
    }
    else => {}
  }
}

// Numbers the remaining nodes from 0, as the core.
fn Work.finish(take self) -> Simplified {
  proved require @is_valid()
  proved require @chosen_count <= 1 or every node in 0..@neighbors.size { @is_settled(node) }
  claim result.is_valid() and result.edge_count == old @edge_count
  claim is_irreducible(result.core)

  var core = Graph { is_chosen: [], edges: [] }, core_parts = List<Size>()
  if @chosen_count > 1 {
    numbering = Numbering.of(@neighbors)
    core.is_chosen = numbering.kept.map(node => @is_chosen[node])
    (core.edges, core_parts) = @core_edges(numbering)
    for number, node in numbering.kept {
      own = @own_parts[node] else continue
      core.edges.push(Edge { from: number, to: number, rate: @parts[own].rate })
      core_parts.push(own)
    }

    prove every number in 0..core.is_chosen.size { has_enough_neighbors(core, number) } by {
      settled_node_has_enough(self, numbering, core, number)
    }
  }

  Simplified { edge_count: @edge_count, parts: @parts, required: @required, core, core_parts }
}

// The nodes that still have neighbors, and each one's position among those.
data Numbering { kept: List<Size>, numbers: List<Size> }

spec fn Numbering.covers(self, neighbors: [Map<Size, Size>], count: Int) -> Bool {
  @numbers.size == count
    and count <= neighbors.size
    and every number, node in @kept {
      node < count and neighbors[node].size > 0 and @numbers[node] == number
    }
    and every node, number in @numbers {
      neighbors[node].size == 0 or (number < @kept.size and @kept[number] == node)
    }
}

fn Numbering.of(neighbors: [Map<Size, Size>]) -> Numbering {
  claim result.covers(neighbors, neighbors.size)

  var numbering = Numbering { kept: [], numbers: [] }
  for node, each in neighbors {
    numbering.numbers.push(numbering.kept.size)
    if not each.is_empty() { numbering.kept.push(node) }
  }

  numbering
}

// An edge for each part that's still between two nodes, and those parts.
fn Work.core_edges(self, numbering: Numbering) -> (List<Edge>, List<Size>) {
  proved require are_mutual(@neighbors, @parts.size), numbering.covers(@neighbors, @neighbors.size)
  claim are_among(result.0, numbering.kept.size)
  claim result.1.size == result.0.size and are_below(result.1, @parts.size)
  claim @has_edges_up_to(@neighbors.size, numbering, result.0)

  var edges = List<Edge>(), parts = List<Size>()
  for node, neighbors in @neighbors {
    for neighbor, part in neighbors {
      invariant are_among(edges, numbering.kept.size)
      invariant parts.size == edges.size and are_below(parts, @parts.size)

      if neighbor > node { continue }  // The later of its two ends adds each edge.
      (from, to) = (numbering.numbers[node], numbering.numbers[neighbor])
      edges.push(Edge { from, to, rate: @parts[part].rate })
      parts.push(part)
    }
  }

  (edges, parts)
}

// Whether there's an edge between each two neighbors among the first `count` nodes.
spec fn Work.has_edges_up_to(self, count: Int, numbering: Numbering, edges: [Edge]) -> Bool {
  every node in 0..count {
    every other, _ in @neighbors[node] {
      other > node or are_adjacent(edges, numbering.numbers[node], numbering.numbers[other])
    }
  }
}
