// Lemmas about simplifying.
part of simplify

proof fn later_parts_change_nothing(earlier: [Part], all: [Part], outage: Outage, at: Int) {
  require earlier.is_prefix_of(all), 0 <= at < earlier.size
  claim is_part_up(all, outage, at) == is_part_up(earlier, outage, at)
  decreases at

  if earlier[at].shape is :series(a, b) | :parallel(a, b) and a < at and b < at {
    later_parts_change_nothing(earlier, all, outage, a)
    later_parts_change_nothing(earlier, all, outage, b)
  }
}

// The same sides, but with a node moved to the side of another.
spec fn Sides.with_node_beside(self, node: Int, other: Int) -> Sides {
  if 0 <= node < @is_near.size and 0 <= other < @is_near.size {
    Sides { is_near: @is_near.with_item_at(node, @is_near[other]) }
  } else {
    self
  }
}

// Sides that part the network with a dead end also part it without, and the other way round once
// the dead end is put beside its neighbor.
proof fn dead_end_changes_nothing(
  before: Work,
  after: Work,
  outage: Outage,
  node: Size,
  neighbor: Size,
  part: Size,
) {
  count = before.neighbors.size

  require before.is_valid(), node < count, before.part_between(node, neighbor) == part
  require every other in 0..count {
    other == neighbor or before.part_between(node, other) is none
  }

  require any other in 0..count { other != node and before.is_chosen[other] }
  require identical(after.parts, before.parts), after.is_chosen.size == count
  require every a in 0..count {
    every b in 0..count {
      after.part_between(a, b)
        == if are_ends(a, b, node, neighbor) { none } else { before.part_between(a, b) }
    }
  }

  require if before.is_chosen[node] {
    after.required
        == (if before.own_parts[neighbor] is some(own) {
          before.required + [part] + [own]
        } else {
          before.required + [part]
        })
      and after.own_parts == before.own_parts.with_item_at(neighbor, none)
      and after.is_chosen == before.is_chosen.with_item_at(node, false).with_item_at(neighbor, true)
  } else {
    after.required == before.required
      and after.is_chosen == before.is_chosen
      and after.own_parts == before.own_parts
  }

  claim after.is_apart(outage) == before.is_apart(outage)

  is_up = is_part_up(before.parts, outage, part)
  prove every other in 0..count {
    before.is_linked(outage, node, other) == (other == neighbor and is_up)
      and before.is_linked(outage, other, node) == (other == neighbor and is_up)
  }

  if before.is_chosen[node] and not (is_up and before.is_node_up(outage, neighbor)) {
    alone = Sides { is_near: range_list(0, count).map(each => each == node) }
    prove before.is_parted_into(outage, alone)
  } else {
    prove every each in 0..count {
      after.is_node_up(outage, each) == before.is_node_up(outage, each)
    }

    prove every sides: Sides {
      if before.is_parted_into(outage, sides) { after.is_parted_into(outage, sides) }
    }

    prove every sides: Sides {
      if after.is_parted_into(outage, sides) { before.is_parted(outage) }
    } by {
      prove before.is_parted_into(outage, sides.with_node_beside(node, neighbor))
    }
  }
}

// The middle of a series goes beside a neighbor that it has an open way to, if there is one.
proof fn series_changes_nothing(
  before: Work,
  after: Work,
  outage: Outage,
  node: Size,
  left: Size,
  right: Size,
) {
  count = before.neighbors.size

  require before.is_valid(), node < count, left < count, right < count, left != node, right != node
  require not before.is_chosen[node], after.is_chosen == before.is_chosen
  require every other in 0..count {
    other == left or other == right or before.part_between(node, other) is none
  }

  require every each in 0..count {
    after.is_node_up(outage, each) == before.is_node_up(outage, each)
  }

  is_bridged = before.is_linked(outage, node, left)
    and before.is_node_up(outage, node)
    and before.is_linked(outage, node, right)

  require every a in 0..count {
    every b in 0..count {
      after.is_linked(outage, a, b)
        == ((a != node and b != node and before.is_linked(outage, a, b))
          or (are_ends(a, b, left, right) and is_bridged))
    }
  }

  claim after.is_parted(outage) == before.is_parted(outage)

  prove every other in 0..count {
    before.is_linked(outage, node, other) == before.is_linked(outage, other, node)
  }

  beside = if before.is_open(outage, node, left) { left } else { right }
  prove every sides: Sides {
    if after.is_parted_into(outage, sides) { before.is_parted(outage) }
  } by {
    prove before.is_parted_into(outage, sides.with_node_beside(node, beside))
  }
}

proof fn settled_node_has_enough(work: Work, numbering: Numbering, core: Graph, number: Int) {
  require work.is_valid(), numbering.covers(work.neighbors, work.neighbors.size)
  require work.has_edges_up_to(work.neighbors.size, numbering, core.edges)
  require 0 <= number < numbering.kept.size, core.is_chosen.size == numbering.kept.size
  require core.is_chosen[number] == work.is_chosen[numbering.kept[number]]
  require work.is_settled(numbering.kept[number])
  claim has_enough_neighbors(core, number)

  node = numbering.kept[number]
  prove every other, _ in work.neighbors[node] {
    work.neighbors[other].has(node)
      and numbering.kept[numbering.numbers[other]] == other
      and are_adjacent(core.edges, number, numbering.numbers[other])
  }

  entries = work.neighbors[node].entry_list()
  (a, b) = (numbering.numbers[entries[0].key], numbering.numbers[entries[1].key])
  prove a != b and are_adjacent(core.edges, number, a) and are_adjacent(core.edges, number, b)
  if entries.size > 2 {
    c = numbering.numbers[entries[2].key]
    prove c != a and c != b and are_adjacent(core.edges, number, c)
  }
}
