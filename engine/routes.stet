// Says what it means for nodes to be joined, and decides it with a proved search. This works on
// the caller's own links and names, so that no renumbering lies between the proof and the answer.

part proofs/routes

// A link works in both directions, and fails independently of the others.
pub data Link { from: Text, to: Text, failure_probability: F64 }

// While a node is down, none of its links can be used. It fails independently of everything else.
pub data Node { name: Text, failure_probability: F64 }

// Spec data has no upper limit, so a route may be of any length.
pub spec data Hops { count: Int }

// Whether `end` can be reached from `start` over at most `hops` links that are up.
pub spec fn is_within(links: [Link], is_up: [Bool], start: Str, end: Str, hops: Int) -> Bool {
  decreases hops

  start == end
    or (hops > 0 and any at in 0..min(links.size, is_up.size) {
      is_up[at]
        and ((links[at].to == end and is_within(links, is_up, start, links[at].from, hops - 1))
          or (links[at].from == end and is_within(links, is_up, start, links[at].to, hops - 1)))
    })
}

pub spec fn has_route(links: [Link], is_up: [Bool], start: Str, end: Str) -> Bool {
  any hops: Hops { is_within(links, is_up, start, end, hops.count) }
}

// Whether links that are up lead from the first chosen node to each of the others.
pub spec fn are_joined(links: [Link], is_up: [Bool], chosen: [Text]) -> Bool {
  every node in chosen { has_route(links, is_up, chosen[0], node) }
}

// Which links can be used once those at the positions in `cut` are removed, and so are the nodes
// that `down` names. A node that's removed is left with no route to any other.
pub spec fn up_without(links: [Link], cut: [Int], down: [Text]) -> [Bool] {
  range_list(0, links.size)
    .map(at => not cut.has(at) and not down.has(links[at].from) and not down.has(links[at].to))
}

// Whether removing these links and nodes leaves some chosen node with no route to the first.
pub spec fn separates(links: [Link], cut: [Int], down: [Text], chosen: [Text]) -> Bool {
  not are_joined(links, up_without(links, cut, down), chosen)
}

// Whether each position is a link's, and putting back any one link or node joins the chosen nodes.
pub spec fn has_none_to_spare(links: [Link], cut: [Int], down: [Text], chosen: [Text]) -> Bool {
  (every at in cut {
    0 <= at < links.size and not separates(links, cut.filter(other => other != at), down, chosen)
  })
    and every name in down {
      not separates(links, cut, down.filter(other => other != name), chosen)
    }
}

// Call all that a chosen node can still reach a side. A cut has nothing to spare just when each of
// its links and nodes, put back alone, would open a way out of every side. So one search for each
// side does, however large the cut is.
pub fn is_minimal_cut(links: [Link], cut: [Int], down: [Text], chosen: [Text]) -> Bool {
  require not chosen.is_empty()
  claim result
    == (separates(links, cut, down, chosen) and has_none_to_spare(links, cut, down, chosen))

  (removed, gone) = (Set.of(cut), Set.of(down))
  is_up = List.filled_by(links.size, at => not removed.has(at) and avoids(links[at], gone))
  prove is_up == up_without(links, cut, down)
  touching = links_by_node(links)
  all_chosen = Set.of(chosen)
  var seen = Set<Text>()
  for done, start in chosen {
    invariant every node in chosen[..done] { seen.has(node) }
    invariant every node in seen {
      separates(links, cut, down, chosen) and goes_with_each(links, cut, down, chosen[0], node)
    }

    if seen.has(start) { continue }
    side = reachable(links, touching, is_up, start)
    proof cut_opens_side(links, cut, down, chosen, side, done)
    if chosen.all(node => side.has(node)) { return false }

    if not is_opened_by_each(links, touching, cut, down, removed, gone, side) { return false }
    proof side_goes_with_each(links, cut, down, chosen[0], side, start)
    seen.add_all(side.intersection(all_chosen))
  }

  proof all_going_with_each_joins(links, cut, down, chosen)
  true
}

// `removed` and `gone` are `cut` and `down` as sets.
fn is_opened_by_each(
  links: [Link],
  touching: Map<Text, List<Size>>,
  cut: [Int],
  down: [Text],
  removed: Set<Int>,
  gone: Set<Text>,
  side: Set<Text>,
) -> Bool {
  proved require lists_ends(touching, links, links.size),
    is_closed(links, up_without(links, cut, down), side)
  proved require (every at: Int { removed.has(at) == cut.has(at) }),
    every name: Text { gone.has(name) == down.has(name) }
  claim result == each_opens(links, cut, down, side)

  prove every at in cut {
    if 0 <= at < links.size {
      is_closed(links, with_link_back(links, cut, down, at), side)
        != (avoids(links[at], gone) and leaves(links[at], side))
    }
  }

  if not cut.all(
    at => 0 <= at < links.size and avoids(links[at], gone) and leaves(links[at], side)
  ) {
    return false
  }

  if down.is_empty() { return true }
  blockers = nodes_in_the_way(links, touching, removed, gone, side)
  prove every name in down {
    is_closed(links, with_node_back(links, cut, down, name), side) != blockers.has(name)
  } by {
    node_opens(links, cut, down, removed, gone, side, name)
  }

  down.all(name => blockers.has(name))
}

fn avoids(link: Link, nodes: Set<Text>) -> Bool {
  not nodes.has(link.from) and not nodes.has(link.to)
}

fn leaves(link: Link, side: Set<Text>) -> Bool { side.has(link.from) != side.has(link.to) }

// The nodes that are each all that stops some link from leading out of a side.
fn nodes_in_the_way(
  links: [Link],
  touching: Map<Text, List<Size>>,
  removed: Set<Int>,
  gone: Set<Text>,
  side: Set<Text>,
) -> Set<Text> {
  proved require lists_ends(touching, links, links.size)
  claim every name in result { is_in_the_way(links, removed, gone, side, name) }
  claim every at in 0..links.size {
    removed.has(at) or has_stops_of(result, links[at], gone, side)
  }

  var found = Set<Text>()
  for node in side {
    invariant every name in found { is_in_the_way(links, removed, gone, side, name) }
    invariant every at in 0..links.size {
      removed.has(at)
        or has_stops_of(found, links[at], gone, side)
        or _rest.has(links[at].from)
        or _rest.has(links[at].to)
    }

    spec before = found
    nearby = touching.get(node) else []
    for done, via in nearby {
      invariant every name in found { is_in_the_way(links, removed, gone, side, name) }
      invariant every name in before { found.has(name) }
      invariant every at in nearby[..done] {
        removed.has(at) or has_stops_of(found, links[at], gone, side)
      }

      link = links[via]
      if removed.has(via) or not leaves(link, side) { continue }
      if not gone.has(link.from) { found.add(link.to) }
      if not gone.has(link.to) { found.add(link.from) }
    }
  }

  found
}

// Which links pass a test of their failure probability, and have ends that both pass it too.
pub fn usable_links(links: [Link], nodes: [Node], is_up: pure fn(F64) -> Bool) -> List<Bool> {
  claim result.size == links.size
  claim every at, link in links {
    result[at]
      == (is_up(link.failure_probability) and every node in nodes {
        if link.from == node.name or link.to == node.name { is_up(node.failure_probability) }
      })
  }

  down = Set.of(nodes.filter(node => not is_up(node.failure_probability)).map(node => node.name))
  links.map(link => is_up(link.failure_probability) and avoids(link, down))
}

pub fn joins_all(links: [Link], is_up: [Bool], chosen: [Text]) -> Bool {
  require is_up.size == links.size
  claim result == are_joined(links, is_up, chosen)

  if chosen.is_empty() { return true }
  reached = reachable(links, links_by_node(links), is_up, chosen[0])
  proof side_decides(links, is_up, reached, chosen)
  chosen.all(node => reached.has(node))
}

// Whether `side` is just the nodes that have a route from `start`.
spec fn is_side_of(links: [Link], is_up: [Bool], side: Set<Text>, start: Str) -> Bool {
  side.has(start)
    and is_closed(links, is_up, side)
    and every node in side { has_route(links, is_up, start, node) }
}

fn reachable(
  links: [Link],
  touching: Map<Text, List<Size>>,
  is_up: [Bool],
  start: Str,
) -> Set<Text> {
  require is_up.size == links.size
  proved require lists_ends(touching, links, links.size)
  claim is_side_of(links, is_up, result, start)

  var reached = Set<Text>(), waiting: List<Text> = [start]
  reached.add(start)
  while waiting.pop() is some(node) {
    invariant reached.has(start) and every seen in waiting { reached.has(seen) }
    invariant every seen in reached { has_route(links, is_up, start, seen) }
    invariant every at in 0..links.size {
      if is_up[at] and reached.has(links[at].from) != reached.has(links[at].to) {
        waiting.has(links[at].from) or waiting.has(links[at].to)
      }
    }

    // A node only starts to wait when it's first reached, and a Set's size has a limit.
    decreases waiting.size + (1 << 56) - reached.size

    spec lead = reached.size - waiting.size
    nearby = touching.get(node) else []
    for done, via in nearby {
      invariant reached.has(start) and reached.has(node) and reached.size - waiting.size == lead
      invariant every seen in waiting { reached.has(seen) }
      invariant every seen in reached { has_route(links, is_up, start, seen) }
      invariant every at in 0..links.size {
        if is_up[at] and reached.has(links[at].from) != reached.has(links[at].to) {
          waiting.has(links[at].from) or waiting.has(links[at].to) or nearby[done..].has(at)
        }
      }

      other = if links[via].from == node { links[via].to } else { links[via].from }
      if is_up[via] and not reached.has(other) {
        proof route_goes_on(links, is_up, start, via, node, other)
        reached.add(other)
        waiting.push(other)
      }
    }
  }

  reached
}

fn links_by_node(links: [Link]) -> Map<Text, List<Size>> {
  claim lists_ends(result, links, links.size)

  var touching = Map<Text, List<Size>>()
  for at, link in links {
    invariant lists_ends(touching, links, at)

    touching.get_or_insert(link.from, []).push(at)
    touching.get_or_insert(link.to, []).push(at)
  }

  touching
}

// Whether the first `count` links are each listed under both of their ends, and nowhere else.
spec fn lists_ends(touching: Map<Text, List<Size>>, links: [Link], count: Int) -> Bool {
  count <= links.size
    and every node, nearby in touching {
      every at in nearby {
        at < count and (links[at].from == node or links[at].to == node)
      }
    }
    and every at in 0..count {
      touching.get(links[at].from) is some(from)
        and from.has(at)
        and touching.get(links[at].to) is some(to)
        and to.has(at)
    }
}

// Whether no link that's up leaves `side`.
spec fn is_closed(links: [Link], is_up: [Bool], side: Set<Text>) -> Bool {
  every at in 0..min(links.size, is_up.size) {
    if is_up[at] { side.has(links[at].from) == side.has(links[at].to) }
  }
}
