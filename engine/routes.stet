// Says what it means for nodes to be joined, and decides it with a proved search. This works on
// the caller's own links and names, so that no renumbering lies between the proof and the answer.

// A link works in both directions, and fails independently of the others.
pub data Link { from: Text, to: Text, failure_probability: F64 }

// Spec data has no upper limit, so a route may be of any length.
pub spec data Hops { count: Int }

// Whether `end` can be reached from `start` over at most `hops` links that are up.
pub spec fn is_within(links: [Link], is_up: [Bool], start: Str, end: Str, hops: Int) -> Bool {
  decreases hops

  start == end
    or (hops > 0 and any at in 0..min(links.size, is_up.size) {
      is_up[at]
        and ((links[at].to == end and is_within(links, is_up, start, links[at].from, hops - 1))
          or (links[at].from == end and is_within(links, is_up, start, links[at].to, hops - 1)))
    })
}

pub spec fn has_route(links: [Link], is_up: [Bool], start: Str, end: Str) -> Bool {
  any hops: Hops { is_within(links, is_up, start, end, hops.count) }
}

// Whether links that are up lead from the first chosen node to each of the others.
pub spec fn are_joined(links: [Link], is_up: [Bool], chosen: [Text]) -> Bool {
  every node in chosen { has_route(links, is_up, chosen[0], node) }
}

// Whether removing the links at these positions leaves some chosen node with no route to the first.
pub spec fn separates(links: [Link], cut: [Int], chosen: [Text]) -> Bool {
  not are_joined(links, range_list(0, links.size).map(at => not cut.has(at)), chosen)
}

pub fn is_cut(links: [Link], cut: [Int], chosen: [Text]) -> Bool {
  claim result == separates(links, cut, chosen)

  removed = Set.of(cut)
  is_up = List.filled_by(links.size, at => not removed.has(at))
  not joins_all(links, is_up, chosen)
}

pub fn joins_all(links: [Link], is_up: [Bool], chosen: [Text]) -> Bool {
  require is_up.size == links.size
  claim result == are_joined(links, is_up, chosen)

  if chosen.is_empty() { return true }
  reached = reachable(links, is_up, chosen[0])
  prove every node in chosen {
    every hops: Hops {
      if is_within(links, is_up, chosen[0], node, hops.count) { reached.has(node) }
    }
  } by {
    routes_stay_inside(links, is_up, reached, chosen[0], node, hops.count)
  }

  chosen.all(node => reached.has(node))
}

fn reachable(links: [Link], is_up: [Bool], start: Str) -> Set<Text> {
  require is_up.size == links.size
  claim every node in result { has_route(links, is_up, start, node) }
  claim result.has(start) and is_closed(links, is_up, result)

  touching = links_by_node(links)
  var reached = Set<Text>(), waiting: List<Text> = [start]
  reached.add(start)
  while waiting.pop() is some(node) {
    invariant reached.has(start) and every seen in waiting { reached.has(seen) }
    invariant every seen in reached { has_route(links, is_up, start, seen) }
    invariant every at in 0..links.size {
      if is_up[at] and reached.has(links[at].from) != reached.has(links[at].to) {
        waiting.has(links[at].from) or waiting.has(links[at].to)
      }
    }

    nearby = touching.get(node) else []
    for done, via in nearby {
      invariant reached.has(start) and reached.has(node)
      invariant every seen in waiting { reached.has(seen) }
      invariant every seen in reached { has_route(links, is_up, start, seen) }
      invariant every at in 0..links.size {
        if is_up[at] and reached.has(links[at].from) != reached.has(links[at].to) {
          waiting.has(links[at].from) or waiting.has(links[at].to) or nearby[done..].has(at)
        }
      }

      other = if links[via].from == node { links[via].to } else { links[via].from }
      if is_up[via] and not reached.has(other) {
        proof route_goes_on(links, is_up, start, via, node, other)
        reached.add(other)
        waiting.push(other)
      }
    }
  }

  reached
}

fn links_by_node(links: [Link]) -> Map<Text, List<Size>> {
  claim lists_ends(result, links, links.size)

  var touching = Map<Text, List<Size>>()
  for at, link in links {
    invariant lists_ends(touching, links, at)

    touching.get_or_insert(link.from, []).push(at)
    touching.get_or_insert(link.to, []).push(at)
  }

  touching
}

// Whether the first `count` links are each listed under both of their ends, and nowhere else.
spec fn lists_ends(touching: Map<Text, List<Size>>, links: [Link], count: Int) -> Bool {
  count <= links.size
    and every node, nearby in touching {
      every at in nearby {
        at < count and (links[at].from == node or links[at].to == node)
      }
    }
    and every at in 0..count {
      touching.get(links[at].from) is some(from)
        and from.has(at)
        and touching.get(links[at].to) is some(to)
        and to.has(at)
    }
}

// Whether no link that's up leaves `side`.
spec fn is_closed(links: [Link], is_up: [Bool], side: Set<Text>) -> Bool {
  every at in 0..min(links.size, is_up.size) {
    if is_up[at] { side.has(links[at].from) == side.has(links[at].to) }
  }
}

proof fn route_goes_on(links: [Link], is_up: [Bool], start: Str, via: Int, near: Str, far: Str) {
  require is_up.size == links.size, 0 <= via < links.size, is_up[via]
  require (links[via].from == near and links[via].to == far)
    or (links[via].to == near and links[via].from == far)
  require has_route(links, is_up, start, near)
  claim has_route(links, is_up, start, far)

  prove every hops: Hops {
    if is_within(links, is_up, start, near, hops.count) { has_route(links, is_up, start, far) }
  } by {
    prove is_within(links, is_up, start, far, Hops { count: max(hops.count, 0) + 1 }.count)
  }
}

proof fn routes_stay_inside(
  links: [Link],
  is_up: [Bool],
  side: Set<Text>,
  start: Str,
  end: Str,
  hops: Int,
) {
  require is_closed(links, is_up, side), side.has(start)
  claim if is_within(links, is_up, start, end, hops) { side.has(end) }
  decreases hops

  if hops > 0 {
    prove every at in 0..links.size {
      (if is_within(links, is_up, start, links[at].from, hops - 1) { side.has(links[at].from) })
        and (if is_within(links, is_up, start, links[at].to, hops - 1) { side.has(links[at].to) })
    } by {
      routes_stay_inside(links, is_up, side, start, links[at].from, hops - 1)
      routes_stay_inside(links, is_up, side, start, links[at].to, hops - 1)
    }
  }
}

// Bringing more links up never parts nodes that were joined.
pub proof fn more_links_still_join(links: [Link], fewer: [Bool], more: [Bool], chosen: [Text]) {
  require fewer.size == more.size,
    every at in 0..fewer.size {
      if fewer[at] { more[at] }
    }

  claim if are_joined(links, fewer, chosen) { are_joined(links, more, chosen) }

  prove every node in chosen {
    every hops: Hops {
      if is_within(links, fewer, chosen[0], node, hops.count) {
        is_within(links, more, chosen[0], node, hops.count)
      }
    }
  } by {
    route_survives(links, fewer, more, chosen[0], node, hops.count)
  }
}

proof fn route_survives(
  links: [Link],
  fewer: [Bool],
  more: [Bool],
  start: Str,
  end: Str,
  hops: Int,
) {
  require fewer.size == more.size,
    every at in 0..fewer.size {
      if fewer[at] { more[at] }
    }

  claim if is_within(links, fewer, start, end, hops) { is_within(links, more, start, end, hops) }
  decreases hops

  if hops > 0 {
    prove every link in links {
      (if is_within(links, fewer, start, link.from, hops - 1) {
        is_within(links, more, start, link.from, hops - 1)
      })
        and (if is_within(links, fewer, start, link.to, hops - 1) {
          is_within(links, more, start, link.to, hops - 1)
        })
    } by {
      route_survives(links, fewer, more, start, link.from, hops - 1)
      route_survives(links, fewer, more, start, link.to, hops - 1)
    }
  }
}
