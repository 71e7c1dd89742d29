// Lemmas about routes.
part of routes

proof fn route_goes_on(links: [Link], is_up: [Bool], start: Str, via: Int, near: Str, far: Str) {
  require is_up.size == links.size, 0 <= via < links.size, is_up[via]
  require (links[via].from == near and links[via].to == far)
    or (links[via].to == near and links[via].from == far)
  require has_route(links, is_up, start, near)
  claim has_route(links, is_up, start, far)

  prove every hops: Hops {
    if is_within(links, is_up, start, near, hops.count) { has_route(links, is_up, start, far) }
  } by {
    prove is_within(links, is_up, start, far, Hops { count: max(hops.count, 0) + 1 }.count)
  }
}

// No route leaves or enters the union of two sides, if no link that's up does.
proof fn routes_stay_inside(
  links: [Link],
  is_up: [Bool],
  near: Set<Text>,
  far: Set<Text>,
  start: Str,
  end: Str,
  hops: Int,
) {
  require is_union_closed(links, is_up, near, far)
  claim if is_within(links, is_up, start, end, hops) {
    is_in_either(near, far, start) == is_in_either(near, far, end)
  }

  decreases hops

  if hops > 0 {
    prove every link in links {
      (if is_within(links, is_up, start, link.from, hops - 1) {
        is_in_either(near, far, start) == is_in_either(near, far, link.from)
      })
        and (if is_within(links, is_up, start, link.to, hops - 1) {
          is_in_either(near, far, start) == is_in_either(near, far, link.to)
        })
    } by {
      routes_stay_inside(links, is_up, near, far, start, link.from, hops - 1)
      routes_stay_inside(links, is_up, near, far, start, link.to, hops - 1)
    }
  }
}

spec fn is_in_either(near: Set<Text>, far: Set<Text>, node: Str) -> Bool {
  near.has(node) or far.has(node)
}

spec fn is_union_closed(links: [Link], is_up: [Bool], near: Set<Text>, far: Set<Text>) -> Bool {
  every at in 0..min(links.size, is_up.size) {
    if is_up[at] {
      is_in_either(near, far, links[at].from) == is_in_either(near, far, links[at].to)
    }
  }
}

proof fn route_stays_inside(
  links: [Link],
  is_up: [Bool],
  near: Set<Text>,
  far: Set<Text>,
  start: Str,
  end: Str,
) {
  claim if is_union_closed(links, is_up, near, far) and has_route(links, is_up, start, end) {
    is_in_either(near, far, start) == is_in_either(near, far, end)
  }

  if is_union_closed(links, is_up, near, far) {
    prove every hops: Hops {
      if is_within(links, is_up, start, end, hops.count) {
        is_in_either(near, far, start) == is_in_either(near, far, end)
      }
    } by {
      routes_stay_inside(links, is_up, near, far, start, end, hops.count)
    }
  }
}

proof fn side_decides(links: [Link], is_up: [Bool], side: Set<Text>, chosen: [Text]) {
  require chosen.size > 0, is_side_of(links, is_up, side, chosen[0])
  claim are_joined(links, is_up, chosen) == every node in chosen { side.has(node) }

  prove every node in chosen {
    if has_route(links, is_up, chosen[0], node) { side.has(node) }
  } by {
    route_stays_inside(links, is_up, side, side, chosen[0], node)
  }
}

// If a route joins two nodes, then with more links up, whatever reaches one reaches the other.
proof fn ends_are_reached_alike(
  links: [Link],
  fewer: [Bool],
  more: [Bool],
  origin: Str,
  start: Str,
  end: Str,
  hops: Int,
) {
  require fewer.size == links.size,
    more.size == links.size,
    every at in 0..fewer.size {
      if fewer[at] { more[at] }
    }

  claim if is_within(links, fewer, start, end, hops) {
    has_route(links, more, origin, start) == has_route(links, more, origin, end)
  }

  decreases hops

  if hops > 0 {
    prove every at in 0..links.size {
      if fewer[at]
          and (is_within(links, fewer, start, links[at].from, hops - 1)
            or is_within(links, fewer, start, links[at].to, hops - 1)) {
        has_route(links, more, origin, start) == has_route(links, more, origin, links[at].from)
          and has_route(links, more, origin, start) == has_route(links, more, origin, links[at].to)
      }
    } by {
      ends_are_reached_alike(links, fewer, more, origin, start, links[at].from, hops - 1)
      ends_are_reached_alike(links, fewer, more, origin, start, links[at].to, hops - 1)
      link_is_reached_alike(links, more, origin, at)
    }
  }
}

proof fn link_is_reached_alike(links: [Link], is_up: [Bool], origin: Str, at: Int) {
  require is_up.size == links.size, 0 <= at < links.size, is_up[at]
  claim has_route(links, is_up, origin, links[at].from)
    == has_route(links, is_up, origin, links[at].to)

  (from, to) = (links[at].from, links[at].to)
  if has_route(links, is_up, origin, from) { route_goes_on(links, is_up, origin, at, from, to) }
  if has_route(links, is_up, origin, to) { route_goes_on(links, is_up, origin, at, to, from) }
}

proof fn side_is_reached_alike(
  links: [Link],
  fewer: [Bool],
  more: [Bool],
  origin: Str,
  side: Set<Text>,
  start: Str,
) {
  require fewer.size == links.size,
    more.size == links.size,
    every at in 0..fewer.size {
      if fewer[at] { more[at] }
    }

  require is_side_of(links, fewer, side, start)
  claim every node in side {
    has_route(links, more, origin, start) == has_route(links, more, origin, node)
  }

  prove every node in side {
    every hops: Hops {
      if is_within(links, fewer, start, node, hops.count) {
        has_route(links, more, origin, start) == has_route(links, more, origin, node)
      }
    }
  } by {
    ends_are_reached_alike(links, fewer, more, origin, start, node, hops.count)
  }
}

// Whether some link that isn't removed leaves a side, with this node at one end, and one that isn't
// gone at the other.
spec fn is_in_the_way(
  links: [Link],
  removed: Set<Int>,
  gone: Set<Text>,
  side: Set<Text>,
  name: Str,
) -> Bool {
  any at, link in links {
    not removed.has(at)
      and leaves(link, side)
      and ((link.to == name and not gone.has(link.from))
        or (link.from == name and not gone.has(link.to)))
  }
}

// Whether `found` has each node that this link puts in the way.
spec fn has_stops_of(found: Set<Text>, link: Link, gone: Set<Text>, side: Set<Text>) -> Bool {
  not leaves(link, side)
    or ((gone.has(link.from) or found.has(link.to)) and (gone.has(link.to) or found.has(link.from)))
}

spec fn with_link_back(links: [Link], cut: [Int], down: [Text], at: Int) -> [Bool] {
  up_without(links, cut.filter(other => other != at), down)
}

spec fn with_node_back(links: [Link], cut: [Int], down: [Text], name: Str) -> [Bool] {
  up_without(links, cut, down.filter(other => other != name))
}

// Whether each of a cut's links and nodes, put back alone, opens a way out of a side.
spec fn each_opens(links: [Link], cut: [Int], down: [Text], side: Set<Text>) -> Bool {
  (every at in cut {
    0 <= at < links.size and not is_closed(links, with_link_back(links, cut, down, at), side)
  })
    and every name in down {
      not is_closed(links, with_node_back(links, cut, down, name), side)
    }
}

proof fn node_opens(
  links: [Link],
  cut: [Int],
  down: [Text],
  removed: Set<Int>,
  gone: Set<Text>,
  side: Set<Text>,
  name: Str,
) {
  require is_closed(links, up_without(links, cut, down), side)
  require (every at: Int { removed.has(at) == cut.has(at) }),
    every other: Text { gone.has(other) == down.has(other) }
  claim is_closed(links, with_node_back(links, cut, down, name), side)
    != is_in_the_way(links, removed, gone, side, name)
}

// Whether, with any one of a cut's links and nodes put back, `origin` reaches `node` just when it
// reaches what was put back.
spec fn goes_with_each(links: [Link], cut: [Int], down: [Text], origin: Str, node: Str) -> Bool {
  (every at in cut {
    0 <= at < links.size
      and are_reached_alike(
        links,
        with_link_back(links, cut, down, at),
        origin,
        node,
        links[at].from,
      )
  })
    and every name in down {
      are_reached_alike(links, with_node_back(links, cut, down, name), origin, node, name)
    }
}

spec fn are_reached_alike(links: [Link], is_up: [Bool], origin: Str, a: Str, b: Str) -> Bool {
  has_route(links, is_up, origin, a) == has_route(links, is_up, origin, b)
}

// Chosen nodes can't be joined while a side that has just some of them stays closed.
proof fn closed_side_parts(links: [Link], is_up: [Bool], chosen: [Text], side: Set<Text>) {
  require (any node in chosen { side.has(node) }), any node in chosen { not side.has(node) }
  claim if is_closed(links, is_up, side) { not are_joined(links, is_up, chosen) }

  prove every node in chosen {
    if is_closed(links, is_up, side) and has_route(links, is_up, chosen[0], node) {
      side.has(chosen[0]) == side.has(node)
    }
  } by {
    route_stays_inside(links, is_up, side, side, chosen[0], node)
  }
}

// So a cut with nothing to spare has to open each side.
proof fn cut_opens_side(
  links: [Link],
  cut: [Int],
  down: [Text],
  chosen: [Text],
  side: Set<Text>,
  start: Int,
) {
  require 0 <= start < chosen.size,
    is_side_of(links, up_without(links, cut, down), side, chosen[start])
  claim separates(links, cut, down, chosen) == any node in chosen { not side.has(node) }
  claim if separates(links, cut, down, chosen) and has_none_to_spare(links, cut, down, chosen) {
    each_opens(links, cut, down, side)
  }

  is_up = up_without(links, cut, down)
  if every node in chosen { side.has(node) } {
    side_is_reached_alike(links, is_up, is_up, chosen[0], side, chosen[start])
  } else {
    closed_side_parts(links, is_up, chosen, side)
    prove every at in cut {
      if is_closed(links, with_link_back(links, cut, down, at), side) {
        not are_joined(links, with_link_back(links, cut, down, at), chosen)
      }
    } by {
      closed_side_parts(links, with_link_back(links, cut, down, at), chosen, side)
    }

    prove every name in down {
      if is_closed(links, with_node_back(links, cut, down, name), side) {
        not are_joined(links, with_node_back(links, cut, down, name), chosen)
      }
    } by {
      closed_side_parts(links, with_node_back(links, cut, down, name), chosen, side)
    }
  }
}

// If more links open a side, and they all meet at one node, the whole side is joined to that node.
proof fn opened_side_goes_with(
  links: [Link],
  fewer: [Bool],
  more: [Bool],
  origin: Str,
  side: Set<Text>,
  start: Str,
  hub: Str,
) {
  require fewer.size == links.size, more.size == links.size
  require every at in 0..links.size {
    fewer[at] == more[at] or (more[at] and (links[at].from == hub or links[at].to == hub))
  }

  require is_side_of(links, fewer, side, start), not is_closed(links, more, side)
  claim every node in side { are_reached_alike(links, more, origin, node, hub) }

  side_is_reached_alike(links, fewer, more, origin, side, start)
  prove every at in 0..links.size {
    if more[at] {
      are_reached_alike(links, more, origin, links[at].from, links[at].to)
    }
  } by {
    link_is_reached_alike(links, more, origin, at)
  }
}

proof fn side_goes_with_each(
  links: [Link],
  cut: [Int],
  down: [Text],
  origin: Str,
  side: Set<Text>,
  start: Str,
) {
  require is_side_of(links, up_without(links, cut, down), side, start),
    each_opens(links, cut, down, side)
  claim every node in side { goes_with_each(links, cut, down, origin, node) }

  is_up = up_without(links, cut, down)
  prove every at in cut {
    every node in side {
      are_reached_alike(links, with_link_back(links, cut, down, at), origin, node, links[at].from)
    }
  } by {
    opened_side_goes_with(
      links,
      is_up,
      with_link_back(links, cut, down, at),
      origin,
      side,
      start,
      links[at].from,
    )
  }

  prove every name in down {
    every node in side {
      are_reached_alike(links, with_node_back(links, cut, down, name), origin, node, name)
    }
  } by {
    opened_side_goes_with(
      links,
      is_up,
      with_node_back(links, cut, down, name),
      origin,
      side,
      start,
      name,
    )
  }
}

proof fn all_going_with_each_joins(links: [Link], cut: [Int], down: [Text], chosen: [Text]) {
  require chosen.size > 0,
    every node in chosen { goes_with_each(links, cut, down, chosen[0], node) }
  claim has_none_to_spare(links, cut, down, chosen)

  prove every at in cut {
    is_within(
      links,
      with_link_back(links, cut, down, at),
      chosen[0],
      chosen[0],
      Hops { count: 0 }.count,
    )
  }
}

// Bringing more links up never parts nodes that were joined.
pub proof fn more_links_still_join(links: [Link], fewer: [Bool], more: [Bool], chosen: [Text]) {
  require fewer.size == more.size,
    every at in 0..fewer.size {
      if fewer[at] { more[at] }
    }

  claim if are_joined(links, fewer, chosen) { are_joined(links, more, chosen) }

  prove every node in chosen {
    every hops: Hops {
      if is_within(links, fewer, chosen[0], node, hops.count) {
        is_within(links, more, chosen[0], node, hops.count)
      }
    }
  } by {
    route_survives(links, fewer, more, chosen[0], node, hops.count)
  }
}

proof fn route_survives(
  links: [Link],
  fewer: [Bool],
  more: [Bool],
  start: Str,
  end: Str,
  hops: Int,
) {
  require fewer.size == more.size,
    every at in 0..fewer.size {
      if fewer[at] { more[at] }
    }

  claim if is_within(links, fewer, start, end, hops) { is_within(links, more, start, end, hops) }
  decreases hops

  if hops > 0 {
    prove every link in links {
      (if is_within(links, fewer, start, link.from, hops - 1) {
        is_within(links, more, start, link.from, hops - 1)
      })
        and (if is_within(links, fewer, start, link.to, hops - 1) {
          is_within(links, more, start, link.to, hops - 1)
        })
    } by {
      route_survives(links, fewer, more, start, link.from, hops - 1)
      route_survives(links, fewer, more, start, link.to, hops - 1)
    }
  }
}
