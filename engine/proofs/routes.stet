// Lemmas about routes.
part of routes

proof fn route_goes_on(links: [Link], is_up: [Bool], start: Str, via: Int, near: Str, far: Str) {
  require is_up.size == links.size, 0 <= via < links.size, is_up[via]
  require (links[via].from == near and links[via].to == far)
    or (links[via].to == near and links[via].from == far)
  require has_route(links, is_up, start, near)
  claim has_route(links, is_up, start, far)

  prove every hops: Hops {
    if is_within(links, is_up, start, near, hops.count) { has_route(links, is_up, start, far) }
  } by {
    prove is_within(links, is_up, start, far, Hops { count: max(hops.count, 0) + 1 }.count)
  }
}

// No route leaves or enters the union of two sides, if no link that's up does.
proof fn routes_stay_inside(
  links: [Link],
  is_up: [Bool],
  near: Set<Text>,
  far: Set<Text>,
  start: Str,
  end: Str,
  hops: Int,
) {
  require is_union_closed(links, is_up, near, far)
  claim if is_within(links, is_up, start, end, hops) {
    is_in_either(near, far, start) == is_in_either(near, far, end)
  }

  decreases hops

  if hops > 0 {
    prove every link in links {
      (if is_within(links, is_up, start, link.from, hops - 1) {
        is_in_either(near, far, start) == is_in_either(near, far, link.from)
      })
        and (if is_within(links, is_up, start, link.to, hops - 1) {
          is_in_either(near, far, start) == is_in_either(near, far, link.to)
        })
    } by {
      routes_stay_inside(links, is_up, near, far, start, link.from, hops - 1)
      routes_stay_inside(links, is_up, near, far, start, link.to, hops - 1)
    }
  }
}

spec fn is_in_either(near: Set<Text>, far: Set<Text>, node: Str) -> Bool {
  near.has(node) or far.has(node)
}

spec fn is_union_closed(links: [Link], is_up: [Bool], near: Set<Text>, far: Set<Text>) -> Bool {
  every at in 0..min(links.size, is_up.size) {
    if is_up[at] {
      is_in_either(near, far, links[at].from) == is_in_either(near, far, links[at].to)
    }
  }
}

proof fn route_stays_inside(
  links: [Link],
  is_up: [Bool],
  near: Set<Text>,
  far: Set<Text>,
  start: Str,
  end: Str,
) {
  claim if is_union_closed(links, is_up, near, far) and has_route(links, is_up, start, end) {
    is_in_either(near, far, start) == is_in_either(near, far, end)
  }

  if is_union_closed(links, is_up, near, far) {
    prove every hops: Hops {
      if is_within(links, is_up, start, end, hops.count) {
        is_in_either(near, far, start) == is_in_either(near, far, end)
      }
    } by {
      routes_stay_inside(links, is_up, near, far, start, end, hops.count)
    }
  }
}

proof fn side_decides(links: [Link], is_up: [Bool], side: Set<Text>, chosen: [Text]) {
  require chosen.size > 0, is_side_of(links, is_up, side, chosen[0])
  claim are_joined(links, is_up, chosen) == every node in chosen { side.has(node) }

  prove every node in chosen {
    if has_route(links, is_up, chosen[0], node) { side.has(node) }
  } by {
    route_stays_inside(links, is_up, side, side, chosen[0], node)
  }
}

// If a route joins two nodes, then with more links up, whatever reaches one reaches the other.
proof fn ends_are_reached_alike(
  links: [Link],
  fewer: [Bool],
  more: [Bool],
  origin: Str,
  start: Str,
  end: Str,
  hops: Int,
) {
  require fewer.size == links.size,
    more.size == links.size,
    every at in 0..fewer.size {
      if fewer[at] { more[at] }
    }

  claim if is_within(links, fewer, start, end, hops) {
    has_route(links, more, origin, start) == has_route(links, more, origin, end)
  }

  decreases hops

  if hops > 0 {
    prove every at in 0..links.size {
      if fewer[at]
          and (is_within(links, fewer, start, links[at].from, hops - 1)
            or is_within(links, fewer, start, links[at].to, hops - 1)) {
        has_route(links, more, origin, start) == has_route(links, more, origin, links[at].from)
          and has_route(links, more, origin, start) == has_route(links, more, origin, links[at].to)
      }
    } by {
      ends_are_reached_alike(links, fewer, more, origin, start, links[at].from, hops - 1)
      ends_are_reached_alike(links, fewer, more, origin, start, links[at].to, hops - 1)
      link_is_reached_alike(links, more, origin, at)
    }
  }
}

proof fn link_is_reached_alike(links: [Link], is_up: [Bool], origin: Str, at: Int) {
  require is_up.size == links.size, 0 <= at < links.size, is_up[at]
  claim has_route(links, is_up, origin, links[at].from)
    == has_route(links, is_up, origin, links[at].to)

  (from, to) = (links[at].from, links[at].to)
  if has_route(links, is_up, origin, from) { route_goes_on(links, is_up, origin, at, from, to) }
  if has_route(links, is_up, origin, to) { route_goes_on(links, is_up, origin, at, to, from) }
}

proof fn side_is_reached_alike(
  links: [Link],
  fewer: [Bool],
  more: [Bool],
  origin: Str,
  side: Set<Text>,
  start: Str,
) {
  require fewer.size == links.size,
    more.size == links.size,
    every at in 0..fewer.size {
      if fewer[at] { more[at] }
    }

  require is_side_of(links, fewer, side, start)
  claim every node in side {
    has_route(links, more, origin, start) == has_route(links, more, origin, node)
  }

  prove every node in side {
    every hops: Hops {
      if is_within(links, fewer, start, node, hops.count) {
        has_route(links, more, origin, start) == has_route(links, more, origin, node)
      }
    }
  } by {
    ends_are_reached_alike(links, fewer, more, origin, start, node, hops.count)
  }
}

// Bringing more links up never parts nodes that were joined.
pub proof fn more_links_still_join(links: [Link], fewer: [Bool], more: [Bool], chosen: [Text]) {
  require fewer.size == more.size,
    every at in 0..fewer.size {
      if fewer[at] { more[at] }
    }

  claim if are_joined(links, fewer, chosen) { are_joined(links, more, chosen) }

  prove every node in chosen {
    every hops: Hops {
      if is_within(links, fewer, chosen[0], node, hops.count) {
        is_within(links, more, chosen[0], node, hops.count)
      }
    }
  } by {
    route_survives(links, fewer, more, chosen[0], node, hops.count)
  }
}

proof fn route_survives(
  links: [Link],
  fewer: [Bool],
  more: [Bool],
  start: Str,
  end: Str,
  hops: Int,
) {
  require fewer.size == more.size,
    every at in 0..fewer.size {
      if fewer[at] { more[at] }
    }

  claim if is_within(links, fewer, start, end, hops) { is_within(links, more, start, end, hops) }
  decreases hops

  if hops > 0 {
    prove every link in links {
      (if is_within(links, fewer, start, link.from, hops - 1) {
        is_within(links, more, start, link.from, hops - 1)
      })
        and (if is_within(links, fewer, start, link.to, hops - 1) {
          is_within(links, more, start, link.to, hops - 1)
        })
    } by {
      route_survives(links, fewer, more, start, link.from, hops - 1)
      route_survives(links, fewer, more, start, link.to, hops - 1)
    }
  }
}
