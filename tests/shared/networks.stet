// The networks that tests and scripts build by hand.
import connected { Estimate, Link, Node, Options }

// A position counts through the links, and then on through the nodes.
pub data Network { links: List<Link> = [], chosen: List<Text> = [], nodes: List<Node> = [] }

pub fn link(from: Str, to: Str, failure_probability: F64) -> Link {
  Link { from, to, failure_probability }
}

pub fn reversed(entry: Link) -> Link { link(entry.to, entry.from, entry.failure_probability) }

// Each link, followed by its reverse.
pub fn from_both_ends(links: [Link]) -> List<Link> {
  links.flat_map(each => [each, reversed(each)])
}

pub fn node(name: Str, failure_probability: F64) -> Node { Node { name, failure_probability } }

pub fn Network.estimate(self, options: Options = Options {}) -> Estimate {
  connected.estimate(@links, @chosen, options, @nodes)
}

// The failure probability at each position.
pub fn Network.chances(self) -> List<F64> {
  @links.map(each => each.failure_probability) + @nodes.map(each => each.failure_probability)
}

pub fn Network.positions(self) -> List<Int> { List.filled_by(@links.size + @nodes.size, at => at) }

// The chosen nodes, and then the links' other ends.
pub fn Network.names(self) -> List<Text> {
  Set.of(@chosen + @links.flat_map(each => [each.from, each.to])).keys()
}

// The same network, with each node that isn't chosen listed at this probability.
pub fn Network.with_others_at(self, failure_probability: F64) -> Network {
  others = Set.of(@names()).difference(Set.of(@chosen)).keys()
  Network { ..self, nodes: others.map(name => node(name, failure_probability)) }
}

// The smallest network that series and parallel rules can't simplify.
pub fn bridge(failure_probability: F64) -> Network {
  ends = [("s", "a"), ("s", "b"), ("a", "b"), ("a", "t"), ("b", "t")]
  Network {
    links: ends.map(((from, to)) => link(from, to, failure_probability)),
    chosen: ["s", "t"],
  }
}

// README.md's five links.
pub fn town() -> Network {
  links = [
    link("plant", "north", 1e-6),
    link("plant", "south", 1e-6),
    link("north", "south", 1e-6),
    link("north", "town", 2e-6),
    link("south", "town", 2e-6),
  ]

  Network { links, chosen: ["plant", "town"] }
}

// Chosen leaves that are each linked to every spine. The links are listed leaf by leaf.
pub fn fabric(leaves: Size, spines: Size, failure_probability: F64) -> Network {
  Network {
    links: List.filled_by(
      leaves * spines,
      at => link("leaf {at / spines}", "spine {at % spines}", failure_probability),
    ),
    chosen: List.filled_by(leaves, leaf => "leaf {leaf}"),
  }
}

// Two rows of nodes between s and t, joined in a zigzag. As q falls, only the weakest cuts count,
// and their number is a Lucas number, which is about the golden ratio to the power of 2 * size.
pub fn zigzag(size: Int, q: F64) -> Network {
  var links = List<Link>()
  for at in 0..size {
    links.append([
      link("s", "a{at}", q * q),
      link("a{at}", "b{at}", q),
      link("a{at}", "b{(at + 1) % size}", q),
      link("b{at}", "t", q * q),
    ])
  }

  Network { links, chosen: ["s", "t"] }
}

// Ladders side by side. At each rung, every rail has a node that's linked to the next rail's. So
// one of many rails is a grid that's joined from side to side.
pub data Ladders {
  count: Int = 1,
  rails: Int = 2,
  rungs: Int,
  failure_probability: F64,
  // That of the rungs' links, if it differs.
  rung_probability: F64? = none,
}

// The rails take turns to start at each of `starts`.
pub fn Ladders.between(self, starts: [Text], end: Str) -> List<Link> {
  @with_uneven_rails(starts, end, () => @failure_probability)
}

// The same, but each link along a rail gets its failure probability from `next_probability`.
pub fn Ladders.with_uneven_rails(
  self,
  starts: [Text],
  end: Str,
  next_probability: fn() -> F64,
) -> List<Link> {
  var links = List<Link>()
  across = @rung_probability else @failure_probability
  for ladder in 0..@count {
    for rung in 0..=@rungs {
      for rail in 0..@rails {
        start = starts[(ladder * @rails + rail) % starts.size]
        from: Text = if rung == 0 { start } else { on_ladder(end, ladder, rung - 1, rail) }
        to: Text = if rung == @rungs { end } else { on_ladder(end, ladder, rung, rail) }
        links.push(link(from, to, next_probability()))
        if rail > 0 and rung < @rungs {
          links.push(link(on_ladder(end, ladder, rung, rail - 1), to, across))
        }
      }
    }
  }

  links
}

// The name of a node on one of the ladders that lead to `end`.
pub fn on_ladder(end: Str, ladder: Int, rung: Int, rail: Int) -> Text {
  "{end} {ladder} {rung} {rail}"
}

// One ladder from s to t, whose rails and rungs fail with these probabilities.
pub fn strip(rails: Int, rungs: Int, along: F64, across: F64) -> Network {
  ladder = Ladders { rails, rungs, failure_probability: along, rung_probability: across }
  Network { links: ladder.between(["s"], "t"), chosen: ["s", "t"] }
}

// Each node is named by its column and its row.
pub fn grid(columns: Int, rows: Int, failure_probability: F64) -> List<Link> {
  var links = List<Link>()
  for column in 0..columns {
    for row in 0..rows {
      name: Text = "{column},{row}"
      if column > 0 {
        links.push(link("{column - 1},{row}", name, failure_probability))
      }

      if row > 0 {
        links.push(link("{column},{row - 1}", name, failure_probability))
      }
    }
  }

  links
}
