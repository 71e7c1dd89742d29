// The networks that tests and scripts build by hand.
import connected { Estimate, Link, Node, Options }

// A position counts through the links, and then on through the nodes.
pub data Network { links: List<Link> = [], chosen: List<Text> = [], nodes: List<Node> = [] }

pub fn link(from: Str, to: Str, failure_probability: F64) -> Link {
  Link { from, to, failure_probability }
}

pub fn node(name: Str, failure_probability: F64) -> Node { Node { name, failure_probability } }

pub fn Network.estimate(self, options: Options = Options {}) -> Estimate {
  connected.estimate(@links, @chosen, options, @nodes)
}

// The failure probability at each position.
pub fn Network.chances(self) -> List<F64> {
  @links.map(each => each.failure_probability) + @nodes.map(each => each.failure_probability)
}

pub fn Network.positions(self) -> List<Int> { List.filled_by(@links.size + @nodes.size, at => at) }

// The chosen nodes, and then the links' other ends.
pub fn Network.names(self) -> List<Text> {
  Set.of(@chosen + @links.flat_map(each => [each.from, each.to])).keys()
}

// The same network, with each node that isn't chosen listed at this probability.
pub fn Network.with_others_at(self, failure_probability: F64) -> Network {
  others = Set.of(@names()).difference(Set.of(@chosen)).keys()
  Network { ..self, nodes: others.map(name => node(name, failure_probability)) }
}

// The smallest network that series and parallel rules can't simplify.
pub fn bridge(failure_probability: F64) -> Network {
  ends = [("s", "a"), ("s", "b"), ("a", "b"), ("a", "t"), ("b", "t")]
  Network {
    links: ends.map(((from, to)) => link(from, to, failure_probability)),
    chosen: ["s", "t"],
  }
}

// Chosen leaves that are each linked to every spine. The links are listed leaf by leaf.
pub fn fabric(leaves: Size, spines: Size, failure_probability: F64) -> Network {
  Network {
    links: List.filled_by(
      leaves * spines,
      at => link("leaf {at / spines}", "spine {at % spines}", failure_probability),
    ),
    chosen: List.filled_by(leaves, leaf => "leaf {leaf}"),
  }
}

// Two rows of nodes between s and t, joined in a zigzag. As q falls, only the weakest cuts count,
// and their number is a Lucas number, which is about the golden ratio to the power of 2 * size.
pub fn zigzag(size: Int, q: F64) -> Network {
  var links = List<Link>()
  for at in 0..size {
    links.append([
      link("s", "a{at}", q * q),
      link("a{at}", "b{at}", q),
      link("a{at}", "b{(at + 1) % size}", q),
      link("b{at}", "t", q * q),
    ])
  }

  Network { links, chosen: ["s", "t"] }
}

// A grid, with s linked to all of its left side and t to all of its right.
pub fn strip(rows: Int, columns: Int, along: F64, across: F64) -> Network {
  var links = List<Link>()
  for column in 0..=columns {
    for row in 0..rows {
      left = if column == 0 { "s" } else { "{row},{column - 1}" }
      if column == columns {
        links.push(link(left, "t", along))
        continue
      }

      links.push(link(left, "{row},{column}", along))
      if row > 0 {
        links.push(link("{row - 1},{column}", "{row},{column}", across))
      }
    }
  }

  Network { links, chosen: ["s", "t"] }
}

// Each node is named by its column and its row.
pub fn grid(columns: Int, rows: Int, failure_probability: F64) -> List<Link> {
  var links = List<Link>()
  for column in 0..columns {
    for row in 0..rows {
      name: Text = "{column},{row}"
      if column > 0 {
        links.push(link("{column - 1},{row}", name, failure_probability))
      }

      if row > 0 {
        links.push(link("{column},{row - 1}", name, failure_probability))
      }
    }
  }

  links
}
