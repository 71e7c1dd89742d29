// Estimates the chance that chosen nodes of a network are cut apart when its links fail at random,
// even where that is far too rare for plain simulation to see.

pub module

import random
import ./engine/graph { Graph }
import ./engine/orders
import ./engine/rates
import ./engine/routes { are_joined, joins_all }
import ./engine/simplify { Simplified }
import ./engine/tally { Tally }

// A link between two named nodes: `Link { from: "plant", to: "tower", failure_probability: 1e-4 }`.
pub type Link = routes.Link

// An error can't be estimated from fewer than two orders.
pub type OrderCount = Int where it >= 2

pub data Options {
  // How many repair orders to draw. Four times as many halve the error.
  orders: OrderCount = 10_000,
  seed: Int = 0,
}

// How an answer was found. Only `sampled` has an error.
pub type Method = already_apart | never_apart | simplified | sampled

pub data Estimate {
  method: Method,
  // The chance that some two of the chosen nodes have no route between them.
  probability: F64,
  standard_error: F64,
  // These two stay accurate below 1e-308, where the two above underflow to 0.
  log10_probability: F64,
  relative_error: F64,
}

// `bad_probability` holds the position of a link whose probability isn't between 0 and 1.
pub type Problem = no_chosen_nodes | bad_probability(Int)

Problem is Shown {
  fn text(self) -> Text {
    match self {
      :no_chosen_nodes => "no nodes were chosen"
      :bad_probability(at) => "the failure probability of link {at} isn't between 0 and 1"
    }
  }
}

// Finds the chance that the chosen nodes are not all joined.
pub fn estimate(links: [Link], chosen: [Text], options: Options = Options {}) -> Estimate
    fails Problem {
  spec can_be_joined = are_joined(links, links.map(link => link.failure_probability < 1.0), chosen)
  spec is_surely_joined =
    are_joined(links, links.map(link => link.failure_probability == 0.0), chosen)

  claim fails
    == (chosen.is_empty() or links.any(link => not 0.0 <= link.failure_probability <= 1.0))
  claim if succeeds { (result.method == :already_apart) == not can_be_joined }
  claim if succeeds {
    (result.method == :never_apart) == (can_be_joined and is_surely_joined)
  }

  claim if succeeds and not can_be_joined {
    result.probability == 1.0 and result.standard_error == 0.0
  }

  claim if succeeds and can_be_joined and is_surely_joined {
    result.probability == 0.0 and result.standard_error == 0.0
  }

  // An empty list is surely a mistake, and would otherwise be told that it's perfectly safe.
  if chosen.is_empty() { fail :no_chosen_nodes }
  if links.find_where(link => not 0.0 <= link.failure_probability <= 1.0) is some(at) {
    fail :bad_probability(at)
  }

  if not joins_all(links, links.map(link => link.failure_probability < 1.0), chosen) {
    return Estimate { ..exact(:already_apart, 0.0), probability: 1.0 }
  }

  if joins_all(links, links.map(link => link.failure_probability == 0.0), chosen) {
    return Estimate { ..exact(:never_apart, F64.infinity()), probability: 0.0 }
  }

  simple = simplify.simplify(Graph.of(links, chosen))
  if simple.core.edges.is_empty() {
    exact(:simplified, simple.required_rate())
  } else {
    sample(simple, options)
  }
}

fn exact(method: Method, rate: F64) -> Estimate {
  Estimate {
    method,
    probability: rates.chance_down(rate),
    standard_error: 0.0,
    log10_probability: rates.log10_chance_down(rate),
    relative_error: 0.0,
  }
}

fn sample(simple: Simplified, options: Options) -> Estimate {
  claim result.method == :sampled

  var rng = random.new(options.seed), tally = Tally.new()
  for _ in 0..options.orders { tally.add(orders.draw(simple.core, edit rng)) }

  // The core is in series with the required parts, so its error only counts while they are up.
  required_rate = simple.required_rate()
  rate = rates.series(required_rate, -tally.log_mean())
  log_error = tally.log_error() + rates.chance_up(required_rate).ln()
  Estimate {
    ..exact(:sampled, rate),
    standard_error: log_error.exp(),
    relative_error: (log_error + rate).exp(),
  }
}
