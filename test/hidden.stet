// Routes and towns whose risk is easy to miss. Each takes too long for an ordinary test.
import connected { Link, Options }
import ./networks/ladders { Ladders, Network, route, sites_and_town, ten_seeds }

fn check_routes() {
  short = Ladders { count: 8, rungs: 10, failure_probability: 1e-3 }
  alone = Network { links: short.between(["s"], "m"), chosen: ["s", "m"] }
  alone.check("eight ladders", 2.175e-40, [Options {}], most_error: 0.02)
  longer = route(
    short,
    Ladders { count: 1, rails: 14, rungs: 1, failure_probability: 1e-3 },
    Ladders { count: 12, rungs: 100, failure_probability: 1e-3 },
  )
  longer.check("eight ladders, then more", 2.195e-40, ten_seeds() + [Options {}])
  backup = Link { from: "s", to: "t", failure_probability: 0.5 }
  bypassed = Network { ..longer, links: longer.links + [backup] }
  bypassed.check("the same, with a backup", 0.5 * 2.195e-40, ten_seeds()[..1])
  route(
    Ladders { count: 4, rungs: 100, failure_probability: 3e-4 },
    Ladders { count: 1, rails: 6, rungs: 1, failure_probability: 3e-4 },
    Ladders { count: 20, rungs: 30, failure_probability: 0.03 },
  ).check("four ladders, then more", 8.30e-21, ten_seeds())
}

fn check_towns() {
  long = Ladders { count: 4, rungs: 200, failure_probability: 0.01 }
  everyone = sites_and_town(1000, 2, 1e-7, 1e-9, long)
  everyone.check("town, two hubs", 1.694e-7, ten_seeds())
  two = Network { ..everyone, chosen: ["site 0", "town"] }
  two.check("town, one site", 1.694e-7, [Options {}], most_error: 0.03)
  on_seven = sites_and_town(1000, 7, 0.01, 0.0, Ladders { ..long, rungs: 100 })
  on_seven.check("town, seven hubs", 1.103e-8, ten_seeds())

  // Here the hubs are the town's weakest cut, and it has about a third of the risk.
  wide = Ladders { count: 8, rungs: 10, failure_probability: 1e-3 }
  q = 2.3e-22
  on_weak = sites_and_town(3000, 2, q, q, wide)
  options = List.filled_by(20, seed => Options { orders: 300, seed })
  on_weak.check("town, weak hubs", wide.chance_apart() + 3000.0 * (3.0 * q * q) + q * q, options)
}

fn main() {
  check_routes()
  check_towns()
}
