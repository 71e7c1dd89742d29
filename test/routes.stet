// Routes whose riskiest stretch is easy to miss. Each takes too long for an ordinary test.
import connected { Link, Options }
import ../tests/shared/networks { Ladders, Network }
import ./networks/ladders { check, route, ten_seeds }

fn main() {
  short = Ladders { count: 8, rungs: 10, failure_probability: 1e-3 }
  alone = Network { links: short.between(["s"], "m"), chosen: ["s", "m"] }
  check("eight ladders", alone, 2.175e-40, [Options {}], most_error: 0.02)
  longer = route(
    short,
    Ladders { count: 1, rails: 14, rungs: 1, failure_probability: 1e-3 },
    Ladders { count: 12, rungs: 100, failure_probability: 1e-3 },
  )
  check("eight ladders, then more", longer, 2.195e-40, ten_seeds() + [Options {}])
  backup = Link { from: "s", to: "t", failure_probability: 0.5 }
  bypassed = Network { ..longer, links: longer.links + [backup] }
  check("the same, with a backup", bypassed, 0.5 * 2.195e-40, ten_seeds()[..1])
  other = route(
    Ladders { count: 4, rungs: 100, failure_probability: 3e-4 },
    Ladders { count: 1, rails: 6, rungs: 1, failure_probability: 3e-4 },
    Ladders { count: 20, rungs: 30, failure_probability: 0.03 },
  )
  check("four ladders, then more", other, 8.30e-21, ten_seeds())
}
