// Routes whose riskiest stretch is easy to miss. Each takes too long for an ordinary test.
import connected { Link, Options }
import ../tests/shared/accuracy { Tolerance, check }
import ../tests/shared/networks { Ladders, Network }
import ./networks/ladders { check_each, route, ten_seeds }

fn main() {
  short = Ladders { count: 8, rungs: 10, failure_probability: 1e-3 }
  alone = Network { links: short.between(["s"], "m"), chosen: ["s", "m"] }
  check("eight ladders", alone.estimate(), 2.175e-40, Tolerance { error_below: 0.02 })
  longer = route(
    short,
    Ladders { count: 1, rails: 14, rungs: 1, failure_probability: 1e-3 },
    Ladders { count: 12, rungs: 100, failure_probability: 1e-3 },
  )
  check_each("eight ladders, then more", longer, 2.195e-40, ten_seeds() + [Options {}])
  backup = Link { from: "s", to: "t", failure_probability: 0.5 }
  bypassed = Network { ..longer, links: longer.links + [backup] }
  check_each("the same, with a backup", bypassed, 0.5 * 2.195e-40, ten_seeds()[..1])
  other = route(
    Ladders { count: 4, rungs: 100, failure_probability: 3e-4 },
    Ladders { count: 1, rails: 6, rungs: 1, failure_probability: 3e-4 },
    Ladders { count: 20, rungs: 30, failure_probability: 0.03 },
  )
  check_each("four ladders, then more", other, 8.30e-21, ten_seeds())
}
