// Networks in which nearly all of the risk is in very many unlikely cuts, far from the weakest one.
// Each takes too long for an ordinary test.
import connected { Link, Node, Options }
import random

data WrongAnswer { name: Text, seed: Int }

data Network { links: List<Link>, chosen: List<Text>, nodes: List<Node> = [] }

data Ladders { count: Int, rails: Int = 2, rungs: Int, failure_probability: F64 }

// The rails take turns to start at each of `starts`.
fn Ladders.between(self, starts: [Text], end: Str) -> List<Link> {
  var links = List<Link>()
  failure_probability = @failure_probability
  for ladder in 0..@count {
    for at in 0..=@rungs {
      for rail in 0..@rails {
        start = starts[(ladder * @rails + rail) % starts.size]
        from: Text = if at == 0 { start } else { "{end} {ladder} {at} {rail}" }
        to: Text = if at == @rungs { end } else { "{end} {ladder} {at + 1} {rail}" }
        links.push(Link { from, to, failure_probability })
        if rail > 0 and at < @rungs {
          links.push(Link { from: "{end} {ladder} {at + 1} {rail - 1}", to, failure_probability })
        }
      }
    }
  }

  links
}

// The chance that ladders of two rails are all cut, by following which rails are still fed.
fn Ladders.chance_apart(self) -> F64 {
  require @rails == 2

  (down, up) = (@failure_probability, 1.0 - @failure_probability)
  var both = 1.0, one = 0.0, neither = 0.0
  for _ in 0..=@rungs {
    neither += both * down * down + one * down
    fed = both * 2.0 * up * down + one * up
    (both, one) = (both * up * up + fed * up, fed * down)
  }

  neither.powi(@count)
}

fn route(first: Ladders, second: Ladders, third: Ladders) -> Network {
  links = first.between(["s"], "m") + second.between(["m"], "n") + third.between(["n"], "t")
  Network { links, chosen: ["s", "t"] }
}

// Each seed's answer has to be `sampled` and right, with an error below `most_error` if there is
// one. Otherwise it may be `unresolved`.
fn Network.check(self, name: Str, truth: F64, options: [Options], most_error: F64? = none) {
  for each in options {
    odds = connected.estimate(@links, @chosen, each, @nodes)
    accuracy = "{(odds.probability / truth).to_fixed(3)} of the truth"
    Console.print("{name}: {odds.method}, {accuracy}, give or take {odds.relative_error}")
    if odds.method == :unresolved and most_error is none { continue }
    is_right =
      odds.method == :sampled and odds.probability.is_near(truth, 4.0 * odds.standard_error)
    if not (is_right and odds.relative_error <= (most_error else 0.25)) {
      fail WrongAnswer { name, seed: each.seed }
    }
  }
}

fn ten_seeds() -> List<Options> { List.filled_by(10, seed => Options { orders: 1000, seed }) }

fn check_routes() {
  short = Ladders { count: 8, rungs: 10, failure_probability: 1e-3 }
  alone = Network { links: short.between(["s"], "m"), chosen: ["s", "m"] }
  alone.check("eight ladders", 2.175e-40, [Options {}], most_error: 0.02)
  longer = route(
    short,
    Ladders { count: 1, rails: 14, rungs: 1, failure_probability: 1e-3 },
    Ladders { count: 12, rungs: 100, failure_probability: 1e-3 },
  )
  longer.check("eight ladders, then more", 2.195e-40, ten_seeds() + [Options {}])
  backup = Link { from: "s", to: "t", failure_probability: 0.5 }
  bypassed = Network { ..longer, links: longer.links + [backup] }
  bypassed.check("the same, with a backup", 0.5 * 2.195e-40, ten_seeds()[..1])
  route(
    Ladders { count: 4, rungs: 100, failure_probability: 3e-4 },
    Ladders { count: 1, rails: 6, rungs: 1, failure_probability: 3e-4 },
    Ladders { count: 20, rungs: 30, failure_probability: 0.03 },
  ).check("four ladders, then more", 8.30e-21, ten_seeds())
}

// Three stretches in any order, with a link round them all. One has most of the risk, one has the
// weakest cut, and one is the slowest to be joined in a plain order.
fn check_any_bypassed_route(seed: Int) {
  var rng = random.new(seed)
  q = [3e-3, 1e-3][rng.below(2)]
  count = rng.between(4, 7)
  rungs = (F64(rng.between(10, 100)) / (q * q)).pow(1.0 / F64(count)).to_int_clamped(1, 100)
  risky = Ladders { count, rungs, failure_probability: q }
  weakest = Ladders { count: 1, rails: 2 * count - 2, rungs: 1, failure_probability: q }
  var slow = Ladders { count: 1, rungs: rng.between(15, 30), failure_probability: 0.01 }
  while slow.chance_apart() > 1e-3 * risky.chance_apart() { slow.count += 1 }

  var stretches = [risky, weakest, slow]
  rng.shuffle(edit stretches)
  var network = route(stretches[0], stretches[1], stretches[2])
  backup = Link { from: "s", to: "t", failure_probability: [0.5, 1e-6][rng.below(2)] }
  network.links.push(backup)
  truth = risky.chance_apart() + 2.0 * q.powi(weakest.rails) + slow.chance_apart()
  options = Options { orders: 500, seed }
  network.check("route {seed}, with a backup", backup.failure_probability * truth, [options])
}

// Chosen sites that each have a link to every hub, and a chosen town behind ladders from the hubs.
fn sites_and_town(
  sites: Size,
  hub_count: Size,
  link_down: F64,
  hub_down: F64,
  ladders: Ladders,
) -> Network {
  hubs: List<Text> = List.filled_by(hub_count, hub => "hub {hub}")
  names: List<Text> = List.filled_by(sites, site => "site {site}")
  links = names.flat_map(from => hubs.map(to => Link { from, to, failure_probability: link_down }))
  Network {
    links: links + ladders.between(hubs, "town"),
    chosen: names + ["town"],
    nodes: hubs.map(name => Node { name, failure_probability: hub_down }),
  }
}

fn check_towns() {
  long = Ladders { count: 4, rungs: 200, failure_probability: 0.01 }
  everyone = sites_and_town(1000, 2, 1e-7, 1e-9, long)
  everyone.check("town, two hubs", 1.694e-7, ten_seeds())
  two = Network { ..everyone, chosen: ["site 0", "town"] }
  two.check("town, one site", 1.694e-7, [Options {}], most_error: 0.03)
  on_seven = sites_and_town(1000, 7, 0.01, 0.0, Ladders { ..long, rungs: 100 })
  on_seven.check("town, seven hubs", 1.103e-8, ten_seeds())
}

fn main() {
  for seed in 0..10 { check_any_bypassed_route(seed) }

  check_routes()
  check_towns()
}
