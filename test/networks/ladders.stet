// Networks of ladders, in which nearly all of the risk is in very many unlikely cuts, far from the
// weakest one.
import connected { Link, Node, Options }
import ../../tests/shared/networks { Network }

pub data WrongAnswer { name: Text, seed: Int }

pub data Ladders { count: Int, rails: Int = 2, rungs: Int, failure_probability: F64 }

// The rails take turns to start at each of `starts`.
pub fn Ladders.between(self, starts: [Text], end: Str) -> List<Link> {
  var links = List<Link>()
  failure_probability = @failure_probability
  for ladder in 0..@count {
    for at in 0..=@rungs {
      for rail in 0..@rails {
        start = starts[(ladder * @rails + rail) % starts.size]
        from: Text = if at == 0 { start } else { "{end} {ladder} {at} {rail}" }
        to: Text = if at == @rungs { end } else { "{end} {ladder} {at + 1} {rail}" }
        links.push(Link { from, to, failure_probability })
        if rail > 0 and at < @rungs {
          links.push(Link { from: "{end} {ladder} {at + 1} {rail - 1}", to, failure_probability })
        }
      }
    }
  }

  links
}

// The chance that ladders of two rails are all cut, by following which rails are still fed.
pub fn Ladders.chance_apart(self) -> F64 {
  require @rails == 2

  (down, up) = (@failure_probability, 1.0 - @failure_probability)
  var both = 1.0, one = 0.0, neither = 0.0
  for _ in 0..=@rungs {
    neither += both * down * down + one * down
    fed = both * 2.0 * up * down + one * up
    (both, one) = (both * up * up + fed * up, fed * down)
  }

  neither.powi(@count)
}

pub fn route(first: Ladders, second: Ladders, third: Ladders) -> Network {
  links = first.between(["s"], "m") + second.between(["m"], "n") + third.between(["n"], "t")
  Network { links, chosen: ["s", "t"] }
}

// Each seed's answer has to be `sampled` and right, with an error below `most_error` if there is
// one. Otherwise it may be `unresolved`.
pub fn check(name: Str, network: Network, truth: F64, options: [Options], most_error: F64? = none) {
  for each in options {
    odds = network.estimate(each)
    accuracy = "{(odds.probability / truth).to_fixed(3)} of the truth"
    Console.print("{name}: {odds.method}, {accuracy}, give or take {odds.relative_error}")
    if odds.method == :unresolved and most_error is none { continue }
    is_right =
      odds.method == :sampled and odds.probability.is_near(truth, 4.0 * odds.standard_error)
    if not (is_right and odds.relative_error <= (most_error else 0.25)) {
      fail WrongAnswer { name, seed: each.seed }
    }
  }
}

pub fn ten_seeds() -> List<Options> { List.filled_by(10, seed => Options { orders: 1000, seed }) }

// Chosen sites that each have a link to every hub, and a chosen town behind ladders from the hubs.
pub fn sites_and_town(
  sites: Size,
  hub_count: Size,
  link_down: F64,
  hub_down: F64,
  ladders: Ladders,
) -> Network {
  hubs: List<Text> = List.filled_by(hub_count, hub => "hub {hub}")
  names: List<Text> = List.filled_by(sites, site => "site {site}")
  links = names.flat_map(from => hubs.map(to => Link { from, to, failure_probability: link_down }))
  Network {
    links: links + ladders.between(hubs, "town"),
    chosen: names + ["town"],
    nodes: hubs.map(name => Node { name, failure_probability: hub_down }),
  }
}
