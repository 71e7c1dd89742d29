# Reviews

## 2027-01-09, at 58d275f
One bug was found.

### Bug: odds that are 108 times too safe are called `sampled`, with an error of 2%
**Input.** Three stretches in a row, with 3,921 links in all, every one at 0.001. The two ends are
chosen, no node fails, and the options are the defaults.

```stet
import connected { Link }

// Ladders side by side between two nodes. A rung joins each rail to the next.
fn ladders(start: Str, end: Str, count: Int, rails: Int, rungs: Int, chance: F64) -> List<Link> {
  var links = List<Link>()
  for ladder in 0..count {
    for at in 0..=rungs {
      for rail in 0..rails {
        from: Text = if at == 0 { start } else { "{start} {ladder} {at} {rail}" }
        to: Text = if at == rungs { end } else { "{start} {ladder} {at + 1} {rail}" }
        links.push(Link { from, to, failure_probability: chance })
        if rail > 0 and at < rungs {
          beside: Text = "{start} {ladder} {at + 1} {rail - 1}"
          links.push(Link { from: beside, to, failure_probability: chance })
        }
      }
    }
  }

  links
}

fn main() {
  links = ladders("s", "m", 8, 2, 10, 0.001)
    + ladders("m", "n", 1, 14, 1, 0.001)
    + ladders("n", "t", 12, 2, 100, 0.001)
  odds = connected.estimate(links, ["s", "t"])
  Console.print("{odds.method} {odds.probability} {odds.relative_error}")
}
```

**The right answer** is 2.195e-40, to within a few errors (NOTES.md, rule 4), or else `unresolved`.
That figure is from an exact sweep, and can be checked by hand. Each of the first eight ladders is
cut by any of 11 pairs of links, so all eight are down with a chance of about (11e-6)^8 = 2.14e-40.
The second stretch adds 2e-42, and the third 1e-48.

**What the program did.** It answered `sampled`, 2.02e-42, with a `relative_error` of 0.021. The
truth is over 5,000 errors away. Its likeliest cut has a share of 0.49, where the truth is 0.005, so
it also blames the wrong stretch.
- Seeds 0 to 19 all give `sampled`, and 1.95e-42 to 2.13e-42.
- More orders don't help: 100,000 give 2.02e-42, with an error of 0.7%.
- The program contradicts itself. The first stretch alone, from s to m, gets 2.15e-40, so adding two
  more stretches that can fail made the network look a hundred times safer.

Other sizes do it too. Each stretch is given as `count, rails, rungs, chance`, and each wrong answer
is `sampled`:

| s to m | m to n | n to t | Truth | Answer | Seeds that did so |
|-|-|-|-|-|-|
| 5, 2, 40, 1e-3 | 1, 8, 1, 1e-3 | 30, 2, 20, 0.03 | 1.19e-22 | 2.0e-24 | 0, 5, 7 and 8, of 0 to 9 |
| 4, 2, 100, 3e-4 | 1, 6, 1, 3e-4 | 20, 2, 30, 0.03 | 8.30e-21 | 1.4e-21 | all of 0 to 5 |
| 3, 2, 300, 3e-4 | 1, 4, 1, 3e-4 | 12, 2, 100, 0.01 | 3.61e-14 | 1.6e-14 | 1 and 3 (0, 2, 4 and 5 were stopped at 40 s) |

README.md named this gap, but said that the worst known case at 10,000 orders was about four errors.
These networks were built to try it. None of the random ones below showed it.

### For the owner to decide
Both are deliberate and documented, and both were seen with `listed_from_both_ends` on.
- (a–b 0.3, b–a 0.1 + 0.2) gets 0.09, and not 0.3, with no warning. The ticket asks for that, but
  two ends that round differently make the network look safer than it is.
- The cut of (a–b 0.1, b–a 0.1) is `[0, 1]`, though the ticket says that the later entry is ignored.
  A caller who counts its links, or multiplies their probabilities, counts the link twice. This is
  NOTES.md's open question.

### What else was tried, and held
All of it went through a built caller, and the exact odds came from a sweep that shares no code with
the project.
- 30,000 small random networks, with failing nodes, reversed entries, loops, ties, and probabilities
  such as 0, -0, 5e-324, 1 - 2^-53 and 1. None panicked or was over 4.3 errors out. The cuts
  separated, were in order and had no repeats. Where every outage could be tried, the likeliest cut
  came first, and simplified answers listed the likeliest of all.
- 6,000 grids, bands, rings round hubs, fabrics and chains of meshes, with few or all nodes chosen.
  None was four errors out, or `unresolved`.
- About 250 other networks of three stretches, with a single link as the middle one. None was five
  errors out. Some 110 more were stopped after 8 seconds, and weren't judged.
- 23 shapes at 5,000, 20,000 and 80,000 links. None took over about 3 seconds for 100 orders.
- `max_cuts` from 1,000 to 2^56. The slowest was 11 seconds, for all 10,000 cuts of a chain.

## 2027-01-09, at fb6b09d
Two more bugs were found, both with thousands of chosen nodes. The code hasn't changed since the
review above, so its bug is still open.

### Bug: choosing more nodes makes the odds 830 times safer, with an error of 0.6%
**Input.** 20,000 sites each have a link to two hubs that can fail. A town is joined to the hubs by
four ladders. That's 42,408 links. The sites and the town are chosen, and the options are the defaults.

```stet
import connected { Link, Node }

fn main() {
  var links = List<Link>(), chosen = List<Text>()
  for site in 0..20_000 {
    for hub in 0..2 {
      links.push(Link { from: "site {site}", to: "hub {hub}", failure_probability: 1e-7 })
    }

    chosen.push("site {site}")
  }

  // Four ladders lead from the hubs to the town. Each has two rails and 200 rungs.
  for ladder in 0..4 {
    for at in 0..=200 {
      for rail in 0..2 {
        from: Text = if at == 0 { "hub {rail}" } else { "{ladder} {at} {rail}" }
        to: Text = if at == 200 { "town" } else { "{ladder} {at + 1} {rail}" }
        links.push(Link { from, to, failure_probability: 0.01 })
      }

      if at < 200 {
        from: Text = "{ladder} {at + 1} 0"
        links.push(Link { from, to: "{ladder} {at + 1} 1", failure_probability: 0.01 })
      }
    }
  }

  chosen.push("town")
  hubs = List.filled_by(2, hub => Node { name: "hub {hub}", failure_probability: 1e-9 })
  everyone = connected.estimate(links, chosen, nodes: hubs)
  two = connected.estimate(links, ["site 0", "town"], nodes: hubs)
  for odds in [everyone, two] {
    Console.print("{odds.method} {odds.probability} {odds.relative_error}")
  }
}
```

**The right answer** is 1.696e-7, to within a few errors (NOTES.md, rule 4), or else `unresolved`.
That figure is from an exact sweep, and can be checked by hand. Each ladder is cut by any of 201 pairs
of links, so the town is cut off with a chance of about (201e-4)^4 = 1.63e-7. The sites add 2e-10.

**What the program did.** It answered `sampled`, 2.04e-10, with a `relative_error` of 0.006. That's
just the sites' part, as if the town weren't chosen. All ten cuts are a site's two links, though 99.9%
of the disconnections are the town's.
- The program contradicts itself. With only one site and the town chosen, it gets 1.69e-7, which is
  right. Choosing more nodes can never make the odds smaller.
- So this isn't the bug above over again, where only two nodes were chosen. Try a fix on both.
- It depends on the seed. In the first four rows below, every other seed gave `unresolved`.

| Sites | Orders | Truth | `sampled` answer | Seeds that gave it |
|-|-|-|-|-|
| 20,000 | 10,000 | 1.70e-7 | 2.0e-10 | all of 0 to 9 but 6 and 7 |
| 10,000 | 10,000 | 1.70e-7 | 1.0e-10 | 11 of 0 to 19, among them 0, 1 and 3 |
| 5,000 | 10,000 | 1.69e-7 | 5.1e-11 | 5, of 0 to 9 |
| 1,000 | 1,000 | 1.69e-7 | 1.0e-11 | all of 0 to 9 but 1, 3 and 7 |
| 10,000, on seven hubs | 10,000 | 1.11e-8 | 1.0e-10 | 0, 2 and 7, of 0 to 7 (4 was stopped at 150 s) |

In the last row no node fails, and every link is at 0.01. The ladders have 100 rungs, and their eight
rails start at hubs 0 to 6 and then 0. Its truth is the sweep's for ten sites, plus 1e-14 for each
other site.

README.md warns that sampling can miss a region with very many unlikely cuts. It doesn't say that
choosing many nodes can hide a region that's otherwise found.

### Bug: with many sites round two hubs, the time grows as the square of the links
**Input.** For each site i there are five links, in this order: h0–a(i), h1–b(i), a(i)–b(i), a(i)–s(i)
and b(i)–s(i). So each site has two switches, and each switch has a link to one hub. Every link is at
1e-4, and every s(i) is chosen.

**The right time** is seconds. README.md says that it's about proportional to links times orders, and
that a million links took 30 seconds for 1,000 orders. None of the four things that it says cost more
accounts for the first four rows below.

**What the program did.** It took over a minute for two orders, or nearly five with failing nodes.
Twice the links take nearly four times as long, and fewer orders hardly help, though 100 are enough for
an error of 1%.

| Sites | Links | Orders | Time |
|-|-|-|-|
| 15,000 | 75,000 | 100 | 5.6 s |
| 30,000 | 150,000 | 100 | 19 s |
| 60,000 | 300,000 | 100 | 75 s |
| 60,000 | 300,000 | 2 | 64 s |
| 15,000, with the hubs and switches listed at 1e-4 | 75,000 | 2 | 18 s |
| 60,000, likewise | 300,000 | 2 | 277 s |

The same 300,000 links take 12 seconds for 100 orders if every node is chosen. Pods of two chosen
racks, under two switches that are each linked to both hubs, grow in much the same way.

### For the owner to decide
- A call's time can depend on its seed by more than README.md's "four to ten times" for a blend. The
  first bug's network with 10,000 sites takes 8 seconds with seed 1, and 117 with seed 0, for the same
  answer.

### What else was tried, and held
All of it went through a caller that added the package as README.md says. The exact odds came from a
new sweep that shares no code with the project.
- 773 random networks of two to five hubs and up to three kinds of site, with up to 600 sites of each
  kind, and with failing nodes or without. None was over 3.5 errors out, or `unresolved`.
- 3,000 to 20,000 sites on two failing hubs, with a ring of 100 or 200 chosen nodes between the hubs.
  None of 32 calls was two errors out.
- 40,000 small meshes with extreme links: chains whose chance of working underflows, bundles of 300
  links at 1e-300, and probabilities down to 1e-320. They drew 2, 3 or 2,000 orders, and none panicked.
  The sweep could judge 35,000, of which none was five errors out or had a share outside 0 to 1.
- The times of grids of 20,000 links at 1e-6 to 0.7, with two, a hundred or all nodes chosen, and of
  rings, ladders, fat trees, hypercubes and scale-free networks of up to 80,000 links. None took over
  4 seconds for 100 or 200 orders.
- Names that are empty, blank, NUL, a megabyte long, or the same letter composed in two ways, with
  pairing and a failing node. They got just the numbers that plain names get, with seeds of 0, -1 and
  either end of `Int`.
