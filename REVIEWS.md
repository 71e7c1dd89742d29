# Reviews

## 2027-01-09, at 58d275f
One bug was found.

### Bug: odds that are 108 times too safe are called `sampled`, with an error of 2%
**Input.** Three stretches in a row, with 3,921 links in all, every one at 0.001. The two ends are
chosen, no node fails, and the options are the defaults.

```stet
import connected { Link }

// Ladders side by side between two nodes. A rung joins each rail to the next.
fn ladders(start: Str, end: Str, count: Int, rails: Int, rungs: Int, chance: F64) -> List<Link> {
  var links = List<Link>()
  for ladder in 0..count {
    for at in 0..=rungs {
      for rail in 0..rails {
        from: Text = if at == 0 { start } else { "{start} {ladder} {at} {rail}" }
        to: Text = if at == rungs { end } else { "{start} {ladder} {at + 1} {rail}" }
        links.push(Link { from, to, failure_probability: chance })
        if rail > 0 and at < rungs {
          beside: Text = "{start} {ladder} {at + 1} {rail - 1}"
          links.push(Link { from: beside, to, failure_probability: chance })
        }
      }
    }
  }

  links
}

fn main() {
  links = ladders("s", "m", 8, 2, 10, 0.001)
    + ladders("m", "n", 1, 14, 1, 0.001)
    + ladders("n", "t", 12, 2, 100, 0.001)
  odds = connected.estimate(links, ["s", "t"])
  Console.print("{odds.method} {odds.probability} {odds.relative_error}")
}
```

**The right answer** is 2.195e-40, to within a few errors (NOTES.md, rule 4), or else `unresolved`.
That figure is from an exact sweep, and can be checked by hand. Each of the first eight ladders is
cut by any of 11 pairs of links, so all eight are down with a chance of about (11e-6)^8 = 2.14e-40.
The second stretch adds 2e-42, and the third 1e-48.

**What the program did.** It answered `sampled`, 2.02e-42, with a `relative_error` of 0.021. The
truth is over 5,000 errors away. Its likeliest cut has a share of 0.49, where the truth is 0.005, so
it also blames the wrong stretch.
- Seeds 0 to 19 all give `sampled`, and 1.95e-42 to 2.13e-42.
- More orders don't help: 100,000 give 2.02e-42, with an error of 0.7%.
- The program contradicts itself. The first stretch alone, from s to m, gets 2.15e-40, so adding two
  more stretches that can fail made the network look a hundred times safer.

Other sizes do it too. Each stretch is given as `count, rails, rungs, chance`, and each wrong answer
is `sampled`:

| s to m | m to n | n to t | Truth | Answer | Seeds that did so |
|-|-|-|-|-|-|
| 5, 2, 40, 1e-3 | 1, 8, 1, 1e-3 | 30, 2, 20, 0.03 | 1.19e-22 | 2.0e-24 | 0, 5, 7 and 8, of 0 to 9 |
| 4, 2, 100, 3e-4 | 1, 6, 1, 3e-4 | 20, 2, 30, 0.03 | 8.30e-21 | 1.4e-21 | all of 0 to 5 |
| 3, 2, 300, 3e-4 | 1, 4, 1, 3e-4 | 12, 2, 100, 0.01 | 3.61e-14 | 1.6e-14 | 1 and 3 (0, 2, 4 and 5 were stopped at 40 s) |

README.md named this gap, but said that the worst known case at 10,000 orders was about four errors.
These networks were built to try it. None of the random ones below showed it.

### For the owner to decide
Both are deliberate and documented, and both were seen with `listed_from_both_ends` on.
- (a–b 0.3, b–a 0.1 + 0.2) gets 0.09, and not 0.3, with no warning. The ticket asks for that, but
  two ends that round differently make the network look safer than it is.
- The cut of (a–b 0.1, b–a 0.1) is `[0, 1]`, though the ticket says that the later entry is ignored.
  A caller who counts its links, or multiplies their probabilities, counts the link twice. This is
  NOTES.md's open question.

### What else was tried, and held
All of it went through a built caller, and the exact odds came from a sweep that shares no code with
the project.
- 30,000 small random networks, with failing nodes, reversed entries, loops, ties, and probabilities
  such as 0, -0, 5e-324, 1 - 2^-53 and 1. None panicked or was over 4.3 errors out. The cuts
  separated, were in order and had no repeats. Where every outage could be tried, the likeliest cut
  came first, and simplified answers listed the likeliest of all.
- 6,000 grids, bands, rings round hubs, fabrics and chains of meshes, with few or all nodes chosen.
  None was four errors out, or `unresolved`.
- About 250 other networks of three stretches, with a single link as the middle one. None was five
  errors out. Some 110 more were stopped after 8 seconds, and weren't judged.
- 23 shapes at 5,000, 20,000 and 80,000 links. None took over about 3 seconds for 100 orders.
- `max_cuts` from 1,000 to 2^56. The slowest was 11 seconds, for all 10,000 cuts of a chain.
