# connected

This Stet package tells you how likely a network is to be cut apart. You give it the links of a
water, power or data network, the chance that each one fails, and the nodes that have to stay joined.
It returns the chance that some of those nodes lose each other, the error of that figure, and the cuts
that are most often to blame. A cut is a set of links and nodes that parts your chosen nodes if all of
it is down. The package works even where failure is far too rare for plain simulation to see.

A network that's simple enough gets an exact answer. For any other, the package samples random orders
in which the links might be repaired, so the answer is an estimate. Read
[When not to trust an answer](#when-not-to-trust-an-answer) before you rely on one.

## Finding the odds
Make a project, and add this package to it:

    stet new odds tool empty
    cd odds
    stet add PATH/TO/THIS/FOLDER odds/connected

Each example here is a whole program. Save it as src/main.stet, and run it with `stet run`. In the
first, five links join a plant to a town, by way of two substations.

```stet
import odds/connected { Link }

fn main() {
  links = [
    Link { from: "plant", to: "north", failure_probability: 1e-6 },
    Link { from: "plant", to: "south", failure_probability: 1e-6 },
    Link { from: "north", to: "south", failure_probability: 1e-6 },
    Link { from: "north", to: "town", failure_probability: 2e-6 },
    Link { from: "south", to: "town", failure_probability: 2e-6 },
  ]

  odds = connected.estimate(links, ["plant", "town"])
  if odds.method == :unresolved {
    Console.print("The odds aren't known. More orders may resolve them.")
    return
  }

  Console.print("{odds.probability} give or take {odds.standard_error}")
  for cut in odds.cuts { Console.print("links {cut.links}: {cut.share.to_fixed(6)}") }
}
```

It prints the odds, which are about 5e-12, and then three cuts. Each cut gives its links by their
positions in your list, and its share of the disconnections. The two links into the town are down in
four fifths of them. The third cut is down in fewer than one in a million, so its share rounds to 0.

```text
5.013599999995942e-12 give or take 1.741757093211617e-14
links [3, 4]: 0.797830
links [0, 1]: 0.199457
links [0, 2, 4]: 0.000000
```

### If nodes can fail too
List the nodes that can fail, each with its own probability.

```stet
import odds/connected { Link, Node }

fn main() {
  links = [
    Link { from: "plant", to: "north", failure_probability: 1e-6 },
    Link { from: "plant", to: "south", failure_probability: 1e-6 },
    Link { from: "north", to: "south", failure_probability: 1e-6 },
    Link { from: "north", to: "town", failure_probability: 2e-6 },
    Link { from: "south", to: "town", failure_probability: 2e-6 },
  ]
  nodes = [
    Node { name: "north", failure_probability: 1e-5 },
    Node { name: "south", failure_probability: 1e-5 },
  ]

  odds = connected.estimate(links, ["plant", "town"], nodes: nodes)
  if odds.method == :unresolved {
    Console.print("The odds aren't known. More orders may resolve them.")
    return
  }

  Console.print("{odds.probability} give or take {odds.standard_error}")
  for cut in odds.cuts {
    Console.print("nodes {cut.nodes}, links {cut.links}: {cut.share.to_fixed(6)}")
  }
}
```

The two substations turn out to matter thirty times as much as the links. A cut gives its nodes by
their positions too.

```text
1.6464592706758725e-10 give or take 8.787492488823155e-13
nodes [0, 1], links []: 0.607364
nodes [0], links [4]: 0.121473
nodes [1], links [3]: 0.121473
nodes [0], links [1]: 0.060736
nodes [1], links [0]: 0.060736
nodes [], links [3, 4]: 0.024295
nodes [], links [0, 1]: 0.006074
nodes [], links [1, 2, 3]: 0.000000
nodes [], links [0, 2, 4]: 0.000000
```

### If links are listed from both ends
If your list comes from asking each node for its neighbors, most links are in it twice. **By default
those count as two parallel links, so the network looks far safer than it is.** The list below would
get 1.7e-23, and not 5e-12. To count each link once, turn on `listed_from_both_ends`.

```stet
import odds/connected { Link, Options }

fn main() {
  links = [
    Link { from: "plant", to: "north", failure_probability: 1e-6 },
    Link { from: "north", to: "plant", failure_probability: 1e-6 },
    Link { from: "plant", to: "south", failure_probability: 1e-6 },
    Link { from: "south", to: "plant", failure_probability: 1e-6 },
    Link { from: "north", to: "south", failure_probability: 1e-6 },
    Link { from: "south", to: "north", failure_probability: 1e-6 },
    Link { from: "north", to: "town", failure_probability: 2e-6 },
    Link { from: "town", to: "north", failure_probability: 2e-6 },
    Link { from: "south", to: "town", failure_probability: 2e-6 },
    Link { from: "town", to: "south", failure_probability: 2e-6 },
  ]

  odds = connected.estimate(links, ["plant", "town"], Options { listed_from_both_ends: true })
  if odds.method == :unresolved {
    Console.print("The odds aren't known. More orders may resolve them.")
    return
  }

  Console.print("{odds.probability} give or take {odds.standard_error}")
  for cut in odds.cuts { Console.print("links {cut.links}: {cut.share.to_fixed(6)}") }
}
```

The odds and the shares are those of the first example.

```text
5.013599999995942e-12 give or take 1.741757093211617e-14
links [6, 7, 8, 9]: 0.797830
links [0, 1, 2, 3]: 0.199457
links [0, 1, 4, 5, 8, 9]: 0.000000
```

Going through your list in order, an entry is paired with the earliest one before it that isn't yet
in a pair, has the same two ends the other way round, and has exactly the same probability. A pair is
one link, with that one chance of failing. Your odds, errors and method are just those that you'd get,
with the same seed, if the later entry of each pair weren't in your list.

- **Two entries whose probabilities differ at all still count as two links,** even 0.3 and 0.1 + 0.2.
  Nothing tells you so, and the network looks safer than it is. If each end works out or rounds its
  own figure, make them the same first.
- An entry that's in no pair is an ordinary link, and two that run the same way are never a pair. So
  (a–b, a–b, b–a, b–a) is two links, and so is (a–b, b–a, b–a).
- Positions, in cuts and in refusals, count every entry of your list.
- **A cut names both entries of a pair,** so that removing its positions from your list really does
  separate the chosen nodes. Its `probability` and `share` count the link once, so the first cut above
  has a probability of 4e-12.

### A larger example
In this package's own folder, `stet run demo/main.stet` finds the odds for a town's water mains, and
prints this:

    The odds are 1 in 1,614,274,486, give or take 0.5%.
     48.4%  north-bridge, market-hospital, hospital-fire station
     38.7%  south-fire station, market-fire station, hospital-fire station
      9.7%  bridge-hospital, market-hospital, hospital-fire station
      3.2%  plant-north, plant-south, plant-market

## The call
`estimate(links, chosen, options, nodes)` takes links that work in both directions, and optionally
the nodes that can fail. They all fail independently, and a node that isn't listed never does. A
route works when all of its links and nodes are up, its two ends included. So a chosen node that's
down is a disconnection, unless it's the only one.

It refuses an empty list of chosen nodes, and then a link whose probability is outside 0 to 1. After
those it refuses the earliest faulty node, by its position and the first of these that fits:

| `Problem` | Why the node is refused |
|-|-|
| `bad_node_probability` | Its probability is outside 0 to 1, or is NaN. |
| `repeated_node` | An earlier entry has its name. |
| `unknown_node` | Its name is neither chosen nor an end of any link. |

These are its options.

| `Options` | Default | Meaning |
|-|-|-|
| `orders` | 10,000 | It draws this many repair orders, which has to be at least 2. Four times as many halve the error. |
| `seed` | 0 | The same input and seed give the same answer. |
| `max_cuts` | 10 | It reports at most this many cuts. |
| `listed_from_both_ends` | false | If this is on, a link may be listed twice, as a–b and as b–a. |

It returns an `Estimate`, with these fields.

| `Estimate` | Meaning |
|-|-|
| `probability`, `standard_error` | These are the chance that some two chosen nodes have no working route between them, and its error. |
| `log10_probability`, `relative_error` | These are the same, in a form that still works below 1e-308, where `probability` underflows to 0. |
| `method` | This is `already_apart` (exactly 1), `never_apart` (exactly 0), `simplified` (exact but for rounding), `sampled` (`relative_error` is at most 0.25) or `unresolved` (it's above that). |
| `cuts` | The likeliest comes first. Each has its `links` and its `nodes`, as ascending positions in your lists, the `probability` that they're all down, and the `share` of disconnections in which they are. Either list may be empty, and no link touches one of the cut's nodes. |

## When not to trust an answer
- **Check `method` before you use the odds.** An `unresolved` answer's probability and shares may be
  many times too low or too high. Its cuts are real, and more orders may resolve it. Only the
  reported error decides, whether the cause is a hard network or too few orders.
- **If `relative_error` is above about 0.1, draw more orders before you rely on the answer.** The
  error is an estimate too, and such an answer is more often low than high. It happens mostly where
  even the weakest cut has dozens of links or nodes, and there are very many cuts that are about as
  weak.
- **Failing nodes make that likelier,** since each route can be cut at a node or at its links. Take
  chosen leaves that are each linked to every one of some spines, where the spines and the links fail
  within a factor of ten as often as each other. On 8 spines, 10,000 orders give an error of a few
  percent. On 32 it depends on the seed: with three leaves and everything at 0.01, twenty seeds gave
  errors from 2% to 38%, so one was `unresolved`. On 64 they're often `unresolved`, and so is a grid
  of failing nodes that's joined from side to side, once it's about twenty nodes wide.
- On such a network, if a few orders made up the whole answer, far more may have been missed. So the
  error is then widened to reach a ceiling that the odds can't pass. It may be enormous, or even
  infinite as a `relative_error`. The answer is `unresolved`, unless a part of the network that's
  known exactly dwarfs even that error.
- A `sampled` or `unresolved` answer lists the cuts that its orders met, along with the simplified
  network's weakest. It's likely to leave out one that's the only cause of fewer than about
  1 / `orders` of disconnections, or commoner ones if the error is large, so there may be fewer than
  `max_cuts`. A simplified answer lists the likeliest cuts of all.

### What sampling is known to miss
**The truth is meant to be within a few errors of the answer, but that's only tested, and it doesn't
hold on every network.** Sampling can miss a region with very many cuts that are each unlikely. The
odds are then too low, with no warning, even in a `sampled` answer. That's likelier with only a few
hundred orders, but more don't always help. Stretches in a row that meet at single nodes, and towns
among thousands of chosen sites, were right or `unresolved` in hundreds of drawn networks. But
sampling is still known to miss these:
- It can miss one of two towns among 30 chosen sites, with only 200 orders. About one seed in 14 left
  it out, which halved the odds, with errors of 3% to 16%. With 1,000 orders, none of 25 did.
- It can miss a stretch that isn't one of the three longest, on a route with a backup link round it.
  One of five stretches gave odds that were 100 times too low, with an error of 16%, for one seed of
  three at 1,000 orders.
- It can miss a stretch that meets the next at two nodes. One of three such stretches was left out for
  three seeds of six at 1,000 orders, which halved the odds, with errors of 14% to 25%.

Where there's no junction, only one chosen node's route is looked at stretch by stretch. And only the
few dozen chosen nodes with the longest and most routes are likely to be scouted. So a risky town may
also be missed among very many safer ones that have longer routes.

## What's proved, checked and tested
In short, it's proved that the verdicts of exactly one and exactly zero are right, and that a call is
refused just when its input is faulty. Each reported cut is checked on every call. How near any other
answer is to the truth is only tested.

**These are proved of every call that returns,** in terms of your own links, nodes and names:
- The answer is `already_apart` just when the links and nodes that can be up don't join the chosen
  nodes. Its `probability` is then exactly 1.
- It's `never_apart` just when those that never fail join them. Its `probability` is then exactly 0.
  Other answers can round to 0 or 1 too, so only `method` tells you that either is certain.
- A call is refused just when no node is chosen, a probability isn't between 0 and 1, or a listed
  node is repeated or unknown. A link that the refusal names has such a probability. A node is only
  named if nothing before it is wrong, and for the first reason that fits it.
- A `sampled` answer reports a `relative_error` above 0 and at most 0.25, and an `unresolved` one
  reports more. Any other answer draws no orders, and reports no error. The real error can be larger
  than the reported one (see [What sampling is known to miss](#what-sampling-is-known-to-miss)).
- There are at most `max_cuts` cuts, and each one's `probability` is between 0 and 1.

**These are proved of pairing,** with `listed_from_both_ends`:
- An entry a–b is picked as a repeat just when b–a comes before it more often than a–b does, counting
  only the entries with its probability.
- No link is lost. Each repeat has an earlier reverse, with the same probability, that isn't a repeat.

That your answer is then the same as without the repeats is only tested.

**These are proved of simplifying:**
- Orders are only drawn if something is left that no series or dead-end rule can simplify. Each of its
  nodes has at least three neighbors, or at least two if it's chosen.
- The series, parallel and dead-end rules never change which outages cut the chosen nodes apart.

That a `simplified` answer's odds are right is only tested. The proof leaves out the arithmetic that
combines probabilities, and the steps before and after those rules: numbering the nodes, setting aside
the failures of those you chose, merging links that never fail, dropping what can't matter, taking
the network apart at its junctions, and handing over what's left.

**It's proved that every call ends,** if memory doesn't run out, and that it can only panic by failing
one of the eight checks in engine/checks.stet. The compiler also holds it to using no clock, file or
outside randomness, so the same input and seed give the same answer.

**These are checked on every call.** It's proved that no answer skips these checks, and that the one
on cuts is right. That no check ever fails, which would be a panic, is only tested.
- Each reported cut lists real links and nodes in ascending order, and none that never fails. Removing
  them separates the chosen nodes, and putting any one back joins them again. That's checked against
  every entry of your list, paired or not.
- There's at least one cut, unless `max_cuts` is 0 or the nodes are never apart.
- The probability is between 0 and 1, and its errors aren't negative or NaN.

The other five checks are internal. One is on the history of an order, and four limit numeric loops.

**Everything else is only tested.** That includes how near any other probability is to the truth, its
error, that series and parallel steps between two chosen nodes simplify completely, that listing a
node that never fails changes no odds, and which cuts are listed, with their order, probabilities and
shares. With failing nodes and without, small networks are compared with trying every outage,
middling ones with an exact sweep, and wide ones (tests/wide.tests, tests/hidden.tests) and those of
up to 300,000 links (the scripts in test/) with known odds. test/growth.stet times networks round
hubs at two sizes. slow/largest.stet does that with larger ones, and has to be run by hand.

## How it works
1. Links that never fail are merged, dead ends are dropped, and series and parallel links are
   combined (engine/simplify.stet). A node that's chosen is never the middle of a series, so a ring
   with three chosen nodes is sampled. So is a network with a mesh in it that can't matter. A node
   that can fail is counted exactly if it's chosen or the middle of a series. Unless it's chosen,
   it's never merged with a neighbor. What's left is taken apart at its junctions, which are the nodes
   on every route between some two chosen ones, so that no stretch can hide another
   (engine/junctions.stet).
2. Each remaining link and node is pictured as being repaired at a random time, which is after time 1
   with just its failure probability. For each random order of repairs (engine/orders.stet and
   engine/joining.stet), the chance that the joining finishes after time 1 is computed
   (engine/lateness.stet). The answer is the mean.
3. Links and nodes with strength to spare get a head start (engine/head_start.stet), so that flimsy
   parts of the network can't hide a sturdy cut that matters more. It's worked out from maximum flows
   (engine/loads.stet and engine/flow.stet). A chosen node with many routes gets a head start and
   orders of its own, so that the nodes it shares them with can't hide its cut either
   (engine/plan.stet). So do chosen nodes whose routes crowd a node that can fail
   (engine/survey.stet). A few orders scout those nodes first, starting with the ones whose routes
   have the most cuts, and any that turns out to matter gets more of the orders (engine/scouts.stet).
4. A few more orders, with other head starts or none, look for outages that the first orders would
   hardly ever meet, as in a wide region whose cuts matter only by their number. If they find any
   that may matter, the orders are drawn again with a blend of the head starts (engine/sampling.stet).
   A long route with no junction then gets one more look, at each of its three longest stretches.

## How long it takes
The time is about proportional to links times orders. Between two of its nodes, a grid of 20,000
links takes 2 to 10 seconds for 10,000 orders, and one of a million links took 30 seconds and 430 MB
for 1,000. For 100 orders, 15,000 chosen sites behind switches round two hubs take 3 seconds, and
60,000 take 14. Four things add to that:
- Nodes that can fail cost more. If all of them can, a grid or a ladder takes about two to four times
  as long: a grid of 70 by 70 takes 1 second between two corners, where its links alone take 0.6. It
  can be ten times or more if they call for a blend. Nodes that are listed at 0 add almost nothing.
- Wide cuts cost more. The same 20,000 links, joined from side to side, take over a minute.
- A blend takes about five to twelve times as long. **The seed can decide whether there is one.** 200
  leaves on eight failing spines took 2 seconds with 13 seeds of 14, and 15 seconds with the other.
  On some networks half of the seeds blend, and on many none do: 10,000 sites and a town behind four
  ladders took 19 to 22 seconds with each of 20 seeds.
- A large `max_cuts` costs more, since each cut is checked against all of the links.

## Working on the package
connected.stet is all that a user imports, and engine/ does the work. NOTES.md has the rules that must
always hold. A change has to pass `stet prove --thorough`, and then `stet test --thorough --scripts`.

The folders test/ and tests/ both get their names from Stet, and they hold different things.

| Where | What it holds |
|-|-|
| A .tests file beside a module | These are that module's own tests, which can see its private parts. |
| tests/ | These tests call the package as a user would, and `stet test` runs them. The slow model that they compare it with is model.tests, and samples.tests draws networks at random. |
| test/ | These are scripts, which are whole programs that only run with `--scripts`. They hold what needs a real clock or takes too long for a test. readme.sh runs the examples on this page. |
| slow/ | This script takes too long even for test/, so you have to build and run it by hand. |
| tests/shared/ | Tests and scripts both use these. networks.stet builds their networks, and accuracy.stet says how near to the truth an answer has to be. |
