# Notes

## Open questions about the spec
None.

## Rules that must always hold
1. If I remove a reported cut's links and nodes, my chosen nodes really are apart. If I put any one
   of them back, they're joined again. So a cut names both entries of a pair, though its probability
   and share count the link once.
2. If the links and nodes that can be up don't join my chosen nodes, I get exactly one. If those that
   never fail join them, I get exactly zero. No other network is given either verdict.
3. A network that simplifies completely is answered without sampling, whichever of its nodes can
   fail, and simplifying never changes the odds.
4. The true odds, with my nodes counted, are within a few errors of my answer, however rare failure
   is, and whether nodes, links or both are to blame. The answer says `sampled` if its relative error
   is at most 0.25, and `unresolved` if it's above that. A `sampled` one is that near however many
   nodes I choose, and whichever stretch is to blame. README.md says what sampling can still miss.
5. A failure probability that isn't between zero and one is refused, never guessed at. So is a node
   that's listed twice, or that's neither chosen nor an end of any link.
6. The same network and seed give me the same answer.
7. Every call ends, and its answer is a probability between zero and one.
8. A node that never fails is never blamed, and listing it changes none of my odds or errors.
9. Every entry of my list is a link of its own, unless `listed_from_both_ends` is on. Then my odds,
   errors and method are just those that I'd get, with the same seed, if the later entry of each pair
   weren't in my list.
10. On sites and pods round hubs, twice the links take about twice as long.

## Other rules
- Nodes are told apart by their exact names. A chosen name that no link has is a node on its own, so
  it's already apart from the others, and the cut is empty.
- Choosing the same node twice is the same as choosing it once.
- A link from a node to itself is allowed, and changes no odds. Its node may be listed. Two such
  entries run the same way, so they aren't a pair.
- Pairing compares probabilities as numbers, so 0 and -0 are the same.
- A link or a node with probability 1 is always down. A cut includes those where it needs them to
  separate the network as it was given. If either such a node or such links of its own would do, the
  cut has the node.
- Nodes that are already apart get just one cut, and nodes that are never apart get none.
- Two cuts can be down at once, so shares may add up to more than one.
- "Simplifies completely" means the series, parallel and dead-end rules alone. A network that only
  simplified by merging the ends of a link that never fails may be sampled, once one of those ends
  can fail.
- A junction that can fail is counted exactly, and so is a link that's the only way from one junction
  to the next.
- A `sampled` or `unresolved` answer is never less than the chance of the weakest cut. Its error is
  one standard error of the sampling, widened to allow for one order that was missed, and for
  rounding.
- Where cuts are wide or orders are blended, the error also allows for a long tail: five times the
  largest order's part of the answer, and what a blend's other orders might have given. So it's often
  above the real scatter. If a few orders made up such an answer, the error reaches the ceiling that
  README.md describes.
- Where chosen nodes get orders of their own, the orders are shared out evenly, but the error is
  worked out as if that were left to chance. So it can be larger than the answers' real scatter. That
  includes chosen nodes whose routes share a node that can fail. But if the part that's sampled has a
  junction, the error only counts the scatter within each share.
