# Notes

## Open questions about the spec
- **What makes a cut "responsible"?** Taken here as the usual cut-set importance: the share of
  disconnections in which every link of the cut is down. Two cuts can be down at once, so shares may
  add up to more than one.
- **What is "its error"?** Taken as one standard error of the sampling.
- **What should a network get if sampling can't handle it?** Taken here as an answer whose error
  reaches to a known ceiling, and not a refusal. README.md says when that happens. A caller who
  reads only `probability` can't tell, and it may be many times too low.
- **How far should "simplifies completely" reach?** Taken here as the series, parallel and dead-end
  rules alone. A ring with three chosen nodes, or a mesh that hangs from one node and has no chosen
  node in it, could be answered exactly by further rules, but is sampled.

## Rules that must always hold
1. If I remove the links of a reported cut, my chosen nodes really are apart. If I put any one of
   them back, they're joined again.
2. If my nodes are already apart, I get exactly one. If links that never fail join them, I get
   exactly zero. No other network is given either verdict.
3. A network that simplifies completely is answered without sampling, and simplifying never changes
   the odds.
4. The true odds are within a few errors of my answer, however rare failure is.
5. A failure probability that isn't between zero and one is refused, never guessed at.
6. The same network and seed give me the same answer.
7. Every call ends, and its answer is a probability between zero and one.

## Other rules
- Nodes are told apart by their exact names. A chosen name that no link has is a node on its own, so
  it's already apart from the others, and the cut is empty.
- One chosen node, or the same one twice, is never apart.
- A link from a node to itself is allowed, and changes nothing.
- A link with probability 1 is always down. A cut includes such links where it needs them to separate
  the network as it was given. A link with probability 0 is never in a cut.
- Nodes that are already apart get one cut, and nodes that are never apart get none.
- A sampled answer is never less than the chance of the weakest cut, nor more than one.
- A sampled answer's error is never zero. It allows for one order that was missed, and for rounding.
- On a network with wide cuts, the error also allows for five times the largest order's part of the
  answer, and for what a blend's other orders might have given. So it's often above the real scatter.
- Where chosen nodes get orders of their own, the orders are shared out evenly, but the error is
  worked out as if that were left to chance. So it can be larger than the answers' real scatter.
