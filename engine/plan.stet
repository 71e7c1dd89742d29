// Divides the disconnections into cases, and finds the head starts for each.
//
// One head start isn't enough if a chosen node has many routes, and shares them with other chosen
// nodes. Its own cut is then only left last if its rivals win every one of those races. So the
// chosen nodes are lined up, and each disconnection is put down to the first one that's apart from
// those before it. A node with many routes is a case of its own, whose head start comes from its
// flow alone, so that its rivals' links are mostly up already. The other nodes share one case,
// unless they crowd a node that can fail (survey.stet).
import random
import ./flow { Flow }
import ./graph { Edge, Graph, are_below }
import ./groups { Role }
import ./head_start { HeadStart, Kind, Split }
import ./joining
import ./junctions
import ./loads { Finding, Loads }
import ./spread { Leg, are_within }
import ./survey { Survey }

// Each of them makes a blend slower.
const most_raced_legs = 3

// A link that goes round a leg has this many times the rate of the case's weakest cut. It only has
// to be too sturdy for the flow to fill. But it has to be able to fail, since no flow could fill a
// route that never does.
const bypass_factor = 1000.0

// The disconnections in which the first `start` nodes of the lineup are joined, and the first `end`
// aren't.
pub data Case {
  start: Size,
  end: Size,
  // The total rate of the weakest cut that parts one of its nodes from all those before it.
  weakest_rate: F64 = F64.infinity(),
  // The edges of that cut.
  weakest_edges: List<Size> = [],
  // About the least that the rate of all of one node's cuts together could be.
  least_rate: F64 = F64.infinity(),
  // The legs of one of that node's routes.
  legs: List<Leg> = [],
  head_starts: List<HeadStart> = [],
}

// Each disconnection belongs to just one of the cases.
pub data Plan {
  lineup: List<Size>,
  cases: List<Case>,
  has_wide_flow: Bool,
  has_crowded_node: Bool,
  has_junction: Bool,
}

// Whether every position in it refers to something.
pub spec fn Plan.fits(self, core: Graph) -> Bool {
  are_below(@lineup, core.is_chosen.size) and every case in @cases {
    case.is_within(@lineup) and case.fits(core) and case.has(:plain)
  }
}

pub spec fn Case.is_within(self, lineup: [Size]) -> Bool { @start > 0 and @end <= lineup.size }

pub spec fn Case.fits(self, core: Graph) -> Bool {
  are_below(@weakest_edges, core.edges.size)
    and are_within(@legs, core)
    and every each in @head_starts { each.fits(core) }
}

// Each case starts with two head starts: the one for its weakest cuts, and the plain one.
pub fn Plan.of(core: Graph, edit rng: random.Rng) -> Plan {
  proved require core.is_valid()
  claim result.fits(core) and result.cases.size > 0

  // Of chosen nodes that are sure to be joined, one stands for all, since no flow could fill them.
  sure = core.groups_joined_by(edge => edge.never_fails())
  var lineup = List<Size>(), leaders = Set<Size>()
  for node, is_chosen in core.is_chosen {
    if not is_chosen or leaders.has(sure.leader(node)) { continue }
    leaders.add(sure.leader(node))
    lineup.push(node)
  }

  // In a random order, one of the nodes before each is usually near, so most searches are short.
  rng.shuffle(edit lineup)

  // With the stretches' common start as a sink, no flow goes through two of them.
  start_node = junctions.common_start(core)
  has_junction = start_node is not none
  if lineup.find_where(node => node == start_node) is some(at) { lineup.swap(0, at) }
  var flow = Flow.new(core), survey = Survey.new()
  whole = Case.of(core, lineup, 1, lineup.size, edit flow, found => survey.note(found))
  (has_wide_flow, has_crowded_node) = (survey.has_wide_flow, survey.has_crowded_node)
  if not survey.has_loners() or lineup.size <= 2 {
    return Plan { lineup, cases: [whole], has_wide_flow, has_crowded_node, has_junction }
  }

  flow = Flow.new(core)
  var cases = List<Case>(), start: Size = 1
  for end in survey.arrange(edit lineup) {
    cases.push(Case.of(core, lineup, start, end, edit flow, _ => {}))
    start = end
  }

  Plan { lineup, cases, has_wide_flow, has_crowded_node, has_junction }
}

// Gives each case another head start. If each of m routes can be cut in two places, there are 2^m
// cuts, and together they can outweigh a weaker one, though the flows leave them strength to spare.
// So this takes its flows as if each link were weaker by a fixed amount, which tells most on wide
// cuts.
pub fn Plan.add_for_wide_cuts(edit self, core: Graph) {
  proved require core.is_valid(), @fits(core)
  claim @fits(core) and @cases.size == old @cases.size

  edges = core.edges.map(edge => Edge { ..edge, rate: edge.rate * kept_fraction(edge.rate) })
  weakened = Graph { ..core, edges }
  var flow = Flow.new(weakened)
  for edit case in @cases {
    var racing = loads.racing(weakened, @lineup, case.start, case.end, edit flow)
    for at, edit rate in racing {
      full_rate = core.edges[at].rate
      rate = min(full_rate, rate / kept_fraction(full_rate))
    }

    case.head_starts.push(HeadStart { kind: :wide_cuts, racing })
  }
}

// Stretches in a row have no junction if a link goes round them, or if they meet at several nodes.
// A flow can then leave part of one out of the race, and plain orders can always leave another one
// last. So the case that could have the most gets a head start for each long leg of its route.
pub fn Plan.add_for_legs(edit self, core: Graph) {
  proved require core.is_valid(), @fits(core)
  claim @fits(core) and @cases.size == old @cases.size

  turn = @cases.find_min_by(case => case.least_rate) else return

  // It takes two long legs for one to be hidden.
  long = @cases[turn].legs.filter(leg => leg.is_long()).sorted_by(leg => -leg.length)
  if long.size < 2 { return }
  added = long.first_items(most_raced_legs).map(leg => @cases[turn].for_leg(core, @lineup, leg))
  @cases[turn].head_starts.append(added)
}

// This takes the flows as if a sturdy link went round each of the other legs, so that they fill
// just one stretch.
fn Case.for_leg(self, core: Graph, lineup: [Size], own: Leg) -> HeadStart {
  proved require core.is_valid(), @fits(core)
  proved require @is_within(lineup), are_below(lineup, core.node_count())
  claim result.fits(core)

  var sturdy = copy core
  for Leg { from, to, .. } in @legs.filter(leg => leg != own) {
    sturdy.edges.push(Edge { from, to, rate: bypass_factor * @weakest_rate })
  }

  var flow = Flow.new(sturdy)
  for node in lineup.first_items(@start) { flow.add_sink(sturdy, node) }

  var racing = loads.racing(sturdy, lineup, @start, @end, edit flow)
  racing.retain((at, _) => at < core.edges.size)
  HeadStart { kind: :one_leg, racing }
}

// This takes about 3 off a large rate, which allows for some twenty places to cut each route.
fn kept_fraction(rate: F64) -> F64 {
  if rate == F64.infinity() { 1.0 } else { rate / (rate + 3.0) }
}

// `flow` has been through the nodes before `start`. `on_finding` is told about each of the case's.
fn Case.of(
  core: Graph,
  lineup: [Size],
  start: Size,
  end: Size,
  edit flow: Flow,
  on_finding: fn(Finding),
) -> Case {
  proved require flow.fits(core),
    core.is_valid(),
    are_below(lineup, core.node_count()),
    start > 0,
    end <= lineup.size
  claim flow.fits(core) and result.fits(core) and result.start == start and result.end == end
  claim result.has(:plain)

  var case = Case { start, end }, so_far = Loads.new()
  for turn in start..end {
    found = so_far.add_turn(core, lineup, turn, edit flow)
    case.note(found)
    on_finding(found)
  }

  usual = HeadStart { kind: :weakest_cuts, racing: so_far.into_racing(core) }
  Case { ..case, head_starts: [usual, HeadStart { kind: :plain }] }
}

// The node with the weakest cut needn't be the one whose cuts could come to the most.
fn Case.note(edit self, found: Finding) {
  if found.weakest_rate < @weakest_rate {
    (@weakest_rate, @weakest_edges) = (found.weakest_rate, found.weakest_edges)
  }

  if found.least_rate < @least_rate { (@least_rate, @legs) = (found.least_rate, found.legs) }
}

// The total rate of the weakest cut of all.
pub fn Plan.weakest_rate(self) -> F64 {
  @cases.map(case => case.weakest_rate).min() else F64.infinity()
}

// The edges of the weakest cut of all, in ascending order, with none to spare.
pub fn Plan.weakest_cut(self, core: Graph) -> List<Size> {
  proved require core.is_valid(), @fits(core)
  claim are_below(result, core.edges.size)

  weakest = @cases.min_by(case => case.weakest_rate) else return []

  // An edge can only be spare if its rate has been lost in rounding.
  joining.needed(core, [], Set.of(weakest.weakest_edges).keys().sorted())
}

// What each node is to a case's orders. Those that come later in the lineup don't count as chosen.
pub fn Plan.roles(self, core: Graph, case: Case) -> List<Role> {
  proved require @fits(core), case.end <= @lineup.size
  claim result.size == core.node_count()

  var roles = List.filled(core.node_count(), Role.free)
  for turn in 0..case.end {
    roles[@lineup[turn]] = if turn < case.start { :anchor } else { :chosen }
  }

  roles
}

pub fn Plan.has_any(self, kinds: [Kind]) -> Bool {
  @cases.any(case => kinds.any(kind => case.has(kind)))
}

pub fn Case.has(self, kind: Kind) -> Bool { @head_starts.any(each => each.kind == kind) }

// The splits of each head start that it has of these kinds, in the kinds' order.
pub fn Case.splits(self, core: Graph, kinds: [Kind]) -> List<List<Split>> {
  proved require @fits(core)
  claim every splits in result { splits.size == core.edges.size }
  claim if kinds.any(kind => @has(kind)) { result.size > 0 }

  var found = List<List<Split>>()
  for kind in kinds {
    for each in @head_starts {
      if each.kind == kind { found.push(each.splits(core)) }
    }
  }

  found
}
