// The groups of nodes that have been joined so far (a union-find).
//
// Some of the chosen nodes may be anchors. The joining is then finished once each of the others has
// reached an anchor, whether or not the anchors have reached each other.

// Time here is the number of merges so far. Paths are never compressed, since that would lose the
// history that `joined_since`, `chosen_since` and `side_of` read.
type Member {
  parent: Size,
  parent_since: Int = Int.max_value(),
  size: Size = 1,
  // Since when the nodes under this one have included a chosen one, and an anchor, if they do.
  chosen_since: Size?,
  anchored_since: Size?,
}

pub type Groups {
  members: List<Member>,
  // How many of the groups hold a chosen node.
  pub readonly chosen_count: Size,
  // How many of those hold an anchor.
  pub readonly anchored_count: Size,
  pub readonly merge_count: Size = 0,
}
  claim every node, member in @members {
    member.parent < @members.size
      and (member.parent == node) == member.is_leader()
      and (member.chosen_since else 0) <= @merge_count
  }

  // Going up, each step is a later merge, so there are no cycles.
  claim every member in @members {
    member.is_leader()
      or (0 < member.parent_since <= @merge_count
        and member.parent_since < @members[member.parent].parent_since)
  }

  claim @merge_count == @members.count(member => not member.is_leader())
  claim @chosen_count
    == @members.count(member => member.is_leader() and member.chosen_since is not none)
  claim @anchored_count == @members.count(member => member.is_leader() and member.has_anchor())
  claim @members.size == @members.sum(member => if member.is_leader() { member.size } else { 0 })

spec fn Member.is_leader(self) -> Bool { @parent_since == Int.max_value() }

fn Member.has_anchor(self) -> Bool { @anchored_since is not none }

pub spec fn Groups.node_count(self) -> Int { @members.size }

// An anchor is a chosen node too.
pub type Role = free | chosen | anchor

// Starts with each node in a group of its own.
pub fn Groups.new(roles: [Role]) -> Groups {
  claim result.node_count() == roles.size

  Groups {
    members: List.filled_by(roles.size, node => Member {
      parent: node,
      chosen_since: if roles[node] == :free { none } else { 0 },
      anchored_since: if roles[node] == :anchor { 0 } else { none },
    }),
    chosen_count: roles.count(role => role != :free),
    anchored_count: roles.count(role => role == :anchor),
  }
}

pub fn roles_without_anchors(is_chosen: [Bool]) -> List<Role> {
  is_chosen.map(flag => if flag { Role.chosen } else { :free })
}

pub fn Groups.without_anchors(is_chosen: [Bool]) -> Groups {
  Groups.new(roles_without_anchors(is_chosen))
}

// How many groups with a chosen node are still to be joined, if all the anchored ones count as one.
pub fn Groups.side_count(self) -> Int { @chosen_count - max(@anchored_count - 1, 0) }

// The node that stands for this one's group.
pub fn Groups.leader(self, node: Size) -> Size {
  proved require node < @node_count()
  claim result < @node_count() and @members[result].is_leader()

  var at = node
  while @members[at].parent != at {
    decreases Int.max_value() - @members[at].parent_since

    at = @members[at].parent
  }

  at
}

// A hint that these nodes will be looked up soon.
pub inline fn Groups.prefetch(self, a: Size, b: Size) {
  @members.prefetch(a)
  @members.prefetch(b)
}

pub fn Groups.are_apart(self, a: Size, b: Size) -> Bool {
  proved require a < @node_count(), b < @node_count()

  @leader(a) != @leader(b)
}

pub fn Groups.has_chosen(self, node: Size) -> Bool {
  proved require node < @node_count()

  @members[@leader(node)].chosen_since is not none
}

// Whether a node is in a group of its own, and isn't chosen.
pub fn Groups.is_stray(self, node: Size) -> Bool {
  proved require node < @node_count()

  member = @members[node]
  member.parent == node and member.size == 1 and member.chosen_since is none
}

pub inline fn Groups.join(edit self, a: Size, b: Size) {
  proved require a < @node_count(), b < @node_count()
  claim @node_count() == (old self).node_count() and @merge_count >= old @merge_count

  var large = @leader(a), small = @leader(b)
  if large == small { return }
  if @members[large].size < @members[small].size { swap(edit large, edit small) }
  @merge_count += 1
  if @members[small].chosen_since is not none {
    if @members[large].chosen_since is not none {
      @chosen_count -= 1
    } else {
      @members[large].chosen_since = @merge_count
    }
  }

  if @members[small].has_anchor() {
    if @members[large].has_anchor() {
      @anchored_count -= 1
    } else {
      @members[large].anchored_since = @merge_count
    }
  }

  @members[small].parent = large
  @members[small].parent_since = @merge_count
  @members[large].size += @members[small].size
}

// Joins two nodes, unless that would finish the joining. Then it returns false.
pub inline fn Groups.join_unless_final(edit self, a: Size, b: Size) -> Bool {
  proved require a < @node_count(), b < @node_count()
  claim @node_count() == (old self).node_count() and @merge_count >= old @merge_count

  (first, second) = (@leader(a), @leader(b))
  if first == second { return true }
  is_final = @side_count() == 2
    and @has_chosen(first)
    and @has_chosen(second)
    and not (@members[first].has_anchor() and @members[second].has_anchor())
  if is_final { return false }
  @join(first, second)
  true
}

// How many merges it took to put two nodes in one group, if they are in one.
pub fn Groups.joined_since(self, a: Size, b: Size) -> Int? {
  proved require a < @node_count(), b < @node_count()
  claim if result is some(merges) { 0 <= merges <= @merge_count }

  var earlier = a, later = b, since = 0
  while earlier != later {
    decreases 2 * Int.max_value() - @members[earlier].parent_since - @members[later].parent_since

    if @members[earlier].parent_since > @members[later].parent_since {
      swap(edit earlier, edit later)
    }

    if @members[earlier].parent == earlier { return none }
    since = @members[earlier].parent_since
    earlier = @members[earlier].parent
  }

  since
}

// How many merges it took to put a node in a group with a chosen one, if it is in one.
pub fn Groups.chosen_since(self, node: Size) -> Int? {
  proved require node < @node_count()
  claim if result is some(merges) { 0 <= merges <= @merge_count }

  var at = node, since = 0
  loop {
    decreases Int.max_value() - @members[at].parent_since

    if @members[at].chosen_since is some(merges) { return max(since, merges) }
    if @members[at].parent == at { return none }
    since = @members[at].parent_since
    at = @members[at].parent
  }
}

// One of the things that `side_count` counts.
pub type Side = anchored | led_by(Size)

// The side that a node was on after this many merges, if its group had a chosen node.
pub fn Groups.side_of(self, node: Size, merges: Size) -> Side? {
  proved require node < @node_count()

  var at = node
  while @members[at].parent_since <= merges {
    decreases Int.max_value() - @members[at].parent_since

    at = @members[at].parent
  }

  if @members[at].anchored_since is some(since) and since <= merges { return :anchored }
  if @members[at].chosen_since is some(since) and since <= merges { :led_by(at) } else { none }
}
