// The groups of nodes that have been joined so far (a union-find).
//
// Some of the chosen nodes may be anchors. The joining is then finished once each of the others has
// reached an anchor, whether or not the anchors have reached each other.

// Time here is the number of merges so far. Paths are never compressed, since that would lose the
// history that `joined_since` and `chosen_since` read.
type Member {
  parent: Size,
  parent_since: Int = Int.max_value(),
  size: Size = 1,
  // Since when the nodes under this one have included a chosen one, if they do.
  chosen_since: Size?,
  has_anchor: Bool,
}

pub type Groups {
  members: List<Member>,
  // How many of the groups hold a chosen node.
  pub readonly chosen_count: Size,
  // How many of those hold an anchor.
  pub readonly anchored_count: Size,
  pub readonly merge_count: Size = 0,
}

// An anchor is a chosen node too.
pub type Role = free | chosen | anchor

// Starts with each node in a group of its own.
pub fn Groups.new(roles: [Role]) -> Groups {
  Groups {
    members: List.filled_by(roles.size, node => Member {
      parent: node,
      chosen_since: if roles[node] == :free { none } else { 0 },
      has_anchor: roles[node] == :anchor,
    }),
    chosen_count: roles.count(role => role != :free),
    anchored_count: roles.count(role => role == :anchor),
  }
}

pub fn Groups.without_anchors(is_chosen: [Bool]) -> Groups {
  Groups.new(is_chosen.map(flag => if flag { Role.chosen } else { :free }))
}

// How many groups with a chosen node are still to be joined, if all the anchored ones count as one.
pub fn Groups.side_count(self) -> Int { @chosen_count - max(@anchored_count - 1, 0) }

// The node that stands for this one's group.
pub fn Groups.leader(self, node: Size) -> Size {
  var at = node
  while @members[at].parent != at { at = @members[at].parent }
  at
}

pub fn Groups.are_apart(self, a: Size, b: Size) -> Bool { @leader(a) != @leader(b) }

pub fn Groups.has_chosen(self, node: Size) -> Bool {
  @members[@leader(node)].chosen_since is not none
}

pub fn Groups.join(edit self, a: Size, b: Size) {
  var large = @leader(a), small = @leader(b)
  if large == small { return }
  if @members[large].size < @members[small].size { swap(edit large, edit small) }
  @merge_count += 1
  if @has_chosen(small) {
    if @has_chosen(large) {
      @chosen_count -= 1
    } else {
      @members[large].chosen_since = @merge_count
    }
  }

  if @members[small].has_anchor {
    if @members[large].has_anchor { @anchored_count -= 1 }
    @members[large].has_anchor = true
  }

  @members[small].parent = large
  @members[small].parent_since = @merge_count
  @members[large].size += @members[small].size
}

// Joins two nodes, unless that would finish the joining. Then it returns false.
pub fn Groups.join_unless_final(edit self, a: Size, b: Size) -> Bool {
  (first, second) = (@leader(a), @leader(b))
  if first == second { return true }
  is_final = @side_count() == 2
    and @has_chosen(first)
    and @has_chosen(second)
    and not (@members[first].has_anchor and @members[second].has_anchor)
  if is_final { return false }
  @join(first, second)
  true
}

// How many merges it took to put two nodes in one group, if they are in one.
pub fn Groups.joined_since(self, a: Size, b: Size) -> Int? {
  var earlier = a, later = b, since = 0
  while earlier != later {
    if @members[earlier].parent_since > @members[later].parent_since {
      swap(edit earlier, edit later)
    }

    if @members[earlier].parent == earlier { return none }
    since = @members[earlier].parent_since
    earlier = @members[earlier].parent
  }

  since
}

// How many merges it took to put a node in a group with a chosen one, if it is in one.
pub fn Groups.chosen_since(self, node: Size) -> Int? {
  var at = node, since = 0
  loop {
    if @members[at].chosen_since is some(merges) { return max(since, merges) }
    if @members[at].parent == at { return none }
    since = @members[at].parent_since
    at = @members[at].parent
  }
}
