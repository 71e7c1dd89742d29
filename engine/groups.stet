// The groups of nodes that have been joined so far (a union-find).

// Time here is the number of merges so far. Paths are never compressed, since that would lose the
// history that `joined_since` and `chosen_since` read.
type Member {
  parent: Size,
  parent_since: Int = Int.max_value(),
  size: Size = 1,
  // Since when the nodes under this one have included a chosen one, if they do.
  chosen_since: Size?,
}

pub type Groups {
  members: List<Member>,
  // How many of the groups hold a chosen node.
  pub readonly chosen_count: Size,
  pub readonly merge_count: Size = 0,
}

// Starts with each node in a group of its own.
pub fn Groups.new(is_chosen: [Bool]) -> Groups {
  Groups {
    members: List.filled_by(is_chosen.size, node => Member {
      parent: node,
      chosen_since: if is_chosen[node] { 0 } else { none },
    }),
    chosen_count: is_chosen.count(flag => flag),
  }
}

// The node that stands for this one's group.
pub fn Groups.leader(self, node: Size) -> Size {
  var at = node
  while @members[at].parent != at { at = @members[at].parent }
  at
}

pub fn Groups.are_apart(self, a: Size, b: Size) -> Bool { @leader(a) != @leader(b) }

pub fn Groups.has_chosen(self, node: Size) -> Bool {
  @members[@leader(node)].chosen_since is not none
}

pub fn Groups.join(edit self, a: Size, b: Size) {
  var large = @leader(a), small = @leader(b)
  if large == small { return }
  if @members[large].size < @members[small].size { swap(edit large, edit small) }
  @merge_count += 1
  if @has_chosen(small) {
    if @has_chosen(large) {
      @chosen_count -= 1
    } else {
      @members[large].chosen_since = @merge_count
    }
  }

  @members[small].parent = large
  @members[small].parent_since = @merge_count
  @members[large].size += @members[small].size
}

// Joins two nodes, unless that would put all the chosen nodes together. Then it returns false.
pub fn Groups.join_unless_final(edit self, a: Size, b: Size) -> Bool {
  (first, second) = (@leader(a), @leader(b))
  if first == second { return true }
  if @chosen_count == 2 and @has_chosen(first) and @has_chosen(second) { return false }
  @join(first, second)
  true
}

// How many merges it took to put two nodes in one group, if they are in one.
pub fn Groups.joined_since(self, a: Size, b: Size) -> Int? {
  var earlier = a, later = b, since = 0
  while earlier != later {
    if @members[earlier].parent_since > @members[later].parent_since {
      swap(edit earlier, edit later)
    }

    if @members[earlier].parent == earlier { return none }
    since = @members[earlier].parent_since
    earlier = @members[earlier].parent
  }

  since
}

// How many merges it took to put a node in a group with a chosen one, if it is in one.
pub fn Groups.chosen_since(self, node: Size) -> Int? {
  var at = node, since = 0
  loop {
    if @members[at].chosen_since is some(merges) { return max(since, merges) }
    if @members[at].parent == at { return none }
    since = @members[at].parent_since
    at = @members[at].parent
  }
}
