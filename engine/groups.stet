// The groups of nodes that have been joined so far (a union-find).

// `merged_by` numbers the merge that gave the node a parent. Paths are never compressed, since that
// would lose this history.
type Member { parent: Size, size: Size, has_chosen: Bool, merged_by: Int = Int.max_value() }

pub type Groups {
  members: List<Member>,
  // How many of the groups hold a chosen node.
  pub readonly chosen_count: Size,
  pub readonly merge_count: Size = 0,
}

// Starts with each node in a group of its own.
pub fn Groups.new(is_chosen: [Bool]) -> Groups {
  Groups {
    members: List.filled_by(is_chosen.size, node => Member {
      parent: node,
      size: 1,
      has_chosen: is_chosen[node],
    }),
    chosen_count: is_chosen.count(flag => flag),
  }
}

// The node that stands for this one's group.
pub fn Groups.leader(self, node: Size) -> Size {
  var at = node
  while @members[at].parent != at { at = @members[at].parent }
  at
}

pub fn Groups.has_chosen(self, node: Size) -> Bool { @members[@leader(node)].has_chosen }

pub fn Groups.join(edit self, a: Size, b: Size) {
  var large = @leader(a), small = @leader(b)
  if large == small { return }
  if @members[large].size < @members[small].size { swap(edit large, edit small) }
  if @members[large].has_chosen and @members[small].has_chosen { @chosen_count -= 1 }
  @members[small].parent = large
  @members[small].merged_by = @merge_count
  @merge_count += 1
  @members[large].size += @members[small].size
  @members[large].has_chosen = @members[large].has_chosen or @members[small].has_chosen
}

// Joins two nodes, unless that would put all the chosen nodes together. Then it returns false.
pub fn Groups.join_unless_final(edit self, a: Size, b: Size) -> Bool {
  (first, second) = (@leader(a), @leader(b))
  if first == second { return true }
  if @chosen_count == 2 and @has_chosen(first) and @has_chosen(second) { return false }
  @join(first, second)
  true
}

// The number of the merge, counting from 0, that put two different nodes in one group, if any has.
pub fn Groups.merge_that_joined(self, a: Size, b: Size) -> Int? {
  var earlier = a, later = b, latest: Int? = none
  while earlier != later {
    if @members[earlier].merged_by > @members[later].merged_by { swap(edit earlier, edit later) }
    if @members[earlier].parent == earlier { return none }
    latest = @members[earlier].merged_by
    earlier = @members[earlier].parent
  }

  latest
}
