type Node = Int where 0 <= it < 6

test "the history agrees with a label for each node after each merge" (
  roles: [Role; 6],
  joins: List<(Node, Node)>,
  a: Node,
  b: Node,
) {
  var groups = Groups.new(roles)
  var labels: List<Int> = [0, 1, 2, 3, 4, 5]
  var history = List<List<Int>>()
  history.push(labels)
  for (from, to) in joins {
    groups.join(from, to)
    if labels[from] == labels[to] { continue }
    labels = labels.map(label => if label == labels[from] { labels[to] } else { label })
    history.push(labels)
  }

  chosen = [0, 1, 2, 3, 4, 5].filter(node => roles[node] != :free)
  anchors = chosen.filter(node => roles[node] == :anchor)
  expect groups.anchored_count == Set.of(anchors.map(node => labels[node])).size
  expect groups.chosen_count == Set.of(chosen.map(node => labels[node])).size
  expect groups.joined_since(a, b) == history.find_where(then => then[a] == then[b])
  expect groups.chosen_since(a)
    == history.find_where(then => chosen.any(node => then[node] == then[a]))
  for merges, then in history {
    side = groups.side_of(a, merges)
    expect (side is none) == chosen.all(node => then[node] != then[a])
    expect (side is some(:anchored)) == anchors.any(node => then[node] == then[a])
    if side is some(:led_by(_)) {
      expect (groups.side_of(b, merges) == side) == (then[a] == then[b])
    }
  }
}
