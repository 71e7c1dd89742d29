// All that the package relies on and hasn't proved. Each is checked as it runs, and `estimate` is
// proved to have no other way to panic.

pub table Check  | rule: Str {
  minimal_cuts   | "a cut can happen, separates the chosen nodes, and has nothing to spare"
  some_cut       | "nodes that can be apart have a cut"
  odds_in_range  | "the odds are a probability, and their error isn't negative"
  merge_history  | "a race's history says when each edge stopped mattering or could finish"
  flow_fills     | "a flow fills within Dinic's limits on its rounds and steps"
  saddle_found   | "the search for a saddle point settles"
  integral_fades | "the integral's terms fade away"
  late_draw_kept | "some draw of the waits is late enough to keep"
}

pub fn broken(check: Check) -> never { panic("a bug in connected broke this rule: {check.rule}") }
