// When an edit can be made, and what it leaves as it was.
part of editing

// Whether an edit can be made, and brings in no node that a walk couldn't handle.
pub spec fn is_safe(root: Node, change: Edit, rules: Rules) -> Bool {
  can_make(root, change) and if change is :fill(_, filler) { is_shaped(filler, rules) }
}

pub proof fn run_is_in_parent(root: Node, above: [Step], step: Step, count: Int) {
  claim if node_at(root, above) is some(parent) {
    run_at(root, above + [step], count) == run_at(parent, [step], count)
  }

  if above.first() is some(first) and child_at(root, first) is some(child) {
    run_is_in_parent(child, above[1..], step, count)
  }
}

pub proof fn node_is_a_run(root: Node, path: [Step]) {
  claim if path.size > 0 and node_at(root, path) is not none { run_at(root, path, 1) is not none }

  if path.first() is some(step) and child_at(root, step) is some(child) {
    node_is_a_run(child, path[1..])
  }
}

pub proof fn edit_keeps_shape(root: Node, change: Edit, rules: Rules) {
  require is_shaped(root, rules), is_safe(root, change, rules)
  claim if after(root, change) is some(changed) { is_shaped(changed, rules) }

  // Each kind of edit only brings in nodes that are shaped.
  if change is :delete(at, count) { replacing_keeps_shape(root, at, count, [], rules) }
  if change is :fill(at, filler) { replacing_keeps_shape(root, at, 1, [filler], rules) }
  if change is :hoist(at, from, count) and run_at(root, from, count) is some(lifted) {
    run_is_shaped(root, from, count, rules)

    // A hoist is then like a fill with the nodes that it lifts.
    replacing_keeps_shape(root, at, 1, lifted, rules)
  }
}

proof fn run_is_shaped(root: Node, path: [Step], count: Int, rules: Rules) {
  require is_shaped(root, rules)
  claim if run_at(root, path, count) is some(run) {
    every node in run { is_shaped(node, rules) }
  }

  if path.first() is some(step) and child_at(root, step) is some(child) {
    run_is_shaped(child, path[1..], count, rules)
  }
}

proof fn replacing_keeps_shape(root: Node, path: [Step], count: Int, new: [Node], rules: Rules) {
  require is_shaped(root, rules), every node in new { is_shaped(node, rules) }
  claim if replaced(root, path, count, new) is some(changed) { is_shaped(changed, rules) }

  if path.size > 1
      and child_at(root, path[0]) is some(child)
      and replaced(child, path[1..], count, new) is some(changed) {
    replacing_keeps_shape(child, path[1..], count, new, rules)
  }
}
