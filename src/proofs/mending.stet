// Why each repair still fits after the ones before it.
part of mending

spec fn path_of(change: Edit) -> [Step] {
  match change {
    :delete(at, _) | :fill(at, _) | :hoist(at, _, _) => at
  }
}

spec fn aimed_at(root: Node, change: Edit) -> Node? { node_at(root, path_of(change)) }

// A repair deletes one node, or fills its place.
spec fn is_repair(change: Edit, rules: Rules) -> Bool {
  match change {
    :delete(at, count) => at.size > 0 and count == 1
    :fill(_, filler) => is_shaped(filler, rules)
    :hoist(..) => false
  }
}

// Whether these are repairs of a tree, from right to left.
spec fn are_repairs(root: Node, changes: [Edit], rules: Rules) -> Bool {
  (every repair in changes {
    is_repair(repair, rules) and aimed_at(root, repair) is not none
  })
    and every later in 0..changes.size {
      every earlier in 0..later {
        is_left_of(path_of(changes[later]), path_of(changes[earlier]))
      }
    }
}

// Whether these are repairs of separate subtrees, from left to right.
spec fn are_in_order(made: [(Size, Edit)], outline: Outline, rules: Rules) -> Bool {
  (every (number, repair) in made {
    number < outline.entries.size
      and path_of(repair) == outline.entries[number].path
      and is_repair(repair, rules)
  })
    and every later in 0..made.size {
      every earlier in 0..later {
        made[earlier].0 + outline.entries[made[earlier].0].size <= made[later].0
      }
    }
}

proof fn ordered_repairs_fit(made: [(Size, Edit)], outline: Outline, rules: Rules) {
  require are_in_order(made, outline, rules)
  claim are_repairs(outline.root, made.map(((_, repair)) => repair).reversed(), rules)

  prove every later in 0..made.size {
    every earlier in 0..later { is_left_of(path_of(made[earlier].1), path_of(made[later].1)) }
  } by {
    knows_order(outline, made[earlier].0, made[later].0)
  }
}

proof fn repair_spares_the_left(root: Node, repair: Edit, left: [Step], rules: Rules) {
  require is_repair(repair, rules), is_left_of(left, path_of(repair))
  claim if editing.after(root, repair) is some(changed) {
    node_at(changed, left) == node_at(root, left)
  }

  if repair is :delete(at, _) { replacing_spares_the_left(root, at, [], left) }
  if repair is :fill(at, filler) { replacing_spares_the_left(root, at, [filler], left) }
}

proof fn replacing_spares_the_left(root: Node, path: [Step], new: [Node], left: [Step]) {
  require is_left_of(left, path)
  claim if editing.replaced(root, path, 1, new) is some(changed) {
    node_at(changed, left) == node_at(root, left)
  }

  if editing.replaced(root, path, 1, new) is some(changed)
      and child_at(root, path[0]) is some(child) {
    if left[0] == path[0] { replacing_spares_the_left(child, path[1..], new, left[1..]) }
  }
}
