// Why each repair in a round still fits after the ones before it, and why the round leaves fewer
// uses of names.
part of mending

spec fn use_count(node: Node) -> Int {
  claim result >= node.uses.size

  node.uses.size + node.slots.sum(children => children.sum(child => use_count(child)))
}

spec fn has_uses(outline: Outline, number: Int) -> Bool {
  outline.entries.get(number) is some(entry) and use_count(entry.node) > 0
}

spec fn path_of(change: Edit) -> [Step] {
  match change {
    :delete(at, _) | :fill(at, _) | :hoist(at, _, _) => at
  }
}

spec fn aimed_at(root: Node, change: Edit) -> Node? { node_at(root, path_of(change)) }

spec fn removes_a_use(root: Node, change: Edit) -> Bool {
  aimed_at(root, change) is some(node) and use_count(node) > 0
}

// A repair deletes one node, or fills its place without adding a use.
spec fn is_repair(change: Edit, rules: Rules) -> Bool {
  match change {
    :delete(at, count) => at.size > 0 and count == 1
    :fill(_, filler) => is_shaped(filler, rules) and use_count(filler) == 0
    :hoist(..) => false
  }
}

// A round goes from right to left, so that no repair disturbs a later one.
spec fn is_round(root: Node, round: [Edit], rules: Rules) -> Bool {
  (every repair in round {
    is_repair(repair, rules) and aimed_at(root, repair) is not none
  })
    and (every later in 0..round.size {
      every earlier in 0..later { is_left_of(path_of(round[later]), path_of(round[earlier])) }
    })
    and any repair in round { removes_a_use(root, repair) }
}

// The same order, by the nodes' numbers, none of which is below `least`.
spec fn are_in_order(made: [(Size, Edit)], least: Int, outline: Outline, rules: Rules) -> Bool {
  (every (number, repair) in made {
    least <= number < outline.entries.size
      and path_of(repair) == outline.entries[number].path
      and is_repair(repair, rules)
  })
    and every later in 0..made.size {
      every earlier in 0..later {
        made[later].0 + outline.entries[made[later].0].size <= made[earlier].0
      }
    }
}

proof fn ordered_repairs_are_a_round(made: [(Size, Edit)], outline: Outline, rules: Rules) {
  require are_in_order(made, 0, outline, rules), any (done, _) in made { has_uses(outline, done) }
  claim is_round(outline.root, made.map(((_, repair)) => repair), rules)

  prove every later in 0..made.size {
    every earlier in 0..later { is_left_of(path_of(made[later].1), path_of(made[earlier].1)) }
  } by {
    knows_order(outline, made[later].0, made[earlier].0)
  }
}

proof fn user_has_uses(outline: Outline, number: Size, name: Text) {
  require number < outline.entries.size
  require paths.preorder(outline.root).get(number) is some(node) and node.uses.has(name)
  claim has_uses(outline, number)

  paths.numbers_are_in_preorder(outline.root, outline.entries[number].path)
}

proof fn ancestor_has_uses(outline: Outline, ancestor: Size, number: Size) {
  require ancestor < number < outline.entries.size

  spec above = outline.entries[ancestor]

  require number < ancestor + above.size

  claim if has_uses(outline, number) { has_uses(outline, ancestor) }

  knows_order(outline, ancestor, number)
  uses_below_count(above.node, outline.entries[number].path[above.path.size..])
}

proof fn uses_below_count(root: Node, path: [Step]) {
  claim if node_at(root, path) is some(node) { use_count(node) <= use_count(root) }

  if path.first() is some(step) and child_at(root, step) is some(child) {
    uses_below_count(child, path[1..])
  }
}

proof fn filler_has_no_uses(node: Node, original: Node, rules: Rules) {
  require filling.could_fill(node, original, rules)
  claim use_count(node) == 0

  prove every children in node.slots {
    every child in children { use_count(child) == 0 }
  } by {
    filler_has_no_uses(child, original, rules)
  }
}

proof fn repair_removes_uses(root: Node, repair: Edit, rules: Rules) {
  require is_repair(repair, rules), aimed_at(root, repair) is not none
  claim editing.is_safe(root, repair, rules)
  claim if editing.after(root, repair) is some(changed) and aimed_at(root, repair) is some(node) {
    use_count(changed) == use_count(root) - use_count(node)
  }

  editing.node_is_a_run(root, path_of(repair))
  if repair is :delete(at, _) { replacing_counts_uses(root, at, []) }
  if repair is :fill(at, filler) { replacing_counts_uses(root, at, [filler]) }
}

proof fn replacing_counts_uses(root: Node, path: [Step], new: [Node]) {
  claim if editing.replaced(root, path, 1, new) is some(changed)
      and node_at(root, path) is some(node) {
    use_count(changed) == use_count(root) - use_count(node) + new.sum(each => use_count(each))
  }

  if path.size > 1
      and child_at(root, path[0]) is some(child)
      and editing.replaced(child, path[1..], 1, new) is some(changed) {
    replacing_counts_uses(child, path[1..], new)
    new_run_counts_uses(root, path[0], [changed])
  }
}

proof fn new_run_counts_uses(root: Node, step: Step, new: [Node]) {
  claim if editing.with_run(root, step, 1, new) is some(changed)
      and child_at(root, step) is some(child) {
    use_count(changed) == use_count(root) - use_count(child) + new.sum(each => use_count(each))
  }
}

proof fn repair_spares_the_left(root: Node, repair: Edit, left: [Step], rules: Rules) {
  require is_repair(repair, rules), is_left_of(left, path_of(repair))
  claim if editing.after(root, repair) is some(changed) {
    node_at(changed, left) == node_at(root, left)
  }

  if repair is :delete(at, _) { replacing_spares_the_left(root, at, [], left) }
  if repair is :fill(at, filler) { replacing_spares_the_left(root, at, [filler], left) }
}

proof fn replacing_spares_the_left(root: Node, path: [Step], new: [Node], left: [Step]) {
  require is_left_of(left, path)
  claim if editing.replaced(root, path, 1, new) is some(changed) {
    node_at(changed, left) == node_at(root, left)
  }

  if editing.replaced(root, path, 1, new) is some(changed)
      and child_at(root, path[0]) is some(child) {
    if left[0] == path[0] { replacing_spares_the_left(child, path[1..], new, left[1..]) }
  }
}
