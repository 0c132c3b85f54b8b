// How an outline's entries relate to its tree, and so to each other.
part of outline

// An entry is described by the tree alone, so adding others can't make it wrong.
pub spec fn Entry.describes(self, number: Int, root: Node) -> Bool {
  is_at(@node, @place, number, root, @path)
    and @kind == @node.kind
    and @size == node_count(@node)
    and @slots.size == @node.slots.size
    and every slot, listed in @slots {
      lists_children(listed, @node, slot, number) and listed.size == @node.slots[slot].size
    }
}

spec fn is_at(node: Node, place: Place?, number: Int, root: Node, path: [Step]) -> Bool {
  node_at(root, path) == node
    and number_at(root, path) == number
    and if place is some(known) {
      path.last() == known.step and known.parent == number_at(root, path[..path.size - 1])
    } else {
      path.is_empty()
    }
}

spec fn lists_children(listed: [Size], node: Node, slot: Int, number: Int) -> Bool {
  every index, child in listed { child == number + offset(node, slot, index) }
}

// Whether one node is a descendant of another.
pub spec fn Outline.is_under(self, number: Int, ancestor: Int) -> Bool {
  0 <= ancestor < number < @entries.size
    and number + @entries[number].size <= ancestor + @entries[ancestor].size
}

pub proof fn knows_extent(outline: Outline, number: Int) {
  require 0 <= number < outline.entries.size

  spec entry = outline.entries[number]
  claim entry.size >= 1 and number + entry.size <= outline.entries.size
  claim (entry.place is none) == (number == 0)

  paths.node_is_inside(outline.root, entry.path)
}

pub proof fn knows_parent(outline: Outline, number: Int) {
  require 0 <= number < outline.entries.size

  spec entry = outline.entries[number]
  claim if entry.place is some(place) {
    outline.is_under(number, place.parent)
      and outline.entries[place.parent].path + [place.step] == entry.path
      and child_at(outline.entries[place.parent].node, place.step) == entry.node
  }

  if entry.place is some(place) {
    above = entry.path[..entry.path.size - 1]
    paths.step_down(outline.root, above, place.step)
    if node_at(outline.root, above) is some(parent) { paths.child_is_inside(parent, place.step) }
    paths.numbers_order_paths(outline.root, above, outline.entries[place.parent].path)
  }
}

pub proof fn knows_child(outline: Outline, number: Size, step: Step) {
  require number < outline.entries.size

  spec entry = outline.entries[number]

  require step.slot < entry.slots.size, step.index < entry.slots[step.slot].size

  spec child = entry.slots[step.slot][step.index]
  claim outline.is_under(child, number)
    and outline.entries[child].place == Place { parent: number, step }
    and child_at(entry.node, step) == outline.entries[child].node

  prove entry.describes(number, outline.root)
  paths.step_down(outline.root, entry.path, step)
  paths.child_is_inside(entry.node, step)
  prove outline.entries[child].describes(child, outline.root)
  paths.numbers_order_paths(outline.root, entry.path + [step], outline.entries[child].path)
}

pub proof fn knows_children(outline: Outline, number: Size) {
  require number < outline.entries.size
  claim every children in outline.entries[number].slots {
    every child in children { outline.is_under(child, number) }
  }

  prove every slot, children in outline.entries[number].slots {
    every index, child in children { outline.is_under(child, number) }
  } by {
    knows_child(outline, number, Step { slot, index })
  }
}

// Whether a node has enough siblings after it to start a run of `count`.
pub spec fn Outline.has_run(self, number: Int, count: Int) -> Bool {
  entry = @entries.get(number) else return false
  (number == 0 and count == 1) or editing.run_at(@root, entry.path, count) is not none
}

// Whether any stretch of a list of numbers is a run of siblings.
pub spec fn Outline.are_siblings(self, numbers: [Size]) -> Bool {
  every first, number in numbers {
    every last in first..numbers.size {
      number <= numbers[last] and @has_run(number, last - first + 1)
    }
  }
}

pub proof fn knows_node(outline: Outline, number: Size) {
  require number < outline.entries.size
  claim outline.has_run(number, 1)

  editing.node_is_a_run(outline.root, outline.entries[number].path)
}

pub proof fn knows_siblings(outline: Outline, number: Size) {
  require number < outline.entries.size
  claim every siblings in outline.entries[number].slots { outline.are_siblings(siblings) }

  prove every slot, siblings in outline.entries[number].slots {
    every first, child in siblings {
      every last in first..siblings.size {
        child <= siblings[last] and outline.has_run(child, last - first + 1)
      }
    }
  } by {
    knows_run(outline, number, Step { slot, index: first }, Step { slot, index: last })
  }
}

proof fn knows_run(outline: Outline, number: Size, first: Step, last: Step) {
  require number < outline.entries.size

  spec entry = outline.entries[number]

  require first.slot == last.slot, first.slot < entry.slots.size

  spec siblings = entry.slots[first.slot]

  require first.index <= last.index < siblings.size

  claim siblings[first.index] <= siblings[last.index]
  claim outline.has_run(siblings[first.index], last.index - first.index + 1)

  prove entry.describes(number, outline.root)
  knows_child(outline, number, first)
  knows_parent(outline, siblings[first.index])
  editing.run_is_in_parent(outline.root, entry.path, first, last.index - first.index + 1)
}

// A node whose number is within the range of another's subtree is below it.
pub proof fn knows_descendant(outline: Outline, ancestor: Size, number: Size) {
  require ancestor < number < outline.entries.size

  spec above = outline.entries[ancestor]
  spec entry = outline.entries[number]

  require number < ancestor + above.size

  claim editing.is_below(entry.path, above.path) and outline.is_under(number, ancestor)

  paths.numbers_order_paths(outline.root, above.path, entry.path)
  rest = entry.path[above.path.size..]
  paths.walk_on(outline.root, above.path, rest)
  paths.node_is_inside(above.node, rest)
}
