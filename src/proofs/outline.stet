// How an outline's entries relate to its tree, and so to each other.
part of outline

// An entry is described by the tree alone, so adding others can't make it wrong.
pub spec fn Entry.describes(self, number: Int, root: Node) -> Bool {
  is_at(@node, @place, number, root, @path)
    and @kind == @node.kind
    and @size == node_count(@node)
    and @slots.size == @node.slots.size
    and every slot, listed in @slots {
      lists_children(listed, @node, slot, number) and listed.size == @node.slots[slot].size
    }
}

spec fn is_at(node: Node, place: Place?, number: Int, root: Node, path: [Step]) -> Bool {
  node_at(root, path) == node
    and number_at(root, path) == number
    and if place is some(known) {
      path.last() == known.step and known.parent == number_at(root, path[..path.size - 1])
    } else {
      path.is_empty()
    }
}

spec fn lists_children(listed: [Size], node: Node, slot: Int, number: Int) -> Bool {
  every index, child in listed { child == number + offset(node, slot, index) }
}

// Whether one node is a descendant of another.
pub spec fn Outline.is_under(self, number: Int, ancestor: Int) -> Bool {
  0 <= ancestor < number < @entries.size
    and number + @entries[number].size <= ancestor + @entries[ancestor].size
}

pub proof fn knows_extent(outline: Outline, number: Int) {
  require 0 <= number < outline.entries.size

  spec entry = outline.entries[number]
  claim entry.size >= 1 and number + entry.size <= outline.entries.size
  claim (entry.place is none) == (number == 0) and entry.path.is_empty() == (number == 0)

  paths.node_is_inside(outline.root, entry.path)
}

pub proof fn knows_parent(outline: Outline, number: Int) {
  require 0 <= number < outline.entries.size

  spec entry = outline.entries[number]
  claim if entry.place is some(place) {
    outline.is_under(number, place.parent)
      and outline.entries[place.parent].path + [place.step] == entry.path
      and child_at(outline.entries[place.parent].node, place.step) == entry.node
  }

  if entry.place is some(place) {
    above = entry.path[..entry.path.size - 1]
    prove above + [place.step] == entry.path
    paths.step_down(outline.root, above, place.step)
    paths.node_is_inside(outline.root, above)
    if node_at(outline.root, above) is some(parent) { paths.child_is_inside(parent, place.step) }
    prove outline.entries[place.parent].describes(place.parent, outline.root)
    paths.numbers_order_paths(outline.root, above, outline.entries[place.parent].path)
  }
}

proof fn knows_child(outline: Outline, number: Size, step: Step) {
  require number < outline.entries.size

  spec entry = outline.entries[number]

  require step.slot < entry.slots.size, step.index < entry.slots[step.slot].size

  spec child = entry.slots[step.slot][step.index]
  claim outline.is_under(child, number)
    and outline.entries[child].place == Place { parent: number, step }
    and child_at(entry.node, step) == outline.entries[child].node

  prove entry.describes(number, outline.root)
  paths.step_down(outline.root, entry.path, step)
  paths.child_is_inside(entry.node, step)
  knows_extent(outline, number)
  prove child == number + offset(entry.node, step.slot, step.index)
  prove outline.entries[child].describes(child, outline.root)
  paths.numbers_order_paths(outline.root, entry.path + [step], outline.entries[child].path)
  prove (entry.path + [step])[..entry.path.size] == entry.path
}

pub proof fn knows_children(outline: Outline, number: Size) {
  require number < outline.entries.size
  claim every children in outline.entries[number].slots {
    every child in children { outline.is_under(child, number) }
  }

  prove every slot, children in outline.entries[number].slots {
    every index, child in children { outline.is_under(child, number) }
  } by {
    knows_child(outline, number, Step { slot, index })
  }
}
