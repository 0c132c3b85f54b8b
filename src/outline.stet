// A tree's nodes as a flat list in preorder, so that each one has a number and knows its parent.
import ./grammar { Rules, Slot }
import ./tree { Node, Step }

// The root is number 0. A node's descendants are the `size - 1` entries that follow its own.
pub data Entry { kind: Text, size: Size, place: Place?, slots: List<List<Size>> }

// Where a node other than the root is.
pub data Place { parent: Size, step: Step }

pub type Outline { pub readonly entries: List<Entry> }

pub fn Outline.new(root: Node) -> Outline {
  var outline = Outline { entries: [] }
  outline.add(root, none)
  outline
}

fn Outline.add(edit self, node: Node, place: Place?) {
  number = @entries.size
  @entries.push(Entry { kind: node.kind, size: 1, place, slots: List.filled(node.slots.size, []) })
  for slot, children in node.slots {
    for index, child in children {
      child_number = @entries.size
      @entries[number].slots[slot].push(child_number)
      @add(child, Place { parent: number, step: Step { slot, index } })
    }
  }

  @entries[number].size = @entries.size - number
}

// Returns the path to a node from the root.
pub fn Outline.path(self, number: Size) -> List<Step> {
  var path = List<Step>(), at = number
  while @entries[at].place is some(place) {
    path.push(place.step)
    at = place.parent
  }

  path.reverse()
  path
}

pub fn Outline.largest_child(self, number: Size) -> Size? {
  var largest: Size? = none
  for children in @entries[number].slots {
    for child in children {
      if largest is some(best) and @entries[best].size >= @entries[child].size { continue }
      largest = child
    }
  }

  largest
}

// Returns the rule for the slot that a node is in.
pub fn Outline.slot_of(self, number: Size, rules: Rules) -> read Slot {
  place = @entries[number].place else return rules.root
  rules.kinds[@entries[place.parent].kind].slots[place.step.slot]
}

// Whether a node's slot would still have an allowed number of children after gaining `change`.
pub fn Outline.has_room(self, number: Size, change: Int, rules: Rules) -> Bool {
  place = @entries[number].place else return change == 0
  siblings = @entries[place.parent].slots[place.step.slot]
  @slot_of(number, rules).allows_count(siblings.size + change)
}
