// A tree's nodes as a flat list in preorder, so that each one has a number and knows its parent.
import ./tree { Node, Step }

// The root is number 0. A node's descendants are the `size - 1` entries that follow its own.
pub data Entry { kind: Text, size: Size, place: Place? }

// Where a node other than the root is.
pub data Place { parent: Size, step: Step }

pub type Outline { pub readonly entries: List<Entry> }

pub fn Outline.new(root: Node) -> Outline {
  var outline = Outline { entries: [] }
  outline.add(root, none)
  outline
}

fn Outline.add(edit self, node: Node, place: Place?) {
  number = @entries.size
  @entries.push(Entry { kind: node.kind, size: 1, place })
  for slot, children in node.slots {
    for index, child in children {
      @add(child, Place { parent: number, step: Step { slot, index } })
    }
  }

  @entries[number].size = @entries.size - number
}

// Returns the path to a node from one of its ancestors.
pub fn Outline.path(self, number: Size, from: Size = 0) -> List<Step> {
  var path = List<Step>(), at = number
  while at != from {
    place = @entries[at].place else panic("a path has to start at an ancestor")
    path.push(place.step)
    at = place.parent
  }

  path.reverse()
  path
}
