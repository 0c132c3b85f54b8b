// Slow, plain versions of the package's rules, which call none of its logic.
import treeshrink { Kind, Node, Slot }

pub data Model { roots: List<Text>, kinds: List<Kind> }

pub fn Model.kind(self, name: Str) -> Kind {
  @kinds.first_where(kind => kind.name == name) else panic("there's no kind {name}")
}

// A node with the indexes of its ancestors in the flat list, outermost first.
data Flat { node: Node, ancestors: List<Int> }

fn flatten(node: Node, ancestors: List<Int>, edit flat: List<Flat>) {
  below = ancestors + [flat.size]
  flat.push(Flat { node, ancestors })
  for children in node.slots {
    for child in children { flatten(child, below, edit flat) }
  }
}

fn flat_list(root: Node) -> List<Flat> {
  var flat = List<Flat>()
  flatten(root, [], edit flat)
  flat
}

pub fn count(root: Node) -> Int { flat_list(root).size }

pub fn Model.is_well_formed(self, root: Node) -> Bool {
  flat = flat_list(root)
  if not @roots.has(root.kind) or not flat.all(each => @fills_its_slots(each.node)) { return false }
  for user, each in flat {
    if not each.node.uses.all(name => @is_visible(name, user, flat)) { return false }
  }

  true
}

fn Model.fills_its_slots(self, node: Node) -> Bool {
  slots = @kind(node.kind).slots
  if slots.size != node.slots.size { return false }
  for at, slot in slots {
    children = node.slots[at]
    if children.size < slot.min or children.size > (slot.max else children.size) { return false }
    if not children.all(child => slot.accepts.has(child.kind)) { return false }
  }

  true
}

// Looks at every definition in turn, where the package makes one pass with a set for each scope.
fn Model.is_visible(self, name: Text, user: Int, flat: [Flat]) -> Bool {
  for definer, each in flat {
    if not each.node.defines.has(name) { continue }
    scope = each.ancestors.last_where(at => @kind(flat[at].node.kind).is_scope)
    if scope is some(at) and not flat[user].ancestors.has(at) { continue }
    has_ended = definer < user and not flat[user].ancestors.has(definer)
    if has_ended or @kind(each.node.kind).reach == :whole_scope { return true }
  }

  false
}

// Returns every tree, well formed or not, that's one deletion, hoist or childless filler away.
pub fn Model.neighbors(self, root: Node) -> List<Node> {
  @replacements(root).filter(nodes => nodes.size == 1).map(nodes => nodes[0])
}

// Returns each list of nodes that could stand where this one does, after one change in it.
fn Model.replacements(self, node: Node) -> List<List<Node>> {
  var found: List<List<Node>> = [[]]
  for each in flat_list(node) {
    if not each.ancestors.is_empty() { found.push([each.node]) }
    found.extend(each.node.slots)
  }

  for kind in @kinds {
    text = kind.filler_text else continue
    found.push([Node { kind: kind.name, text, slots: List.filled(kind.slots.size, []) }])
  }

  for at, children in node.slots {
    for index, child in children {
      for replacement in @replacements(child) {
        var changed = copy node
        changed.slots[at] = children[..index] + replacement + children[index + 1..]
        found.push([changed])
      }
    }
  }

  found
}
