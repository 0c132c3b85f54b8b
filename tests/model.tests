// Slow, plain versions of the package's rules, which call none of its logic.
import treeshrink { Edit, Flaw, Kind, Node, Reason, Slot, Step }

pub data Model { roots: List<Text>, kinds: List<Kind>, surroundings: List<Text> = [] }

pub fn Model.kind(self, name: Str) -> Kind {
  @kinds.first_where(kind => kind.name == name) else panic("there's no kind {name}")
}

// A node with the indexes of its ancestors in the flat list, outermost first.
pub data Flat { node: Node, path: List<Step>, ancestors: List<Int> }

fn flatten(node: Node, path: List<Step>, ancestors: List<Int>, edit flat: List<Flat>) {
  below = ancestors + [flat.size]
  flat.push(Flat { node, path, ancestors })
  for slot, children in node.slots {
    for index, child in children {
      flatten(child, path + [Step { slot, index }], below, edit flat)
    }
  }
}

pub fn flat_list(root: Node) -> List<Flat> {
  var flat = List<Flat>()
  flatten(root, [], [], edit flat)
  flat
}

fn numbers_of(flat: [Flat]) -> List<Int> { List.filled_by(flat.size, number => number) }

pub fn count(root: Node) -> Int { flat_list(root).size }

// Returns the tree after an edit, or none if that isn't an edit of this tree.
pub fn edited(root: Node, change: Edit) -> Node? {
  flat = flat_list(root)
  roots = match change {
    :delete(at, length) => rebuilt(flat, 0, try find_run(flat, at, length), [])
    :fill(at, filler) => rebuilt(flat, 0, try find_run(flat, at, 1), [filler])
    :hoist(at, from, length) => {
      target = try find_run(flat, at, 1)
      lifted = try find_run(flat, from, length)
      if not lifted.all(number => flat[number].ancestors.has(target[0])) { return none }
      rebuilt(flat, 0, target, lifted.map(number => flat[number].node))
    }
  }

  if roots.size == 1 { roots[0] } else { none }
}

// Returns the numbers of the node at a path and of the siblings after it, if all are there.
fn find_run(flat: [Flat], path: [Step], length: Int) -> List<Int>? {
  var numbers: List<Int> = [try flat.find_where(each => each.path == path)]
  for number, each in flat {
    if number > numbers[0] and numbers.size < length and are_siblings(each, flat[numbers[0]]) {
      numbers.push(number)
    }
  }

  if numbers.size == length { numbers } else { none }
}

fn are_siblings(a: Flat, b: Flat) -> Bool {
  a.ancestors == b.ancestors and a.path.last()?.slot == b.path.last()?.slot
}

// Builds a node again from the flat list, with `new` in place of the nodes that are `gone`.
fn rebuilt(flat: [Flat], number: Int, gone: [Int], new: [Node]) -> List<Node> {
  if gone.has(number) {
    return if number == gone[0] { copy new } else { [] }
  }

  var node = Node { ..flat[number].node, slots: List.filled(flat[number].node.slots.size, []) }
  for child, each in flat {
    if each.ancestors.last() == number and each.path.last() is some(step) {
      node.slots[step.slot].append(rebuilt(flat, child, gone, new))
    }
  }

  [node]
}

pub fn Model.is_well_formed(self, root: Node) -> Bool {
  @obeys_slots(root) and @first_dangling(root) is none and @first_misplaced(root) is none
}

// Returns the path to the first node that uses a name that it can't see.
pub fn Model.first_dangling(self, root: Node) -> List<Step>? {
  flat = flat_list(root)
  flat[try numbers_of(flat).find_where(user => not @sees_its_names(user, flat, []))].path
}

pub fn Model.first_misplaced(self, root: Node) -> Flaw? {
  flat = flat_list(root)
  for each in flat {
    reason = @misfits(each.node.kind, @inside_at(each, flat)).first() else continue
    return Flaw { path: each.path, reason }
  }

  none
}

// Every reason why a kind can't be inside just these surroundings.
fn Model.misfits(self, name: Text, inside: [Text]) -> List<Reason> {
  missing = @kind(name).needs.filter(needed => not inside.has(needed))
  present = @kind(name).bans.filter(banned => inside.has(banned))
  missing.map(needed => Reason.outside_needed(name, needed))
    + present.map(banned => Reason.inside_banned(name, banned))
}

// The surroundings that a node is inside. This looks up from the node, where the package carries
// them down from the root.
fn Model.inside_at(self, each: Flat, flat: [Flat]) -> List<Text> {
  above = List.filled_by(each.path.size, level => {
    @kind(flat[each.ancestors[level]].node.kind).slots[each.path[level].slot]
  })

  @surroundings.filter(name => {
    nearest = above.last_where(slot => slot.opens.has(name) or slot.closes.has(name))
    nearest is some(slot) and slot.opens.has(name)
  })
}

pub fn Model.obeys_slots(self, root: Node) -> Bool {
  @roots.has(root.kind) and flat_list(root).all(each => @fills_its_slots(each.node))
}

// Whether each name that a node uses has a definition that isn't in one of the nodes that are gone.
fn Model.sees_its_names(self, user: Int, flat: [Flat], gone: [Int]) -> Bool {
  flat[user].node.uses.all(name => @is_visible(name, user, flat, gone))
}

fn Model.fills_its_slots(self, node: Node) -> Bool {
  slots = @kind(node.kind).slots
  if slots.size != node.slots.size { return false }
  for at, slot in slots {
    children = node.slots[at]
    if children.size < slot.min or children.size > (slot.max else children.size) { return false }
    if not children.all(child => slot.accepts.has(child.kind)) { return false }
  }

  true
}

// Looks at every definition in turn, where the package makes one pass.
fn Model.is_visible(self, name: Text, user: Int, flat: [Flat], gone: [Int]) -> Bool {
  for definer, each in flat {
    if gone.has(definer) or not each.node.defines.has(name) { continue }
    scope = each.ancestors.last_where(at => @kind(flat[at].node.kind).is_scope)
    if scope is some(at) and not flat[user].ancestors.has(at) { continue }
    has_ended = definer < user and not flat[user].ancestors.has(definer)
    if has_ended or @kind(each.node.kind).reach == :whole_scope { return true }
  }

  false
}

// A kind's filler for the places that are inside just these surroundings.
pub data Filler { inside: List<Text>, node: Node, size: Int }

// Every filler that's no larger than `original`, in a search that starts from it. Each round makes
// them all afresh from the last round's, for every subset of the surroundings. The package improves
// a table in place, and only for the subsets that it finds a way to.
pub fn Model.fillers(self, original: Node) -> List<Filler> {
  flat = flat_list(original)
  nameless =
    flat.map(each => each.node).filter(node => node.defines.is_empty() and node.uses.is_empty())

  var subsets: List<List<Text>> = [[]], known = List<Filler>()
  for name in @surroundings { subsets = subsets + subsets.map(subset => subset + [name]) }

  loop {
    made = subsets
      .flat_map(inside => @kinds.filter_map(kind => @filler(kind, inside, nameless, known)))
      .filter(filler => filler.size <= flat.size)

    if made == known { return made }
    known = made
  }
}

fn Model.filler(self, kind: Kind, inside: [Text], nameless: [Node], known: [Filler]) -> Filler? {
  if not @misfits(kind.name, inside).is_empty() { return none }
  lenders = nameless.filter(node => node.kind == kind.name and node.text.size <= 100)
  texts = lenders.map(node => node.text)
  text = try (kind.filler_text else texts.min_by(each => each.size))
  var made = Filler { inside, node: Node { kind: kind.name, text }, size: 1 }
  for slot in kind.slots {
    var children = List<Node>()
    if slot.min > 0 {
      inner = @surroundings.filter(name => {
        slot.opens.has(name) or (inside.has(name) and not slot.closes.has(name))
      })

      child = try (@own(slot, inner) else smallest(choices(slot.accepts, inner, known)))
      children.grow_by(slot.min, child.node)
      made.size += slot.min * child.size
    }

    made.node.slots.push(children)
  }

  made
}

fn choices(accepts: [Text], inside: [Text], fillers: [Filler]) -> List<Filler> {
  accepts.flat_map(name => fillers.filter(each => each.node.kind == name and each.inside == inside))
}

fn smallest(fillers: [Filler]) -> Filler? { fillers.min_by(filler => filler.size) }

// A slot's own filler, if it has one that isn't misplaced there.
fn Model.own(self, slot: Slot, inside: [Text]) -> Filler? {
  given = try slot.filler
  if not @misfits(given.kind, inside).is_empty() { return none }
  var node = Node { kind: given.kind, text: given.text }
  for _ in @kind(given.kind).slots { node.slots.push([]) }

  Filler { inside, node, size: 1 }
}

// All the fillers that could stand in a node's place.
pub fn Model.fillers_at(self, each: Flat, flat: [Flat], fillers: [Filler]) -> List<Node> {
  (slot, inside) = (@slot_at(each, flat), @inside_at(each, flat))
  var found = choices(slot.accepts, inside, fillers)
  if @own(slot, inside) is some(filler) { found.push(filler) }
  found.map(filler => filler.node)
}

// The fillers that come first in a node's place: its slot's own, and then the smallest other.
pub fn Model.first_choices(self, each: Flat, flat: [Flat], fillers: [Filler]) -> List<Node> {
  (slot, inside) = (@slot_at(each, flat), @inside_at(each, flat))
  both = [@own(slot, inside), smallest(choices(slot.accepts, inside, fillers))]
  both.filter_map(filler => filler?.node)
}

// Returns every tree that's one deletion, hoist or filler away, where the filler fits its place.
pub fn Model.neighbors(self, root: Node, fillers: [Filler]) -> List<Node> {
  flat = flat_list(root)
  cut_down(root) + flat.flat_map(each => {
    @fillers_at(each, flat, fillers).map(filler => {
      edited(root, :fill(each.path, filler)) else panic("the node isn't there")
    })
  })
}

// Returns every tree, well formed or not, that's one deletion or hoist away. A deletion takes a
// subtree, or a run of siblings within the limits of rule 7.
pub fn cut_down(root: Node) -> List<Node> {
  replacements(root).filter(nodes => nodes.size == 1).map(nodes => nodes[0])
}

// Returns each list of nodes that could stand where this one does, after one change in it.
fn replacements(node: Node) -> List<List<Node>> {
  var found: List<List<Node>> = [[]]
  for each in flat_list(node) {
    if not each.ancestors.is_empty() { found.push([each.node]) }
    found.extend(each.node.slots)
  }

  for at, children in node.slots {
    for index, child in children {
      for replacement in replacements(child) {
        var changed = copy node
        changed.slots[at] = children[..index] + replacement + children[index + 1..]
        found.push([changed])
      }

      for end in index + 2..=children.size {
        if children.size > 32 and end - index > 4 { continue }
        var changed = copy node
        changed.slots[at] = children[..index] + children[end..]
        found.push([changed])
      }
    }
  }

  found
}

// Returns the candidate that a changed tree leads to, or none if it breaks the slot rules or can't
// be mended.
pub fn Model.mended(self, root: Node, fillers: [Filler]) -> Node? {
  if not @obeys_slots(root) { return none }
  flat = flat_list(root)
  var gone = List<Int>()
  loop {
    now_gone = numbers_of(flat).filter(number => @must_go(number, flat, gone, fillers))
    if now_gone == gone { return @repaired(flat, 0, gone, fillers) }
    gone = now_gone
  }
}

// Whether a node can't stay once some others have gone.
fn Model.must_go(self, number: Int, flat: [Flat], gone: [Int], fillers: [Filler]) -> Bool {
  if flat[number].ancestors.any(at => gone.has(at)) { return true }
  not @sees_its_names(number, flat, gone)
    or not @misfits(flat[number].node.kind, @inside_at(flat[number], flat)).is_empty()
    or not @fills_its_slots(@with_repaired_children(flat, number, gone, fillers))
}

// Returns what stands in a node's place after mending, or none if it's deleted. This builds a new
// tree from the flat list, where the package moves the old one's nodes.
fn Model.repaired(self, flat: [Flat], number: Int, gone: [Int], fillers: [Filler]) -> Node? {
  if not gone.has(number) { return @with_repaired_children(flat, number, gone, fillers) }
  filler = try @first_choices(flat[number], flat, fillers).first()
  if count(filler) <= count(flat[number].node) { filler } else { none }
}

fn Model.with_repaired_children(
  self,
  flat: [Flat],
  number: Int,
  gone: [Int],
  fillers: [Filler],
) -> Node {
  var node = Node { ..flat[number].node, slots: List.filled(flat[number].node.slots.size, []) }
  for child, each in flat {
    if each.ancestors.last() == number and each.path.last() is some(step) {
      kept = @repaired(flat, child, gone, fillers) else continue
      node.slots[step.slot].push(kept)
    }
  }

  node
}

// The slot that a node is in.
fn Model.slot_at(self, each: Flat, flat: [Flat]) -> Slot {
  if each.ancestors.last() is some(parent) and each.path.last() is some(step) {
    @kind(flat[parent].node.kind).slots[step.slot]
  } else {
    Slot { name: "root", accepts: @roots, min: 1, max: 1 }
  }
}
