// Draws random rules, and random trees that obey them.
import random { Rng }
import treeshrink { Kind, Node, OwnFiller, Rules, Slot, find_flaw }
import ./model { Model, count, flat_list }

// What sort of tree to draw.
pub type Style = no_uses | some_uses | many_uses | repeating

// A well-formed tree and its rules, both as the model has them and as the package does.
pub data Drawn { plain: Model, rules: Rules, original: Node }

// The test that calls this runs with own fillers and without, and likewise with surroundings.
pub fn rules_and_tree(edit rng: Rng, style: Style, tries_surroundings: Bool = true) -> Drawn {
  var plain = random_model(edit rng)
  var original = match style {
    :no_uses => tree_without_uses(edit rng, plain, 30)
    :some_uses => tree_with_uses(edit rng, plain)
    :many_uses => tree_with_uses(edit rng, plain, tries: 200)
    :repeating => repeating_tree(edit rng, plain)
  }

  if tries_surroundings and each(false, true) {
    add_surroundings(edit rng, edit plain, edit original)
  }

  if each(false, true) { add_own_fillers(edit rng, edit plain) }
  Drawn { rules: Rules.new(plain.roots, plain.kinds), plain, original }
}

// Each slot's first kind comes before its owner, so that a tree can always be brought to an end.
pub fn random_model(edit rng: Rng) -> Model {
  names = List.filled_by(2 + rng.below(4), at => "k{at}")
  var kinds = List<Kind>()
  for at, name in names {
    var slots = List<Slot>()
    slot_count = if at == 0 { 0 } else { 1 + rng.below(2) }
    for _ in 0..slot_count {
      accepts = [names[rng.below(at)]] + names.filter(_ => rng.below(2) == 0)
      least = rng.below(3)
      most: Size? = if rng.below(2) == 0 { least + rng.below(3) } else { none }
      slots.push(Slot { name: "slot", accepts, min: least, max: most })
    }

    kinds.push(Kind {
      name,
      slots,
      is_scope: rng.below(2) == 0,
      reach: if rng.below(2) == 0 { :whole_scope } else { :after_node },
      filler_text: if rng.below(2) == 0 { "filler".repeat(1 + 20 * rng.below(2)) } else { none },
    })
  }

  Model { roots: [names[names.size - 1]] + names.filter(_ => rng.below(2) == 0), kinds }
}

// Once `budget` nodes have been made, only the children that are required are added.
fn random_tree(edit rng: Rng, plain: Model, kind: Str, edit budget: Int) -> Node {
  budget -= 1
  var node = Node { kind, text: random_text(edit rng), defines: random_names(edit rng) }
  for slot in plain.kind(kind).slots {
    wanted = slot.min + if budget > 0 { rng.below(4) } else { 0 }
    var children = List<Node>()
    for _ in 0..min(wanted, slot.max else wanted) {
      choice = if budget > 0 { rng.below(slot.accepts.size) } else { 0 }
      children.push(random_tree(edit rng, plain, slot.accepts[choice], edit budget))
    }

    node.slots.push(children)
  }

  node
}

// The texts differ in length, so that it matters which of them a filler borrows. The last is just
// too long for that.
const texts: List<Text> = ["0", "1", "2", "33", "44", "555", "6".repeat(100), "7".repeat(101)]

pub fn random_text(edit rng: Rng) -> Text { texts[rng.below(texts.size)] }

fn random_names(edit rng: Rng) -> List<Text> {
  ["a", "b", "c"].filter(_ => rng.below(5) == 0).map(name => "{name}")
}

// Adds a use to a random node, whether or not its name is defined there.
fn add_use(edit rng: Rng, edit node: Node) {
  if rng.below(4) > 0 and not node.slots.is_empty() {
    edit children = node.slots[rng.below(node.slots.size)]
    if not children.is_empty() {
      return add_use(edit rng, edit children[rng.below(children.size)])
    }
  }

  node.uses.extend(random_names(edit rng))
}

fn tree_without_uses(edit rng: Rng, plain: Model, rough_size: Int) -> Node {
  var budget = rough_size
  random_tree(edit rng, plain, plain.roots[0], edit budget)
}

// Makes a well-formed tree. On the way, it checks that the package and the model agree on each use.
pub fn tree_with_uses(edit rng: Rng, plain: Model, tries: Size = 16) -> Node {
  rules = Rules.new(plain.roots, plain.kinds)
  var root = tree_without_uses(edit rng, plain, 12)
  for _ in 0..tries {
    var changed = copy root
    add_use(edit rng, edit changed)
    is_well_formed = plain.is_well_formed(changed)
    expect (find_flaw(changed, rules) is none) == is_well_formed
    expect find_flaw(changed, rules)?.path == plain.first_dangling(changed)
    if is_well_formed { root = changed }
  }

  root
}

// Makes a well-formed tree with parts that are equal, or nearly so. It copies subtrees to other
// places, often inside themselves, and now and then changes the copy a little.
fn repeating_tree(edit rng: Rng, plain: Model) -> Node {
  var root = tree_without_uses(edit rng, plain, 3)
  for _ in 0..30 {
    flat = flat_list(root)
    var copied = copy flat[rng.below(flat.size)].node
    match rng.below(8) {
      0 => copied.text = random_text(edit rng)
      1 => copied.defines = random_names(edit rng)
      2 => copied.uses = random_names(edit rng)
      3 => copied.kind = plain.kinds[rng.below(plain.kinds.size)].name
      4 => copied.slots.reverse()
      5 => for edit children in copied.slots { children.reverse() }
      else => {}
    }

    changed = model.edited(root, :fill(flat[rng.below(flat.size)].path, copied)) else continue
    if count(changed) <= 25 and plain.is_well_formed(changed) { root = changed }
  }

  root
}

// Adds up to three surroundings to some rules, in such a way that a tree stays well formed.
fn add_surroundings(edit rng: Rng, edit plain: Model, edit root: Node) {
  plain.surroundings = List.filled_by(1 + rng.below(3), at => "s{at}")
  for name in plain.surroundings {
    for edit kind in plain.kinds {
      for edit slot in kind.slots {
        match rng.below(4) {
          0 => slot.opens.push(name)
          1 => slot.closes.push(name)
          else => {}
        }
      }
    }

    // Some slot has to open it.
    edit opener = plain.kinds[1 + rng.below(plain.kinds.size - 1)].slots[0]
    opener.closes.retain(closed => closed != name)
    opener.opens.push(name)
  }

  for _ in 0..rng.below(4) { split_kind(edit rng, edit plain, edit root) }

  for _ in 0..4 * plain.kinds.size {
    var stricter = copy plain
    edit kind = stricter.kinds[rng.below(plain.kinds.size)]
    name = plain.surroundings[rng.below(plain.surroundings.size)]
    if kind.needs.has(name) or kind.bans.has(name) { continue }
    if rng.below(2) == 0 { kind.needs.push(name) } else { kind.bans.push(name) }

    // On the way, this checks that the package and the model agree on each need and ban.
    flaw = stricter.first_misplaced(root)
    expect find_flaw(root, Rules.new(stricter.roots, stricter.kinds)) == flaw
    if flaw is none { plain = stricter }
  }
}

// Gives one node a kind of its own, which is accepted wherever its old kind is. A kind that's all
// over the tree could seldom need or ban anything.
fn split_kind(edit rng: Rng, edit plain: Model, edit root: Node) {
  flat = flat_list(root)
  chosen = flat[rng.below(flat.size)]
  name = "k{plain.kinds.size}"
  plain.kinds.push(Kind { ..plain.kind(chosen.node.kind), name })
  if plain.roots.has(chosen.node.kind) { plain.roots.push(name) }
  for edit kind in plain.kinds {
    for edit slot in kind.slots {
      if slot.accepts.has(chosen.node.kind) {
        slot.accepts.insert(rng.below(slot.accepts.size + 1), name)
      }
    }
  }

  renamed = Node { ..chosen.node, kind: name }
  root = model.edited(root, :fill(chosen.path, renamed)) else panic("the node isn't there")
}

// Gives some slots their own fillers. Now and then that's of a new kind, which has no filler text,
// isn't in the tree, and may not fit.
fn add_own_fillers(edit rng: Rng, edit plain: Model) {
  var spare = Kind { name: "spare" }
  if rng.below(2) == 0 { spare.slots.push(Slot.many("slot", ["k0"])) }
  for name in plain.surroundings {
    match rng.below(4) {
      0 => spare.needs.push(name)
      1 => spare.bans.push(name)
      else => {}
    }
  }

  plain.kinds.push(spare)
  singles = plain.kinds.filter(kind => kind.slots.all(slot => slot.min == 0)).map(kind => kind.name)
  for edit kind in plain.kinds {
    for edit slot in kind.slots {
      if rng.below(3) == 0 {
        slot.accepts.insert(rng.below(slot.accepts.size + 1), spare.name)
      }

      allowed = slot.accepts.filter(name => singles.has(name))
      if allowed.is_empty() or rng.below(4) == 0 { continue }

      // Some have a text that a usual filler could have too.
      text = if rng.below(4) == 0 { random_text(edit rng) } else { "own{rng.below(3)}" }
      slot.filler = OwnFiller { kind: allowed[rng.below(allowed.size)], text }
    }
  }
}
