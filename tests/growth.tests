// Families of trees that can be built at any size. test/growth.py counts the work that each takes
// at two sizes, to see how fast it grows. Each call that it makes returns whether it did its job.
import treeshrink { Kind, Node, Reach, Rules, Slot, find_flaw, shrink }
import ./notation { parse }
import ./support/statements
import ./support/trees { crashes_if }

// How the links of a chain are named. With `twice`, another scope has a chain with the same names.
type Naming = once | twice | all_alike

// Where a link uses the name that it depends on.
type Use = in_link | in_required_child | in_child_with_filler

// Whether a link depends on the one before it or the one after it, and how far its name reaches.
type Order = after_node | earlier | later

fn chain_rules(order: Order) -> Rules {
  items: List<Text> = ["scope", "link", "holder", "fillable"]
  reach: Reach = if order == :after_node { :after_node } else { :whole_scope }
  Rules.new(
    ["scope"],
    [
      Kind { name: "scope", slots: [Slot.many("items", items)], is_scope: true },
      Kind { name: "link", reach },
      Kind { name: "holder", slots: [Slot.one("value", ["use"])], reach },
      Kind { name: "fillable", slots: [Slot.one("value", ["use", "constant"])], reach },
      Kind { name: "use" },
      Kind { name: "constant", filler_text: "0" },
    ],
  )
}

fn link(at: Int, naming: Naming, use: Use) -> Node {
  defines: List<Text> = [if naming == :all_alike { "x" } else { "x{at}" }]
  if at == 0 { return Node { kind: "link", defines } }
  uses: List<Text> = [if naming == :all_alike { "x" } else { "x{at - 1}" }]
  child = Node { kind: "use", uses }
  match use {
    :in_link => Node { kind: "link", defines, uses }
    :in_required_child => Node { kind: "holder", defines, slots: [[child]] }
    :in_child_with_filler => Node { kind: "fillable", defines, slots: [[child]] }
  }
}

fn scope(take items: List<Node>) -> Node { Node { kind: "scope", slots: [items] } }

// Tries ten candidates for a chain of definitions, each of which uses its neighbor.
fn first_candidates(naming: Naming, use: Use, order: Order, length: Size) -> Bool {
  var links = List.filled_by(length, at => link(at, naming, use))
  if order == :later { links.reverse() }
  chain = scope(links)
  original = if naming == :twice { scope([chain, chain]) } else { chain }

  var calls = 0
  shrunk = shrink(original, chain_rules(order), _ => {
    calls += 1
    if calls == 1 { :failed("crash") } else if calls <= 10 { :passed } else { :stop }
  })

  shrunk.was_stopped
}

// Checks `let x0 in let x1 in ...`, whose innermost body uses every name.
fn check_nested_lets(depth: Size) -> Bool {
  var root = scope(List.filled_by(depth, at => Node { kind: "link", uses: ["x{at}"] }))
  for at in 0..depth {
    root = scope([Node { kind: "link", defines: ["x{at}"] }, root])
  }

  find_flaw(root, chain_rules(:after_node)) is none
}

// Where the names in a nest of scopes are defined, if they are, and where they're used.
type Definitions = at_top | at_each_level | nowhere
type Uses = at_bottom | at_each_level

// Checks a nest of scopes that has a name for each level.
fn check_nest(definitions: Definitions, uses: Uses, order: Order, depth: Size) -> Bool {
  definers = List.filled_by(depth, at => Node { kind: "link", defines: ["x{at}"] })
  users = List.filled_by(depth, at => Node { kind: "link", uses: ["x{at}"] })
  var root = scope(if uses == :at_bottom { users } else { [] })
  for at in 0..depth {
    var items = List<Node>()
    if definitions == :at_each_level { items.push(definers[at]) }
    if definitions == :at_top and at == depth - 1 { items.extend(definers) }
    if uses == :at_each_level { items.push(users[at]) }
    items.push(root)
    if order == :later { items.reverse() }
    root = scope(items)
  }

  (find_flaw(root, chain_rules(order)) is none) == (definitions != :nowhere)
}

// Finds the path to a node of an unknown kind, at the bottom of a nest.
fn check_misfit(depth: Size) -> Bool {
  var root = Node { kind: "unknown" }
  for _ in 0..depth { root = scope([root]) }

  find_flaw(root, chain_rules(:earlier))?.path.size == depth
}

// Shrinks parentheses that are nested twice as deep as it takes to overflow a parser's stack.
fn shrink_parentheses(depth: Size) -> Bool {
  terms: List<Text> = ["parentheses", "number"]
  kinds = [Kind { name: "parentheses", slots: [Slot.one("term", terms)] }, Kind { name: "number" }]
  var original = Node { kind: "number" }
  for _ in 0..2 * depth { original = Node { kind: "parentheses", slots: [[original]] } }

  shrunk = shrink(original, Rules.new(terms, kinds), root => crashes_if(root.size() > depth))
  shrunk.tree.size() == depth + 1
}

// What a tree is made of, again and again.
type Unit =
  | wrapper
  | left_operand
  | right_operand
  | middle_operand
  | two_kinds
  | with_use
  | else_if
  | sibling

fn unit_rules() -> Rules {
  terms: List<Text> = ["leaf", "wrapper", "pair", "triple", "outer", "if", "list"]
  Rules.new(terms, [
    Kind { name: "leaf" },
    Kind { name: "wrapper", slots: [Slot.one("term", terms)] },
    Kind { name: "pair", slots: [Slot.one("left", terms), Slot.one("right", terms)] },
    Kind { name: "triple", slots: [Slot { name: "terms", accepts: terms, min: 3, max: 3 }] },
    Kind { name: "outer", slots: [Slot.one("inner", ["inner"])] },
    Kind { name: "inner", slots: [Slot.one("term", terms)] },
    Kind { name: "if", slots: [Slot.many("then", terms), Slot.many("else", terms)] },
    Kind { name: "list", slots: [Slot.many("terms", terms)] },
  ])
}

fn repeated(unit: Unit, times: Size) -> Node {
  leaf = Node { kind: "leaf" }
  if times == 0 { return Node { kind: "list", defines: ["x"], slots: [[]] } }
  rest = repeated(unit, times - 1)
  match unit {
    :wrapper => Node { kind: "wrapper", slots: [[rest]] }
    :left_operand => Node { kind: "pair", slots: [[rest], [leaf]] }
    :right_operand => Node { kind: "pair", slots: [[leaf], [rest]] }
    :middle_operand => Node { kind: "triple", slots: [[leaf, rest, leaf]] }
    :two_kinds => Node { kind: "outer", slots: [[Node { kind: "inner", slots: [[rest]] }]] }
    :with_use => Node { kind: "wrapper", uses: ["x"], slots: [[rest]] }
    :else_if => Node { kind: "if", slots: [[leaf, leaf], [rest]] }
    :sibling => Node { ..rest, slots: [rest.slots[0] + [leaf]] }
  }
}

// Tries everything on a tree that repeats itself, from which nothing can go.
fn exhaust(unit: Unit, times: Size) -> Bool {
  original = repeated(unit, times)
  shrunk = shrink(original, unit_rules(), root => crashes_if(root == original))
  shrunk.tree == original
}

// Searches such a tree until a stop check says yes, the thirtieth time that it's asked.
fn stop_early(unit: Unit, times: Size) -> Bool {
  original = repeated(unit, times)
  var asked = 0
  shrunk = shrink(original, unit_rules(), root => crashes_if(root == original), should_stop: () => {
    asked += 1
    asked == 30
  })

  shrunk.was_stopped
}

// Where the breaks in a loop are: side by side in one `if`, or just one under a nest of them.
type Breaks = wide | deep

fn loop_with(breaks: Breaks, size: Size) -> Node {
  body = match breaks {
    :wide => "if[{"break ".repeat(size)}]"
    :deep => "{"if[".repeat(size)}break{"]".repeat(size)}"
  }

  parse("module[while[{body}]]")
}

// Tries candidates for such a loop up to the first that hoists all but its `while`, which misplaces
// every break.
fn hoist_from_loop(breaks: Breaks, size: Size) -> Bool {
  original = loop_with(breaks, size)
  shrunk = shrink(original, statements.rules(), root => {
    if root == original { return :failed("crash") }
    if root.size() == original.size() - 1 { :stop } else { :passed }
  })

  shrunk.was_stopped
}

// Finds the path to a break at the bottom of a nest, which opens and closes a loop at every turn.
fn check_stray_break(depth: Size) -> Bool {
  root = parse("module[{"while[def[".repeat(depth)}break{"]]".repeat(depth)}]")
  find_flaw(root, statements.rules())?.path.size == 2 * depth + 1
}

// What a nest has at each level, which breaks once the nest has been lifted out of its root.
type Stray = use | misplaced

// How such a node is mended.
type Mending = filled | deleted | with_parent

fn stray_rules(mending: Mending) -> Rules {
  items: List<Text> = ["level", "holder", "use", "misplaced", "constant"]
  Rules.new(
    ["root", "level"],
    [
      Kind { name: "root", slots: [Slot.one("nest", ["level"], opens: ["root"])] },
      Kind { name: "level", slots: [Slot.many("items", items)] },
      Kind { name: "holder", slots: [Slot.one("item", ["use", "misplaced"])] },
      Kind { name: "use" },
      Kind { name: "misplaced", needs: ["root"] },
      Kind { name: "constant", filler_text: if mending == :filled { "0" } else { none } },
    ],
  )
}

// Tries candidates up to the first that lifts a whole nest to the root, which is refused. The nest
// has `width` strays at each of `depth` levels, each with a neighbor that stays.
fn refuse_mended(stray: Stray, mending: Mending, order: Order, depth: Size, width: Size) -> Bool {
  var item = match stray {
    :use => Node { kind: "use", uses: ["x"] }
    :misplaced => Node { kind: "misplaced" }
  }

  if mending == :with_parent { item = Node { kind: "holder", slots: [[item]] } }
  neighbor = Node { kind: "constant", defines: ["y"] }
  var nest = List<Node>()
  for at in 0..depth {
    var items = List.filled_by(2 * width, index => if index % 2 == 0 { item } else { neighbor })
    items.append(nest)
    if order == :later { items.reverse() }
    nest = [Node { kind: "level", defines: ["level{at}"], slots: [items] }]
  }

  original = Node { kind: "root", defines: ["x"], slots: [nest] }
  var is_refused = false
  shrunk = shrink(original, stray_rules(mending), root => {
    if is_refused { return :stop }
    is_refused = root.defines == ["level{depth - 1}"]
    crashes_if(root.kind == "root")
  })

  shrunk.was_stopped and shrunk.tree == original
}

// Works out fillers for about `size` combinations of surroundings, with a text that's long too.
fn fill_everywhere(size: Size) -> Bool {
  var slots = List<Slot>()
  while 1 << slots.size < size {
    slots.push(Slot.optional("slot", ["leaf"], opens: ["s{slots.size}"]))
  }

  kinds = [Kind { name: "root", slots }, Kind { name: "leaf", filler_text: "#".repeat(100 * size) }]
  original = Node { kind: "root", slots: List.filled(slots.size, []) }
  shrink(original, Rules.new(["root"], kinds), _ => :failed("crash")).tree == original
}
