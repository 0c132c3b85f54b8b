// Follows which uses still have a definition, as a tree's nodes are taken away one at a time.
//
// A definition reaches a range of node numbers, and two such ranges are either apart or one is
// inside the other. So each mention of a name only has to watch the nearest definition around it.
import ./grammar { Rules }
import ./outline { Outline, knows_parent }
import ./slots { is_shaped }
import ./tree { Node, node_count }

// The node numbers from `start` up to, but not including, `end`.
data Span { start: Size, end: Size }

// A definition with the nodes that it reaches, or a use with just its own node.
data Mention { name: Str, node: Size, is_use: Bool, span: Span }

// How a mention is linked to the others of its name. `outer` is the nearest definition around it,
// and `inner` has the mentions for which this one is that.
data Link { user: Size?, outer: Size?, inner: List<Size> = [] }

pub type Bindings {
  links: List<Link>,

  // The definitions that each node makes.
  by_node: List<List<Size>>,

  // For each link, whether it's a definition that's still in the tree, and whether it's been found
  // that neither it nor any definition around it is.
  is_standing: List<Bool>,
  is_lost: List<Bool>,
}
  claim @is_standing.size == @links.size and @is_lost.size == @links.size
  claim are_linked(@links, @by_node)
  claim every method { @node_count() == (old self).node_count() }

pub fn Bindings.new(root: Node, outline: Outline, rules: Rules) -> Bindings {
  proved require outline.root == root and is_shaped(root, rules)
  claim result.node_count() == outline.entries.size

  var mentions = list_mentions(root, outline, rules)
  mentions.sort_by(mention => (mention.span.start, -mention.span.end, mention.is_use))

  var links = List<Link>(), by_node = List.filled(outline.entries.size, List<Size>())
  var open = Map<Str, List<Size>>()
  for at, mention in mentions {
    invariant links.size == at and by_node.size == outline.entries.size
    invariant are_linked(links, by_node)
    invariant every _, around in open { are_below(around, at) }

    edit around = open.get_or_insert(mention.name, [])
    while around.last() is some(latest) and mentions[latest].span.end <= mention.span.start {
      _ = around.pop()
    }

    links.push(Link {
      user: if mention.is_use { mention.node } else { none },
      outer: around.last(),
    })

    if around.last() is some(outer) { links[outer].inner.push(at) }
    if not mention.is_use {
      around.push(at)
      by_node[mention.node].push(at)
    }
  }

  is_standing = mentions.map(mention => not mention.is_use)
  Bindings { links, by_node, is_standing, is_lost: List.filled(mentions.size, false) }
}

fn list_mentions(root: Node, outline: Outline, rules: Rules) -> List<Mention> {
  from root
  proved require outline.root == root and is_shaped(root, rules)
  claim every mention in result { mention.node < outline.entries.size }

  var nodes = List<read Node>()
  list_nodes(root, edit nodes)

  // `scopes` has the scope that each node's children are in.
  var mentions = List<Mention>(), scopes = List<Span>()
  for number, entry in outline.entries {
    proof {
      knows_parent(outline, number)
      slots.descendant_is_shaped(root, entry.path, rules)
    }

    kind = rules.kinds[entry.kind]
    end = number + entry.size
    scope = if entry.place is some(place) { scopes[place.parent] } else { Span { start: 0, end } }
    scopes.push(if kind.is_scope { Span { start: number + 1, end } } else { scope })

    reached = match kind.reach {
      :whole_scope => scope
      :after_node => Span { ..scope, start: end }
    }

    for name in nodes[number].defines {
      mentions.push(Mention { name, node: number, is_use: false, span: reached })
    }

    own = Span { start: number, end: number + 1 }
    for name in nodes[number].uses {
      mentions.push(Mention { name, node: number, is_use: true, span: own })
    }
  }

  mentions
}

fn list_nodes(node: Node, edit nodes: List<read Node>) {
  from node
  claim nodes.size == old nodes.size + node_count(node)

  nodes.push(node)
  for children in node.slots {
    for child in children { list_nodes(child, edit nodes) }
  }
}

// Returns the nodes with a use that never had a definition.
pub fn Bindings.dangling(self) -> List<Size> {
  claim are_below(result, @node_count())

  @links.filter_map(link => if link.outer is none { link.user } else { none })
}

// Takes away one node's definitions, and returns the nodes with a use that this leaves dangling.
pub fn Bindings.remove(edit self, node: Size) -> List<Size> {
  proved require node < @node_count()
  claim are_below(result, @node_count())

  var waiting = copy @by_node[node], users = List<Size>()
  for at in waiting { @is_standing[at] = false }
  while waiting.pop() is some(at) {
    decreases (@is_lost.count(is_lost => not is_lost), waiting.size)

    link = @links[at]
    is_covered = @is_standing[at] or (link.outer is some(outer) and not @is_lost[outer])
    if is_covered or @is_lost[at] { continue }
    @is_lost[at] = true
    waiting.extend(link.inner)
    if link.user is some(user) { users.push(user) }
  }

  users
}

pub spec fn Bindings.node_count(self) -> Int { @by_node.size }

pub spec fn are_below(numbers: [Size], limit: Int) -> Bool {
  every number in numbers { number < limit }
}

// Whether each number is that of a link or a node that exists.
spec fn are_linked(links: [Link], by_node: [List<Size>]) -> Bool {
  (every definitions in by_node { are_below(definitions, links.size) }) and every link in links {
    are_below(link.inner, links.size)
      and (if link.outer is some(outer) { outer < links.size })
      and if link.user is some(user) { user < by_node.size }
  }
}
