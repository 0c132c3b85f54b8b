// Tells which parts of a tree are equal, without comparing them node by node. In a tree that
// repeats itself most hoists lead to the same few trees, and this saves building each to find out.
import ./outline { Outline, knows_extent, knows_parent }
import ./tree { Node, node_count }

// Two ids for each node, in preorder. Nodes have the same `label` if they're equal apart from what
// their children are, and the same `shape` if their whole subtrees are equal.
pub type Shapes { labels: List<Size> = [], shapes: List<Size> = [] }
  claim @labels.size == @shapes.size

data Label { kind: Text, text: Text, defines: List<Text>, uses: List<Text>, counts: List<Size> }

// The ids that have been given out. A shape is a label and then the shape of each child.
type Ids { labels: Map<Label, Size> = Map(), shapes: Map<List<Size>, Size> = Map() }

pub fn Shapes.new(root: Node) -> Shapes {
  claim result.size() == node_count(root)

  var made = Shapes {}, ids = Ids {}
  _ = made.add(root, edit ids)
  made
}

// Adds a node and its descendants, and returns its shape.
fn Shapes.add(edit self, node: Node, edit ids: Ids) -> Size {
  claim @size() == (old self).size() + node_count(node)

  Node { kind, text, defines, uses, slots } = node
  own = Label { kind, text, defines, uses, counts: slots.map(children => children.size) }
  number = @labels.size
  @labels.push(ids.labels.get_or_insert(own, ids.labels.size))
  @shapes.push(0)

  var parts: List<Size> = [@labels[number]]
  for children in slots {
    for child in children { parts.push(@add(child, edit ids)) }
  }

  @shapes[number] = ids.shapes.get_or_insert(parts, ids.shapes.size)
  @shapes[number]
}

// Returns a list that's the same for two runs of nodes just if they're equal.
pub fn Shapes.of(self, run: [Size]) -> List<Size> {
  proved require every number in run { number < @size() }

  run.map(number => @shapes[number])
}

// Whether the siblings that make up `size` nodes from `first` are followed in their slot by equal
// ones. Deleting either run then gives the same tree.
pub fn Shapes.is_repeated(self, first: Size, size: Size, outline: Outline) -> Bool {
  proved require @size() == outline.entries.size

  next = first + size
  if not 0 < size <= @shapes.size - next { return false }
  here = outline.entries[first].place else return false
  there = outline.entries[next].place else return false
  (here.parent, here.step.slot) == (there.parent, there.step.slot)
    and @shapes[first..next] == @shapes[next..next + size]
}

// Returns the parents of two nodes, if those would be equal once the two nodes were. Lifting the
// one parent to the other then gives the same tree as lifting the one node to the other.
pub fn Shapes.like_parents(self, a: Size, b: Size, outline: Outline) -> (Size, Size)? {
  proved require @size() == outline.entries.size and a < @size() and b < @size()
  claim if result is some((above_a, above_b)) { above_a < a and above_b < b }

  above_a = (try outline.entries[a].place).parent
  above_b = (try outline.entries[b].place).parent
  proof {
    knows_parent(outline, a)
    knows_parent(outline, b)
  }

  are_alike = @labels[above_a] == @labels[above_b]
    and @around(a, above_a, outline) == @around(b, above_b, outline)

  if are_alike { (above_a, above_b) } else { none }
}

// The shapes of a parent's descendants that come before one of its children, and after it.
fn Shapes.around(self, child: Size, parent: Size, outline: Outline) -> ([Size], [Size]) {
  from self
  proved require @size() == outline.entries.size and outline.is_under(child, parent)

  proof knows_extent(outline, parent)
  end = parent + outline.entries[parent].size
  (@shapes[parent + 1..child], @shapes[child + outline.entries[child].size..end])
}

pub spec fn Shapes.size(self) -> Int { @shapes.size }
