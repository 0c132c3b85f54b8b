// What the plan knows about a tree, which is worked out afresh after each reduction.
import ./grammar { Rules }
import ./outline { Outline }
import ./shapes { Shapes }
import ./slots { is_shaped }
import ./surroundings
import ./tree { Node }

pub type Survey {
  pub readonly outline: Outline,
  pub readonly shapes: Shapes,

  // The surroundings of each node.
  pub readonly inside: List<List<Text>>,
}
  claim @shapes.size() == @outline.entries.size and @inside.size == @outline.entries.size

pub fn Survey.new(root: Node, rules: Rules) -> Survey {
  proved require is_shaped(root, rules)
  claim result.outline.root == root

  outline = Outline(root)
  Survey { inside: surroundings.of_each(outline, rules), outline, shapes: Shapes(root) }
}
