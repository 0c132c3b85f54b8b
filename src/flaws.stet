// The ways in which a tree can break the rules.
import ./tree { Step }

// Says what's wrong with the node at `path`.
pub data Flaw { path: List<Step>, reason: Reason }

pub type Reason =
  | kind_not_accepted(kind: Text, slot: Text)
  | wrong_slot_count(kind: Text, expected: Size, found: Size)
  | wrong_child_count(slot: Text, found: Size)
  | undefined_name(Text)

Flaw is Shown {
  fn text(self) -> Text {
    why = match @reason {
      :kind_not_accepted(kind, slot) => "the slot {slot} doesn't accept the kind {kind}"
      :wrong_slot_count(kind, expected, found) => {
        "the kind {kind} has {expected.with_noun("slot", "slots")}, but this node has {found}"
      }
      :wrong_child_count(slot, found) => {
        "the slot {slot} can't hold {found.with_noun("child", "children")}"
      }
      :undefined_name(name) => "the name {name} isn't defined"
    }

    "at {tree.path_text(@path)}, {why}"
  }
}
