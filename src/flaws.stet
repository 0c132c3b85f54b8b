// The ways in which a tree can break the rules.
import ./tree { Step }

// Says what's wrong with the node at `path`.
pub data Flaw { path: List<Step>, reason: Reason }

pub type Reason =
  | kind_not_accepted(kind: Text, slot: Text)
  | wrong_slot_count(kind: Text, expected: Size, found: Size)
  | wrong_child_count(slot: Text, found: Size)
  | undefined_name(Text)
  | outside_needed(kind: Text, surrounding: Text)
  | inside_banned(kind: Text, surrounding: Text)

// A flaw on its way out of a walk. Its steps lead upward, so that adding one doesn't move the rest.
pub data Trail { reason: Reason, steps_up: List<Step> = [] }

pub fn Trail.up(take self, step: Step) -> Trail {
  @steps_up.push(step)
  self
}

pub fn Trail.flaw(self) -> Flaw { Flaw { path: @steps_up.reversed(), reason: @reason } }

Flaw is Shown {
  fn text(self) -> Text {
    why = match @reason {
      :kind_not_accepted(kind, slot) => "the slot {slot} doesn't accept the kind {kind}"
      :wrong_slot_count(kind, expected, found) => {
        "the kind {kind} has {expected.with_noun("slot", "slots")}, but this node has {found}"
      }
      :wrong_child_count(slot, found) => {
        "the slot {slot} can't hold {found.with_noun("child", "children")}"
      }
      :undefined_name(name) => "the name {name} isn't defined"
      :outside_needed(kind, surrounding) => "the kind {kind} needs the surrounding {surrounding}"
      :inside_banned(kind, surrounding) => "the kind {kind} bans the surrounding {surrounding}"
    }

    "at {tree.path_text(@path)}, {why}"
  }
}
