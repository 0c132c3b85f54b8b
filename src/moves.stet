// The edits that are worth trying on one target.
import ./edits { Edit }
import ./grammar { Rules }
import ./outline { Outline }
import ./targets { Target }

// An edit of a target, without its paths. In a deep tree those are long, so they're only worked out
// when the move's turn comes.
pub type Move = delete

// Returns the moves that keep to the slot rules and leave fewer nodes, in the order to try them.
pub fn list(target: Target, outline: Outline, rules: Rules) -> List<Move> {
  var moves = List<Move>()
  if outline.has_room(target.first, -target.count, rules) { moves.push(:delete) }
  moves
}

pub fn Move.to_edit(self, target: Target, outline: Outline) -> Edit {
  at = outline.path(target.first)
  match self {
    :delete => :delete(at, target.count)
  }
}
