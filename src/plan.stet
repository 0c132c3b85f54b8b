// Chooses which edit to try next. A sweep supplies the targets, except that after a reduction some
// retries come first. Each target's moves are then tried in turn.
import ./editing
import ./edits { Edit }
import ./fillers { Fillers }
import ./grammar { Rules }
import ./moves { Move }
import ./retries { Retries }
import ./slots { is_shaped }
import ./survey { Survey }
import ./sweep { Sweep }
import ./targets { Target }
import ./tree { Node }

// Finding a target's moves can mean looking through all of it, and any number of targets in a row
// may have none. So the plan pauses after each of those that has more nodes than this, which gives
// its caller a chance to stop.
const small_target = 100

pub type Turn = attempt(Edit) | pause

pub type Plan {
  rules: Rules,
  survey: Survey,
  sweep: Sweep,
  retries: Retries = Retries.new(),

  // The latest target, which is the root to begin with, and what's left to try on it.
  aimed_at: Target,
  moves: Deque<Move> = Deque(),

  // The targets that have had their turn since the tree last changed.
  visited: Set<Target> = Set(),
}
  claim is_shaped(@survey.outline.root, @rules)
  claim @sweep.is_in(@survey.outline) and @retries.are_in(@survey.outline)
  claim every move in @moves {
    @aimed_at.is_in(@survey.outline) and move.is_safe(@aimed_at, @survey.outline, @rules)
  }

pub fn Plan.new(root: Node, rules: Rules) -> Plan {
  proved require is_shaped(root, rules)
  claim result.is_for(root, rules)

  survey = Survey(root, rules)
  Plan {
    rules,
    sweep: Sweep(survey.outline, :quick),
    aimed_at: targets.of([0], survey.outline),
    survey,
  }
}

// Returns none when there's nothing left to try.
pub fn Plan.next(edit self, fillers: Fillers) -> Turn? {
  proved require identical(fillers.rules, @rules)
  claim terminates
  claim never panics
  claim @is_for(old @survey.outline.root, old @rules)
  claim if result is not none { @is_ahead_of(old self) }
  claim if result is some(:attempt(change)) {
    editing.is_safe(@survey.outline.root, change, @rules)
  }

  loop {
    invariant identical(self, old self)
      or (@sweeps_left(), @targets_left()) < ((old self).sweeps_left(), (old self).targets_left())
    decreases (@sweeps_left(), @targets_left())

    if @moves.pop_front() is some(move) {
      return :attempt(move.to_edit(@aimed_at, @survey.outline, proof_only(@rules)))
    }

    @aimed_at = try (@retries.next() else @sweep.next(@survey.outline))
    for move in moves.list(@aimed_at, @sweep.effort, @visited, @survey, @rules, fillers) {
      @moves.push_back(move)
    }

    @visited.add(@aimed_at)
    if @moves.is_empty() and @aimed_at.size > small_target { return :pause }
  }
}

// The number of the node that the latest edit was aimed at.
pub fn Plan.site(self) -> Size { @aimed_at.first }

// Notes that the test refused the latest edit, which may use up the retries.
pub fn Plan.refuse(edit self) {
  claim @is_for(old @survey.outline.root, old @rules) and not (old self).is_ahead_of(self)

  if @retries.refuse() { @moves.clear() }
}

// Moves on to the tree that the latest edit led to, where mending may have moved it to another
// `site`.
pub fn Plan.accept(edit self, root: Node, site: Size) {
  proved require is_shaped(root, @rules)
  claim @is_for(root, old @rules)

  @survey = Survey(root, @rules)
  all = targets.list(@survey.outline, @sweep.effort)
  @retries.accept(@aimed_at, site, @sweep.reached, all)
  @sweep.resume(site, all)
  @moves.clear()
  @visited.clear()
}

pub spec fn Plan.is_for(self, root: Node, rules: Rules) -> Bool {
  @survey.outline.root == root and identical(@rules, rules)
}

// Until the tree shrinks, the work that's left only goes down.
pub spec fn Plan.is_ahead_of(self, earlier: Plan) -> Bool {
  (@sweeps_left(), @targets_left(), @moves_left())
    < (earlier.sweeps_left(), earlier.targets_left(), earlier.moves_left())
}

pub spec fn Plan.sweeps_left(self) -> Int { @sweep.sweeps_left() }
pub spec fn Plan.targets_left(self) -> Int { @retries.targets_left() + @sweep.targets_left() }
pub spec fn Plan.moves_left(self) -> Int { @moves.size }
