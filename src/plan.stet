// Chooses which edit to try next. It sweeps the tree from its largest parts to its smallest, again
// and again, until a thorough sweep has changed nothing.
import ./edits { Edit }
import ./fillers { Fillers }
import ./grammar { Rules }
import ./moves { Effort, Move }
import ./outline { Outline }
import ./targets { Target }
import ./tree { Node }

pub type Plan {
  rules: Rules,
  fillers: Fillers,
  outline: Outline,
  targets: List<Target>,

  // The sweep has started on this many targets. `moves` has what's left to try on the last of them.
  started: Size = 0,
  moves: Deque<Move> = Deque(),
  effort: Effort = :quick,
  has_sweep_shrunk: Bool = false,
}

// The tree has to obey the slot rules.
pub fn Plan.new(root: Node, rules: Rules, fillers: Fillers) -> Plan {
  outline = Outline(root)
  Plan { rules, fillers, targets: targets.list(outline), outline }
}

// Returns none when there's nothing left to try.
pub fn Plan.next(edit self) -> Edit? {
  loop {
    if @moves.pop_front() is some(move) { return move.to_edit(@targets[@started - 1], @outline) }
    if @started == @targets.size and not @start_sweep() { return none }
    target = @targets[@started]
    for move in moves.list(target, @effort, @outline, @rules, @fillers) { @moves.push_back(move) }
    @started += 1
  }
}

// Returns false if another sweep would find nothing.
fn Plan.start_sweep(edit self) -> Bool {
  if not @has_sweep_shrunk and @effort == :thorough { return false }
  @effort = if @has_sweep_shrunk { :quick } else { :thorough }
  @has_sweep_shrunk = false
  @targets = targets.list(@outline)
  @started = 0
  true
}

// Moves on to the tree that the latest edit led to. The sweep carries on from the same rank, and
// leaves out the targets around the edit, however small they've become. All of those have just been
// tried, and would mostly be refused again.
pub fn Plan.accept(edit self, root: Node) {
  done = @targets[@started - 1]
  @outline = Outline(root)
  @targets = targets.list(@outline)
  @targets.retain(target => target.rank() >= done.rank() and not target.surrounds(done.first))
  @started = 0
  @moves.clear()
  @has_sweep_shrunk = true
}
