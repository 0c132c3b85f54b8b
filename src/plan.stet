// Chooses which edit to try next. It sweeps the tree from its largest parts to its smallest, again
// and again, until a thorough sweep has changed nothing.
import ./editing
import ./edits { Edit }
import ./fillers { Fillers }
import ./grammar { Rules }
import ./moves { Move }
import ./retries { Retries }
import ./slots { is_shaped }
import ./survey { Survey }
import ./targets { Effort, Target }
import ./tree { Node }

// Finding a target's moves can mean looking through all of it, and any number of targets in a row
// may have none. So the plan pauses after each of those that has more nodes than this, which gives
// its caller a chance to stop.
const small_target = 100

pub type Turn = attempt(Edit) | pause

pub type Plan {
  rules: Rules,
  survey: Survey,
  targets: List<Target>,

  // The sweep has started on this many targets. `moves` has what's left to try on the last of them.
  started: Size = 0,
  moves: Deque<Move> = Deque(),
  effort: Effort = :quick,
  has_sweep_shrunk: Bool = false,

  // The targets that have been started on since the tree last changed.
  visited: Set<Target> = Set(),

  // The first `retry_count` targets are retries, after which the sweep carries on.
  retries: Retries = Retries.new(),
  retry_count: Size = 0,
}
  claim is_shaped(@survey.outline.root, @rules)
  claim @started <= @targets.size and @retry_count <= @targets.size
  claim every target in @targets { target.fits(@survey.outline) }
  claim every move in @moves {
    @started > 0 and move.fits(@targets[@started - 1], @survey.outline, @rules)
  }

pub fn Plan.new(root: Node, rules: Rules) -> Plan {
  proved require is_shaped(root, rules)
  claim result.is_for(root, rules)

  survey = Survey(root, rules)
  Plan { rules, targets: targets.list(survey.outline, :quick), survey }
}

// Returns none when there's nothing left to try.
pub fn Plan.next(edit self, fillers: Fillers) -> Turn? {
  proved require identical(fillers.rules, @rules)
  claim terminates
  claim never panics
  claim @is_for(old @survey.outline.root, old @rules)
  claim if result is not none { @has_begun() and @is_ahead_of(old self) }
  claim if result is some(:attempt(change)) {
    editing.is_safe(@survey.outline.root, change, @rules)
  }

  loop {
    invariant identical(self, old self)
      or (@sweeps_left(), @targets_left()) < ((old self).sweeps_left(), (old self).targets_left())
    decreases (@sweeps_left(), @targets_left())

    if @moves.pop_front() is some(move) {
      return :attempt(move.to_edit(@targets[@started - 1], @survey.outline, proof_only(@rules)))
    }

    if @started == @targets.size and not @start_sweep() { return none }
    target = @targets[@started]
    for move in moves.list(target, @effort, @visited, @survey, @rules, fillers) {
      @moves.push_back(move)
    }

    @visited.add(target)
    @started += 1
    if @moves.is_empty() and target.size > small_target { return :pause }
  }
}

// Returns false if another sweep would find nothing.
fn Plan.start_sweep(edit self) -> Bool {
  proved require @moves.size == 0

  if not @has_sweep_shrunk and @effort == :thorough { return false }
  @effort = if @has_sweep_shrunk { :quick } else { :thorough }
  @has_sweep_shrunk = false
  @targets = targets.list(@survey.outline, @effort)
  @started = 0
  @retry_count = 0
  true
}

fn Plan.is_retrying(self) -> Bool { @started <= @retry_count }

// The number of the node that the latest edit was aimed at.
pub fn Plan.site(self) -> Size {
  proved require @has_begun()

  @targets[@started - 1].first
}

// Notes that the test refused the latest edit, which may use up the retries.
pub fn Plan.refuse(edit self) {
  claim @is_for(old @survey.outline.root, old @rules) and not (old self).is_ahead_of(self)

  @retries.count_refusal()
  if @is_retrying() and @retries.are_spent() {
    @moves.clear()
    @started = @retry_count
  }
}

// Moves on to the tree that the latest edit led to, where mending may have moved it to another
// `site`. After some retries, the sweep carries on from there. It leaves out the targets around the
// edit, however small they've become. All of those have just been tried, and would mostly be
// refused again.
pub fn Plan.accept(edit self, root: Node, site: Size) {
  proved require @has_begun() and is_shaped(root, @rules)
  claim @is_for(root, old @rules)

  aimed_at = @targets[@started - 1]
  if @is_retrying() { @retries.follow(aimed_at, site) } else { @retries.restart(aimed_at, site) }

  @survey = Survey(root, @rules)
  var ahead = targets.list(@survey.outline, @effort)
  @targets = @retries.choose(ahead)
  @retry_count = @targets.size

  done = Target { first: site, count: 1, size: @retries.size }
  ahead.retain(target => target.rank() >= done.rank() and not target.surrounds(site))
  @targets.append(ahead)
  @started = 0
  @moves.clear()
  @visited.clear()
  @has_sweep_shrunk = true
}

pub spec fn Plan.is_for(self, root: Node, rules: Rules) -> Bool {
  @survey.outline.root == root and identical(@rules, rules)
}

pub spec fn Plan.has_begun(self) -> Bool { @started > 0 }

// Until the tree shrinks, the work that's left only goes down.
pub spec fn Plan.is_ahead_of(self, earlier: Plan) -> Bool {
  (@sweeps_left(), @targets_left(), @moves_left())
    < (earlier.sweeps_left(), earlier.targets_left(), earlier.moves_left())
}

pub spec fn Plan.sweeps_left(self) -> Int {
  if @has_sweep_shrunk { 2 } else if @effort == :quick { 1 } else { 0 }
}

pub spec fn Plan.targets_left(self) -> Int { @targets.size - @started }
pub spec fn Plan.moves_left(self) -> Int { @moves.size }
