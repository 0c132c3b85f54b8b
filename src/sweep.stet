// Goes through a tree's parts from the largest to the smallest, again and again, until a thorough
// sweep has changed nothing.
import ./outline { Outline }
import ./targets { Effort, Target }

pub type Sweep {
  pub readonly effort: Effort,

  // The size that the sweep has come down to.
  pub readonly reached: Size = 0,

  // The targets that are yet to come, with the next one last.
  waiting: List<Target>,
  has_shrunk: Bool = false,
}

pub fn Sweep.new(outline: Outline, effort: Effort) -> Sweep {
  claim result.is_in(outline) and result.targets_left() > 0
  claim result.effort == effort and not result.has_shrunk

  var waiting = targets.list(outline, effort)
  waiting.reverse()
  Sweep { effort, waiting }
}

// Returns the next target, which may start another sweep, or none if that would find nothing.
pub fn Sweep.next(edit self, outline: Outline) -> Target? {
  proved require @is_in(outline)
  claim @is_in(outline)
  claim if result is some(target) {
    target.is_in(outline)
      and (@sweeps_left(), @targets_left()) < ((old self).sweeps_left(), (old self).targets_left())
  }

  if @waiting.is_empty() {
    if not @has_shrunk and @effort == :thorough { return none }
    self = Sweep(outline, if @has_shrunk { :quick } else { :thorough })
  }

  target = try @waiting.pop()
  @reached = target.size
  target
}

// Carries on from a reduction at node number `site`, given all of the new tree's targets. It leaves
// out those around the site, however small they've become. They have all just been tried, and would
// mostly be refused again.
pub fn Sweep.resume(edit self, site: Size, take all: List<Target>) {
  claim every target in @waiting { (old all).has(target) }

  all.retain(target => not @has_passed(target, site) and not target.surrounds(site))
  all.reverse()
  @waiting = all
  @has_shrunk = true
}

fn Sweep.has_passed(self, target: Target, site: Size) -> Bool {
  target.size > @reached or (target.size == @reached and target.first < site)
}

pub spec fn Sweep.is_in(self, outline: Outline) -> Bool {
  every target in @waiting { target.is_in(outline) }
}

pub spec fn Sweep.sweeps_left(self) -> Int {
  if @has_shrunk { 2 } else if @effort == :quick { 1 } else { 0 }
}

pub spec fn Sweep.targets_left(self) -> Int { @waiting.size }
