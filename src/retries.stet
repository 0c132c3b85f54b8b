// Goes back over the parts next to a reduction, in case it has freed them.
//
// In a chain that can only go from its end, each item that goes frees one that the sweep has
// passed. Leaving each for the next sweep would take a quadratic number of tests.
import ./targets { Target }
import ./tree { add_counts }

// Most reductions free nothing, so retries may only waste one test for this many that it took to
// find the reduction. The end of a chain takes long to find, so they can cross wide gaps in one.
const tests_per_retry = 6

type Side = left | right | both

// The retries that follow the latest reduction, which was at node number `site`.
pub type Retries {
  // The size that the sweep has come down to. No smaller target is tried, since a larger one might
  // not have had its turn.
  pub readonly size: Size = 0,
  site: Size = 0,
  side: Side = :both,

  // How many candidates the test has refused since then, and how many of those may be retries.
  refusals: Size = 0,
  patience: Size = 0,
}

pub fn Retries.new() -> Retries { Retries {} }

// Moves on to a reduction that the sweep found.
pub fn Retries.restart(edit self, aimed_at: Target, site: Size) {
  self = Retries { size: aimed_at.size, site, patience: (@refusals + 1) / tests_per_retry }
}

// Moves on to a reduction that one of these retries found. If the sweep had passed its target,
// that shows which way the chain goes.
pub fn Retries.follow(edit self, aimed_at: Target, site: Size) {
  if aimed_at.size > @size or aimed_at.first < @site { @side = @side_of(aimed_at) }
  @site = site
  @refusals = 0
}

pub fn Retries.count_refusal(edit self) { @refusals = add_counts(@refusals, 1) }
pub fn Retries.are_spent(self) -> Bool { @refusals >= @patience }

// Picks the targets to try, nearest first. Those that are equally near keep their order.
pub fn Retries.choose(self, targets: [Target]) -> List<Target> {
  claim every target in result { targets.has(target) }

  var chosen = targets.filter(target => {
    target.size >= @size and (@side == :both or @side == @side_of(target))
  })

  chosen.sort_by_int(target => @distance_to(target))
  chosen.truncate(@patience)
  chosen
}

fn Retries.side_of(self, target: Target) -> Side {
  if target.first < @site { :left } else { :right }
}

// Counts from the site to a target's last node if that's on its left, and otherwise to its first,
// so that a parent comes before a grandparent.
fn Retries.distance_to(self, target: Target) -> Int {
  last = target.first + target.size - 1
  if last < @site { @site - last } else { (target.first - @site).abs() }
}
