// Goes back over the parts next to a reduction, in case it has freed them.
//
// In a chain that can only go from its end, each item that goes frees one that the sweep has
// passed. Leaving each for the next sweep would take a quadratic number of tests.
import ./outline { Outline }
import ./targets { Target }
import ./tree { add_counts }

// Most reductions free nothing, so retries may only waste one test for this many that it took to
// find the reduction. The end of a chain takes long to find, so they can cross wide gaps in one.
const tests_per_retry = 6

type Side = left | right | both

// The retries that follow the latest reduction, which was at node number `site`.
pub type Retries {
  site: Size = 0,
  side: Side = :both,

  // The targets that are yet to be retried, with the next one last, and whether the plan's latest
  // target was one of them.
  waiting: List<Target> = [],
  is_under_way: Bool = false,

  // How many candidates the test has refused since the reduction, and how many may be retries.
  refusals: Size = 0,
  patience: Size = 0,
}

pub fn Retries.new() -> Retries { Retries {} }

// Returns the next target to retry, or none if it's the sweep's turn.
pub fn Retries.next(edit self) -> Target? {
  @is_under_way = not @waiting.is_empty()
  @waiting.pop()
}

// Counts a candidate that the test refused. Returns true if it was a retry, and has to be the last.
pub fn Retries.refuse(edit self) -> Bool {
  @refusals = add_counts(@refusals, 1)
  are_spent = @is_under_way and @refusals >= @patience
  if are_spent { @waiting.clear() }
  are_spent
}

// Moves on to a reduction at `site`, and picks what to retry from all of the new tree's targets.
// None is smaller than the sweep has `reached`, since a larger one might not have had its turn.
pub fn Retries.accept(edit self, aimed_at: Target, site: Size, reached: Size, all: [Target]) {
  claim every target in @waiting { all.has(target) }

  if not @is_under_way {
    @side = :both
    @patience = (@refusals + 1) / tests_per_retry
  } else if aimed_at.size > reached or aimed_at.first < @site {
    // A retry has removed something that the sweep had passed, which shows which way a chain goes.
    @side = @side_of(aimed_at)
  }

  @site = site
  @refusals = 0
  @waiting = @choose(all, reached)
  @waiting.reverse()
}

// Picks the targets to try, nearest first. Those that are equally near keep their order.
fn Retries.choose(self, all: [Target], least_size: Size) -> List<Target> {
  claim every target in result { all.has(target) }

  var chosen = all.filter(target => {
    target.size >= least_size and (@side == :both or @side == @side_of(target))
  })

  chosen.sort_by_int(target => @distance_to(target))
  chosen.truncate(@patience)
  chosen
}

fn Retries.side_of(self, target: Target) -> Side {
  if target.first < @site { :left } else { :right }
}

// Counts from the site to a target's last node if that's on its left, and otherwise to its first,
// so that a parent comes before a grandparent.
fn Retries.distance_to(self, target: Target) -> Int {
  last = target.first + target.size - 1
  if last < @site { @site - last } else { (target.first - @site).abs() }
}

pub spec fn Retries.are_in(self, outline: Outline) -> Bool {
  every target in @waiting { target.is_in(outline) }
}

pub spec fn Retries.targets_left(self) -> Int { @waiting.size }
