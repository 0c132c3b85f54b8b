// The parts of a tree that a sweep attacks, and the order that it takes them in.
import ./outline { Outline, knows_extent, knows_node, knows_siblings }

// A thorough sweep tries every run in a slot of up to `small_slot` children, and every run of up to
// `short_run` in a larger one, where trying them all would take a quadratic number of tests.
const small_slot = 32
const short_run = 4

// A node has as many hoists as descendants, and is in many runs, so trying them all has to wait
// until the tree is small.
pub type Effort = quick | thorough

// A run of `count` siblings that starts at node number `first`, and has `size` nodes in all.
pub data Target { first: Size, count: Size, size: Size }

// `run` has the numbers of one or more siblings that are next to each other.
pub fn of(run: [Size], outline: Outline) -> Target {
  proved require run.size > 0 and run[0] <= run[run.size - 1] < outline.entries.size
  claim result.first == run[0] and result.count == run.size
  claim never panics

  proof knows_extent(outline, run[run.size - 1])
  last = run[run.size - 1]
  Target { first: run[0], count: run.size, size: last + outline.entries[last].size - run[0] }
}

// Larger targets come first, and those of one size are taken from left to right.
fn Target.rank(self) -> (Int, Int) { (-@size, @first) }

// Whether a node is in this target, without being its first.
pub fn Target.surrounds(self, number: Size) -> Bool { @first < number < @first + @size }

// Returns every node, and the runs that a sweep tries in each slot, in order of rank.
pub fn list(outline: Outline, effort: Effort) -> List<Target> {
  claim every target in result { target.is_in(outline) }
  claim result.size > 0

  var targets = List<Target>()
  for number, entry in outline.entries {
    invariant targets.size >= number and every target in targets { target.is_in(outline) }

    proof {
      knows_node(outline, number)
      knows_siblings(outline, number)
    }

    targets.push(of([number], outline))
    for siblings in entry.slots { add_runs(edit targets, siblings, effort, outline) }
  }

  targets.sort_by(target => target.rank())
  targets
}

fn add_runs(edit targets: List<Target>, siblings: [Size], effort: Effort, outline: Outline) {
  proved require outline.are_siblings(siblings)
    and every target in targets { target.is_in(outline) }
  claim targets.size >= old targets.size and every target in targets { target.is_in(outline) }

  // Runs up to this long are tried wherever they start.
  longest = match effort {
    :quick => 1
    :thorough => if siblings.size <= small_slot { siblings.size } else { short_run }
  }

  for count in 2..=longest {
    for start in 0..=siblings.size - count {
      targets.push(of(siblings[start..start + count], outline))
    }
  }

  // Longer ones are 2, 4, 8 or more wide. Each starts at a multiple of its width, so that deleting
  // one doesn't regroup the others that are as wide.
  var half = 1
  while half < siblings.size {
    // A short run at the end has already been added at a smaller width.
    for start in 0..siblings.size - half by 2 * half {
      run = siblings[start..min(start + 2 * half, siblings.size)]
      if run.size > longest { targets.push(of(run, outline)) }
    }

    half *= 2
  }
}

pub spec fn Target.is_in(self, outline: Outline) -> Bool { outline.has_run(@first, @count) }
