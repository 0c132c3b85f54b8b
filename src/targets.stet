// The parts of a tree that a sweep attacks, and the order that it takes them in.
import ./outline { Outline }

// A run of `count` siblings that starts at node number `first`, and has `size` nodes in all.
pub data Target { first: Size, count: Size, size: Size }

// `run` has the numbers of one or more siblings that are next to each other.
pub fn of(run: [Size], outline: Outline) -> Target {
  last = run[run.size - 1]
  Target { first: run[0], count: run.size, size: last + outline.entries[last].size - run[0] }
}

// Larger targets come first, and those of one size are taken from left to right.
pub fn Target.rank(self) -> (Int, Int) { (-@size, @first) }

// Whether a node is in this target, without being its first.
pub fn Target.surrounds(self, number: Size) -> Bool { @first < number < @first + @size }

// Returns every node, and runs of 2, 4, 8 and so on in every slot, in order of rank. A run starts
// at a multiple of its width, so that deleting one doesn't regroup the others that are as wide.
pub fn list(outline: Outline) -> List<Target> {
  var targets = List<Target>()
  for number, entry in outline.entries {
    targets.push(of([number], outline))
    for siblings in entry.slots { add_runs(edit targets, siblings, outline) }
  }

  targets.sort_by(target => target.rank())
  targets
}

fn add_runs(edit targets: List<Target>, siblings: [Size], outline: Outline) {
  var half = 1
  while half < siblings.size {
    for run in siblings.chunks(2 * half) {
      // A short run at the end has already been added at a smaller width.
      if run.size > half { targets.push(of(run, outline)) }
    }

    half *= 2
  }
}
