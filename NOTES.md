# Notes

## Rules that must always hold
1. My test never sees a tree that breaks the slot rules, uses a name with no definition or has a
   misplaced node, and I never get one back. A node is misplaced if it's outside a surrounding that its
   kind needs, or inside one that it bans.
2. The tree that I get back fails in the same way as the one that I gave.
3. Every reduction leaves fewer nodes than there were before it.
4. My test never sees the same tree twice.
5. The reductions that I'm told of, made in order on my tree, give the tree that I get back. Each of
   their edits does what its name says.
6. A filler is as small as its kind can be in its place, and has no borrowed text of more than 100 bytes.
   A text that I give may be any length.
7. Unless I stop it, it doesn't finish while deleting one more subtree or run of siblings, or one more
   hoist, once mended, or one more filler that fits its place, would keep the failure. That's any run
   in a slot that holds 32 children or fewer, and any run of up to four in a slot that holds more,
   wherever it starts. The fillers are the slot's own, and that of each kind that it accepts.
8. Large subtrees are tackled before small ones, even where a chain then takes more than eight tests for
   each item.
9. The search ends, and doesn't panic on any tree that fits in memory and on the stack.
10. Once my tree has been checked and tested, my stop check is asked before each candidate is built,
    even one that turns out to be a repeat or can't be mended. A yes ends the search as `:stop` does,
    and neither the check nor the test is called again.
11. A stop check that never says yes changes nothing: my test sees the same trees in the same order,
    and I get the same result.

## Other rules
**The search**
- A step's first edit has to lower the node count by itself, before any mending. So a leaf is never
  swapped for another leaf on its own, and a node's text is never shortened.
- The search sweeps the tree from its largest parts to its smallest, where a part is a subtree or a run
  of siblings. Most hoists wait for a later sweep, and so do all fillers but a slot's own and its smallest.
- Every sweep tries runs of 2, 4, 8 or more siblings that start at a multiple of that width, where the
  last in a slot may be shorter. The other runs of rule 7 wait until a sweep has found nothing.
- After a reduction, the parts nearest to it are tried again, if they're no smaller than the sweep has
  come down to. That goes on until they've been refused a sixth as many times in a row as it took to find
  the reduction. Any other part that a step frees waits for the next sweep.
- The stop check is also asked whenever a part of more than 100 nodes turns out to offer no candidate,
  and every few milliseconds while fillers are worked out, unless the rules are small.
- The test is taken to be repeatable: its one answer for a tree is final. The same tree, rules and
  answers always give the same result.

**Fillers and mending**
- A slot with no own filler that fits takes its smallest as its first choice, and the rules aren't
  refused for one that doesn't fit. Inside a larger filler, a slot that may be empty stays empty.
- If two kinds' fillers are equally small, a slot takes the kind that it lists first, even inside a
  filler. If two borrowed texts are equally short, the one that comes first in the tree is used.
- A node with a dangling use, or one that a hoist has misplaced, is replaced by its slot's first choice
  if that's no larger than the node was before any mending. Otherwise it's deleted, or else the same is
  tried on its parent. Mending carries on through the uses of any definitions that it removes. If it
  reaches a root with no filler, the candidate is dropped untested.

**What's accepted and refused**
- A name may be defined twice.
- In the rules, a mistake in the kinds or the counts is reported before one in the surroundings. An own
  filler whose kind isn't accepted is refused for that, even if the kind also needs children.
- In a tree, a broken slot rule anywhere is reported first, then a dangling name, and then the first
  misplaced node, parents before children and left to right. Within a node, needs come before bans, each
  as listed.
- A new version may break a program whose pattern lists every field of a `Slot` or a `Kind`, or that lists
  every error in the rules. Other programs compile unchanged.
