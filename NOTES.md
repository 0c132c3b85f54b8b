# Notes

## Open questions
- Which matters more, eight tests for each item of a chain, or large parts first? They clash if the item that
  has to go first is small, and the others have many parts that can't go alone, since each of those is tried
  before it. I've kept rule 9, so such a chain costs a sweep of its parts.

## Rules that must always hold
1. My test never sees a tree that breaks the slot rules.
2. My test never sees a tree that uses a name with no definition.
3. The tree that I get back fails in the same way as the one that I gave.
4. Every reduction leaves fewer nodes than there were before it.
5. My test never sees the same tree twice.
6. The reductions that I'm told of, made in order on my tree, give the tree that I get back.
7. Unless I stop it, it doesn't finish while deleting one more subtree or run of siblings, or one more
   hoist, once mended, or one more filler that fits its place, would keep the failure. That's any run
   in a slot that holds 32 children or fewer, and any run of up to four in a slot that holds more,
   wherever it starts. The fillers are the slot's own, and that of each kind that it accepts.
8. Each edit that I'm told of does what its name says, and a filler is as small as its kind can be
   in that place.
9. Large subtrees are tackled before small ones.
10. The search ends, and doesn't panic on any tree that fits in memory and on the stack.
11. Once my tree has been checked and tested, my stop check is asked before each candidate is built,
    even one that turns out to be a repeat or can't be mended. A yes ends the search as `:stop` does,
    and neither the check nor the test is called again.
12. A stop check that never says yes changes nothing: my test sees the same trees in the same order,
    and I get the same result. Every other rule holds with or without one.
13. My test never sees a tree with a misplaced node, and I never get one back. A node is misplaced if
    it's outside a surrounding that its kind needs, or inside one that it bans. Every other rule holds
    with surroundings as without.
14. Every other rule holds with own fillers as without.
15. No filler has a borrowed text of more than 100 bytes. A text that I give may be any length.

## Other rules
- Names are global unless the rules give scopes.
- Fillers are worked out from the slot rules, with texts from the input unless a kind gives its own.
  A kind with neither, or only texts that are too long to borrow (rule 15), has no filler.
- A filler has to fit its place, so that none of its nodes is misplaced there. What its own slots open
  and close counts. A kind's filler and a slot's smallest are chosen among those that fit.
- A slot may have its own filler, which is one node of a given kind and text, with no names and with
  nothing in its slots. Its kind needn't have a filler text, or occur in the tree.
- A slot's first choice is its own filler, or else its smallest. That goes for replacing a larger
  subtree, for mending, and for filling the slot inside a larger filler, where a slot that may be empty
  still stays empty.
- An own filler has to fit its place too (rule 13). Where it would be misplaced, the slot is treated as
  if it had none, and the rules aren't refused for that.
- If an own filler in place of a subtree loses the failure, the other fillers are tried there when they
  would have been without it, including the usual one of its kind. A mended candidate or a larger filler
  that loses the failure isn't tried again with another choice inside it, even if the result is larger for
  that than it would be with no own filler.
- An own filler is put in no other slot, and lends its text to no other filler. Once it's in the tree,
  it's a node like any other, so a hoist may move it to another slot.
- Rules are refused if a slot doesn't accept its own filler's kind, or else if that kind has a slot that
  can't be empty. Every other mistake in the rules is reported first.
- A node is inside a surrounding if the nearest slot above it that opens or closes it opens it. The slot
  that holds the node counts, and its own slots don't. The root is inside none.
- Rules are refused if a slot both opens and closes a surrounding, a kind both needs and bans one, or one
  is needed, banned or closed but no slot opens it. A mistake in the kinds or the counts is reported first.
- A broken slot rule anywhere is reported first, then a dangling name, and then the first misplaced node,
  parents before children and left to right. Within a node, needs come before bans, each as listed.
- A tree fails in the same way if the test's text for it equals the text for the original.
- The last sweep tries every hoist, however deep the result is.
- If the test itself fails, so does `shrink`.
- The stop check is also asked whenever a part of more than 100 nodes turns out to offer no candidate,
  and every few milliseconds while fillers are worked out, unless the rules are small.
- A step has to lower the node count, so a leaf is never swapped for another leaf on its own, and a
  node's text is never shortened. A step's first edit has to lower the count by itself, before any mending.
- The search sweeps the tree from its largest parts to its smallest, where a part is a subtree or a run
  of siblings. Most hoists wait for a later sweep, and so do all but a slot's own filler and its smallest.
- After a reduction, the parts nearest to it are tried again, if they're no smaller than the sweep has
  come down to. That goes on until they've been refused a sixth as many times in a row as it took to find
  the reduction. Any other part that a step frees waits for the next sweep.
- Every sweep tries runs of 2, 4, 8 or more siblings that start at a multiple of that width, where the
  last in a slot may be shorter. The other runs of rule 7 wait until a sweep has found nothing.
- If two kinds' fillers are equally small, a slot takes the kind that it lists first, even inside a
  filler. If two borrowed texts are equally short, the one that comes first in the tree is used.
- A node with a dangling use, or one that a hoist has misplaced, is replaced by its slot's first
  choice if that's no larger. Otherwise it's deleted, or else the same is tried on its parent. If that
  reaches a root with no filler, the candidate is dropped untested.
- Mending carries on through the uses of any definitions that it removes. It compares a filler with a
  node as it was before any mending.
- A use may come to refer to another definition of the same name, and a name may be defined twice.
- The test is taken to be repeatable: its one answer for a tree is final. The same tree, rules and
  answers always give the same result.
- A new version may break a program whose pattern lists every field of a `Slot` or a `Kind`, or that lists
  every error in the rules. Other programs compile unchanged.
