# treeshrink
Shrinks a failing document or syntax tree to a small one that fails in the same way. You supply the
tree, rules for its slots, the names that its nodes define and use, and a test. The package attacks
the largest parts first. It deletes them, hoists descendants into their places, or swaps in minimal
fillers, and it only ever shows your test well-formed trees.

Add it to a Stet project with `stet add PATH_TO_THIS_FOLDER local/treeshrink`.

```stet
import local/treeshrink { Kind, Node, Outcome, Rules, Slot }

fn number(text: Str) -> Node { Node { kind: "number", text } }
fn binary(text: Str, a: Node, b: Node) -> Node { Node { kind: "binary", text, slots: [[a], [b]] } }

// A real test would print the tree and run the program that has the bug.
fn run(node: Node) -> Outcome {
  if node.text == "/" and node.slots[1][0].text == "0" { return :failed("division by zero") }
  for children in node.slots {
    if run(children[0]) is :failed(how) { return :failed(how) }
  }

  :passed
}

fn main() {
  terms: List<Text> = ["number", "binary"]
  rules = Rules.new(terms, [
    Kind { name: "number", filler_text: "1" },
    Kind { name: "binary", slots: [Slot.one("left", terms), Slot.one("right", terms)] },
  ])

  // 7 + (2 * 3) / 0
  product = binary("*", number("2"), number("3"))
  original = binary("+", number("7"), binary("/", product, number("0")))

  shrunk = treeshrink.shrink(original, rules, tree => run(tree))
  for step in shrunk.reductions {
    Console.print("{step.size_before} -> {step.size_after}: {step.edits[0]}")
  }
}
```
That leaves `1 / 0` in `shrunk.tree`, and prints:
```
7 -> 5: hoist /1.0 to /
5 -> 3: fill /0.0 with number
```
A path such as `/1.0` gives a slot and an index for each level. [demo/main.stet](demo/main.stet) is a
larger example with names, which takes a 5,040-node document down to 10 nodes in 76 tests.

## What you supply
**The tree.** A `Node` has a `kind`, a `text`, the names that it `defines` and `uses`, and `slots`,
which has one list of children for each of its kind's slots. Leave built-in names out of `uses`.

**The rules.** `Rules.new(roots, kinds)` takes the kinds that the root may have, and a `Kind` for each:

| Field | Meaning |
|-|-|
| `slots` | Each is `Slot.one`, `Slot.optional` or `Slot.many`, with the kinds that it accepts. For other counts, write `Slot { name, accepts, min, max }`. Any of them can list the [surroundings](#surroundings) that it `opens` and `closes`, and have [its own `filler`](#a-slots-own-filler). |
| `is_scope` | Names defined below such a node are hidden outside it. Its own names count as outside. With no scopes, every name is global. |
| `reach` | Where the names that such a node defines can be used: in the `:whole_scope` (the default), or only `:after_node`. |
| `filler_text` | The text for a filler of this kind, which may be any length. The default is borrowed: it's the shortest text among your tree's nodes of that kind that have no names. A text of more than 100 bytes is never borrowed. With neither, the kind has no filler. |
| `needs`, `bans` | The surroundings that such a node has to be inside, and those that it can't be. |

**The test** returns `:passed`, `:failed(text)` or `:stop`. A candidate is kept only if its text equals
the original's, so leave line numbers and addresses out of it. `:stop` returns the smallest tree so far,
which is how to set a limit on tests. If the test itself fails or panics, so does `shrink`, and the
progress is lost, so in a long run have the test catch its failures and answer `:stop`.

**A stop check** is optional, and is how to set a deadline. The test can't keep one, since the search may
go a long time without calling it.
```stet
deadline = Clock.monotonic() + 30s
shrunk = treeshrink.shrink(original, rules, run, should_stop: () => Clock.monotonic() >= deadline)
```
The original is checked and tested first. After that, the check is asked before each candidate is built,
even one that turns out to be a repeat or can't be mended, during a long look for the next, and while the
fillers of large rules are worked out. A yes ends the search as `:stop` does. Asking isn't counted in
`test_count`. The check can't fail, so have it catch any failure and choose an answer.

## A slot's own filler
A kind has one filler text everywhere, which can leave `0 = 7` where you'd have written `_ = 7`. If a slot
wants something particular, give it a `filler`, as a kind and a text.

```stet
import local/treeshrink { Kind, Node, OwnFiller, Rules, Slot }

fn number(text: Str) -> Node { Node { kind: "number", text } }

fn main() {
  terms: List<Text> = ["number", "name", "pair"]
  target = Slot.one("target", terms, filler: OwnFiller { kind: "name", text: "_" })
  rules = Rules.new(["assign"], [
    Kind { name: "assign", slots: [target, Slot.one("value", terms)] },
    Kind { name: "pair", slots: [Slot.one("left", terms), Slot.one("right", terms)] },
    Kind { name: "number", filler_text: "0" },
    Kind { name: "name" },
  ])

  // (1, 2) = 7
  pair = Node { kind: "pair", slots: [[number("1")], [number("2")]] }
  original = Node { kind: "assign", slots: [[pair], [number("7")]] }

  shrunk = treeshrink.shrink(original, rules, tree => {
    if tree.slots[1][0].text == "7" { :failed("crash") } else { :passed }
  })

  Console.print("{shrunk.tree.slots[0][0].text} = {shrunk.tree.slots[1][0].text}")
}
```
That prints `_ = 7`.
- The filler is a single node, with no names and nothing in its slots. Its text may be any length, and
  its kind needn't have a `filler_text`, or occur in your tree.
- It's the slot's first choice for replacing a larger subtree, for mending, and inside a larger filler.
  It's passed over wherever it would be [misplaced](#surroundings).
- If it loses the failure in place of a subtree, the other fillers are still tried there, including the
  usual one of its kind. So the result can still be `0 = 7`.
- Mending and larger fillers have just one try, so **an own filler can leave a larger result than having
  none.** If your test passes any tree with a `_`, then `x = 1; x = 7` stays as it is, where without the own
  filler it would become `0 = 7`.
- It's put in no other slot, and lends its text to no other filler. Once it's in the tree it's a node like
  any other, which a hoist may move.
- `Rules.new` fails with `:filler_not_accepted` if the slot doesn't accept the filler's kind, and with
  `:filler_needs_children` if that kind has a slot that can't be empty. Each gives the filler's kind, the
  kind that has the slot, and the slot. Any other mistake in the rules is reported first.

## Surroundings
A surrounding says where a node may stand, such as that `break` belongs in a loop. It's any name that you
choose, and has nothing to do with defined names or scopes. A slot `opens` or `closes` it, and a kind
`needs` or `bans` it.

```stet
import local/treeshrink { Kind, Node, Outcome, Rules, Slot }

fn block(kind: Str, body: [Node]) -> Node { Node { kind, slots: [copy body] } }

// The bug needs an `if` that has a call and then one more statement.
fn run(node: Node) -> Outcome {
  [body] = node.slots else return :passed
  is_bug = node.kind == "if" and body is [first, _] and first.kind == "call"
  if is_bug or body.any(child => run(child) != :passed) { :failed("crash") } else { :passed }
}

fn main() {
  statements: List<Text> = ["break", "return", "import", "pass", "call", "if", "while", "def"]
  loop_body = Slot.many("body", statements, min: 1, opens: ["loop"])

  // A `break` can't reach a loop that's outside its function.
  function_body = Slot.many("body", statements, min: 1, opens: ["function"], closes: ["loop"])
  kinds = [
    Kind { name: "module", slots: [Slot.many("body", statements)] },
    Kind { name: "if", slots: [Slot.many("body", statements, min: 1)] },
    Kind { name: "while", slots: [loop_body] },
    Kind { name: "def", slots: [function_body] },
    Kind { name: "break", needs: ["loop"] },
    Kind { name: "return", needs: ["function"] },
    Kind { name: "import", bans: ["function"] },
    Kind { name: "pass", filler_text: "" },
    Kind { name: "call" },
  ]

  // module[while[if[call break]]]
  branch = block("if", [Node { kind: "call" }, Node { kind: "break" }])
  original = block("module", [block("while", [branch])])

  shrunk = treeshrink.shrink(original, Rules.new(["module"], kinds), tree => run(tree))
  for change in shrunk.reductions[0].edits { Console.print("{change}") }
}
```
That leaves `module[if[call pass]]`. The loop goes, and the same reduction mends the `break` that needed it:
```
hoist /0.0/0.0 to /0.0
fill /0.0/0.1 with pass
```
- A node is inside a surrounding if the nearest slot above it that opens or closes it opens it. The slot
  that holds the node counts, and its own slots don't, so to keep links out of links, have the link's slot
  open "link" and its kind ban it. The root is inside none.
- A node is misplaced if it's outside a surrounding that its kind needs, or inside one that it bans.
  `find_flaw` gives its path, and the reason `:outside_needed(kind, surrounding)` or
  `:inside_banned(kind, surrounding)`. A broken slot rule or a dangling name is reported first.
- A filler is the smallest that fits its place. What its own slots open and close counts, so
  `while[break]` fits anywhere.
- `Rules.new` refuses a surrounding that a slot has `:opened_and_closed`, that a kind has
  `:needed_and_banned`, or that's named but `:never_opened`.

## What you get
| Call | Result |
|-|-|
| `shrink(tree, rules, test, should_stop)` | The small `tree`, its `failure`, the `reductions`, the `test_count`, and whether it `was_stopped`. Fails with a `StartError` if the original is malformed, or the test doesn't say that it fails. |
| `apply(tree, edits)` | The tree after one reduction's `edits`, so that you can replay the steps. It's none if an edit names a node that isn't there, has a count of 0, hoists from outside the node that it replaces, or wouldn't leave one root. |
| `find_flaw(tree, rules)` | Where and how a tree breaks the rules, or none. |

If an edit removes a definition, the same reduction fills or deletes the nodes that used it, and
it does the same to any that a hoist has misplaced. Those are its later `edits`.

Unless it was stopped, none of these makes the result smaller and keeps the failure:
- deleting one subtree
- deleting any run of neighboring siblings, in a slot that holds 32 children or fewer
- deleting any run of up to four neighboring siblings, in a slot that holds more
- hoisting one descendant, or all the children of one slot, and mending what that breaks
- putting a kind's filler, or the slot's own, in place of a larger subtree, where it fits

A smaller tree may still exist. Siblings that aren't neighbors aren't tried together, so a `push` and a
`pop` that can only go as a pair stay if there's something between them that has to.

Only nodes are counted, so a result can have more text than the original. Each node of a filler has up to
100 bytes that were borrowed, or a text that you gave, however long that is.

## What it costs
Each candidate takes time in proportion to the tree, a few milliseconds at 5,000 nodes, on top of your test.
Finding a dozen nodes scattered among 5,000 to 20,000 took 60 to 850 tests. A sum of 10,000 uses of one name
took 600 tests, 2.5 s and 35 MB. Each edit in a reduction has its whole path, so a reduction that mends
many deep nodes is large, and costs what it holds.

A chain that can only go from one end takes a few tests for each item. Straight-line code with 2,496 steps
took 5,100 tests and 10 s, and 998 numbered items took 1,000 or 2,000, depending on the end. Expect more
than eight for each if there are only a few dozen, if many parts that have to stay are mixed in, or if the
items differ a lot in size, since large parts go first. A chain that has to stay takes a test for each link,
and mends the rest of the chain for each, so 5,000 links took over a minute.

Runs of siblings add to the last sweep. A slot of 32 that all have to stay takes about 530 tests, and a
larger one a little over four for each child. Equal neighbors are only tried once, so finding that an
overflow needs 8,193 of 10,000 equal leaves took 30 tests and 0.1 s. Any change inside an item is still
tried on each of them. Stack code of 5,000 instructions, which could only go in balanced runs, came down to
two in 1,500 to 1,900 tests and under a second.

A result that's very deep is slow to finish. The last sweep tries every hoist that gives a different
tree, which can be the result's size times its depth, so a bug that needs a chain 300 deep took 45,000
tests, and one that needs 1,000 levels can take hundreds of thousands. Such a tree often has its final size
after a few reductions, so set a limit on tests.

Fillers are worked out once, before the first candidate, for each combination of surroundings that the
slots can lead to. That's meant for a handful, since each one that can be nested freely doubles the work.
With 52 kinds, eight such surroundings took under 0.1 s, twelve took 0.2 to 0.9 s, and eighteen took 20 to
70 s and up to 1.4 GB. A long `filler_text` adds to the time for each combination. A deadline that comes
first gives you back the original. A `break` under 50,000 nested `if`s came down to `while[break]` in about
2 s.

A stop check can't interrupt your test or the building of a candidate, so a deadline can be overrun by
one of each. Apart from the test, the longest wait between checks was 0.02 s where a candidate had to mend
a use at each of 10,000 levels, and 0.3 s at 100,000. After a stop, freeing the fillers of eighteen
surroundings took up to 0.25 s. With more, it can take about 1.5% of the time that was spent on them.

Trees are walked by recursion. One that's 100,000 levels deep works, but 120,000 exhausted the stack and
panicked, before the first candidate.

## What's proved
These hold for any tree, rules, test and stop check. None of them says that the tree gets any smaller, or
how much time or memory a search takes. [proved.stet](proved.stet) has the claims about calls of your test
and your check.

**Your test and your stop check**
- The test only sees well-formed trees, and the result is one. They obey the slot rules, and have no
  dangling names or misplaced nodes. A use may end up with a different definition of the same name.
- Each candidate is checked by `find_flaw` first, which accepts exactly the well-formed trees. It goes by
  just the rules that you gave `Rules.new`.
- The test never sees the same tree twice. `test_count` is the number of its calls.
- The stop check isn't asked until the original has failed the test. After that it's asked, and has to say
  no, before each candidate is built.
- Once either has said to stop, neither is called again. `was_stopped` says whether one did.

**The result**
- A well-formed tree that fails the test is never refused.
- The test gave the same failure text for the original, for the tree after every reduction, and for the
  result.
- Each reduction leaves fewer nodes, and reports the true counts.
- Making the reductions' edits in order on the original gives the result. A deletion removes one or more
  neighboring siblings, a hoist replaces a node with descendants of its own, a fill replaces one node, and
  nothing else changes. `apply` does exactly that, and returns none for an edit that it can't make.
  [src/editing.stet](src/editing.stet) defines the edits.

**Fillers**

The proofs cover how fillers are worked out. It's only tested that the right one is then used, whether to
replace a subtree, to mend, or inside a larger filler. That includes trying a slot's own filler first, and
putting it in no other slot.
- A kind's filler has no names, obeys the slot rules and fits the surroundings of its place.
- It's as small as any such subtree that can be built from slots' own fillers, and from kinds that have a
  `filler_text` or a text of at most 100 bytes to borrow. If one can be built that's no larger than the
  original, the kind has a filler.
- It has no borrowed text of more than 100 bytes. Each of its nodes has its kind's `filler_text` if you gave
  one, unless it's a slot's own filler. That a borrowed text is the shortest of its kind is only tested.
- A slot's own filler is available wherever it fits. It's one node with the kind and text that you gave,
  no names and nothing in its slots.
- `Rules.new` never accepts an own filler whose slot doesn't accept its kind, or whose kind needs children.

**Ending and panics**
- The search ends, if each call of your test and your check does. `apply` and `find_flaw` end too.
- None of the three panics, unless your test or your check does, the tree is too deep for the stack, or
  memory runs out. That a tree has no more than 2^56 nodes is checked at run time.

`stet add` still counts the package's run-time checks and loops, since it doesn't read claims.
`stet prove deps` proves the claims in your own project.

## What's only tested
No proof says that the search makes progress, so these rest on tests. Random rules, trees and erratic
tests are compared with a plain model in tests/, which has its own edits, fillers and mending. The
drawn rules are tried with up to three surroundings and with none, and with own fillers and without.
- Unless the search was stopped, it tested each of the changes that are listed above, wherever that
  keeps to the slot rules and can be mended. Drawn slots are small, so the limits on runs are checked
  on plain blocks of up to 37 children, and by examples. All this also relies on SHA-256, since a tree
  whose hash has been seen is skipped.
- Large parts go first. Up to the first reduction, no part is tried until each larger subtree has been
  deleted, and replaced by its slot's own filler and its smallest. After it, no step takes a small part
  while a larger one could just be deleted. That's checked on trees with no uses, up to the first hoist
  of several siblings, and on trees full of uses whose slots have no limits.
- Each step mends its dangling uses and misplaced nodes as NOTES.md says, and uses the model's fillers,
  texts and ties.
- A stop check that never says yes changes nothing. One that does gives the start of the same search,
  with the smallest failing tree that the test has seen.
- A chain of 60 to 90 items that can only go from one end takes at most eight tests for each, with items of
  up to three sizes, a few parts among them that have to stay, and groups around them.
- In a slot that repeats itself, at most three candidates are built for each one that's tested.
- A dangling name is reported at its first use, and a misplaced node is the first in the tree.

Examples alone cover where a broken slot rule is said to be, which sort of flaw comes first, which rules
`Rules.new` refuses, the messages, and that an own filler is tried in a subtree's place before the others.
The Stet scripts in test/ run the hardest shapes at full size, and limit the tests or the time that each
takes. test/growth.py limits how fast the work and the memory between tests and between stop checks grow,
on chains of names, nested scopes, stray uses and breaks, and trees that repeat themselves.
test/deadline.stet and test/many_surroundings.stet check a deadline by the real clock.
slow/nothing_can_go.stet, which is run by hand, limits the tests for a slot of 5,000 that all have to stay.
