# treeshrink
A bug report comes with a document or a program of five thousand nodes, and only a dozen of them matter.
This package finds them. You give it the tree, the rules of its language and a test for the failure, and it
returns a small tree that fails in the same way, with the steps that led there.

It works on the largest parts first, and has three kinds of edit. It *deletes* a part, *hoists* a
descendant into its ancestor's place, or *fills* a place with a minimal subtree, which is called a *filler*.
Each tree that it tries is a *candidate*. Your test only ever sees candidates that obey your rules, and never
the same one twice.

## Shrinking a tree
Add the package to a Stet project with `stet add PATH_TO_THIS_FOLDER local/treeshrink`. This program then
shrinks an expression that divides by zero.

```stet
import local/treeshrink { Kind, Node, Outcome, Rules, Slot }

fn number(text: Str) -> Node { Node { kind: "number", text } }
fn binary(text: Str, a: Node, b: Node) -> Node { Node { kind: "binary", text, slots: [[a], [b]] } }

// A real test would print the tree and run the program that has the bug.
fn run(node: Node) -> Outcome {
  if node.text == "/" and node.slots[1][0].text == "0" { return :failed("division by zero") }
  for children in node.slots {
    if run(children[0]) is :failed(how) { return :failed(how) }
  }

  :passed
}

fn main() {
  terms: List<Text> = ["number", "binary"]
  rules = Rules.new(terms, [
    Kind { name: "number", filler_text: "1" },
    Kind { name: "binary", slots: [Slot.one("left", terms), Slot.one("right", terms)] },
  ])

  // 7 + (2 * 3) / 0
  product = binary("*", number("2"), number("3"))
  original = binary("+", number("7"), binary("/", product, number("0")))

  shrunk = treeshrink.shrink(original, rules, tree => run(tree))
  for step in shrunk.reductions {
    Console.print("{step.size_before} -> {step.size_after}: {step.edits[0]}")
  }
}
```
That leaves `1 / 0` in `shrunk.tree`, and prints:
```
7 -> 5: hoist /1.0 to /
5 -> 3: fill /0.0 with number
```
A path such as `/1.0` gives a slot and an index for each level. [demo/main.stet](demo/main.stet) is a
larger example with names, which takes a 5,040-node document down to 10 nodes in 76 tests.

## What you get back
`shrink(tree, rules, test)` returns a record with these fields.

| Field | Meaning |
|-|-|
| `tree` | This is the small tree. |
| `failure` | This is the text that your test gave for it, and for the original. |
| `reductions` | These are the steps that were kept, in order. Each has its `edits`, and the node counts `size_before` and `size_after`. |
| `test_count` | This is how often your test was called, including once for the original. |
| `was_stopped` | This says whether you [stopped the search early](#stopping-early). |

It fails with a `StartError` if the original breaks the rules, or your test doesn't say that it fails.

A reduction's first edit is the step itself. If that removes a definition, the later edits *mend* the tree,
by filling or deleting the nodes that used it. They do the same to any node that a hoist has
[misplaced](#surroundings).

The package has two more functions.
- `find_flaw(tree, rules)` says where and how a tree breaks the rules, or returns none if it doesn't.
- `apply(tree, edits)` returns the tree after a reduction's edits, so that you can replay the steps. It
  returns none if an edit names a node that isn't there, has a count of 0, hoists from outside the node that
  it replaces, or wouldn't leave one root.

### How small the result is
Unless the search was stopped, none of these changes makes the result smaller and keeps the failure:
- deleting one subtree
- deleting any run of neighboring siblings, in a slot that holds 32 children or fewer
- deleting any run of up to four neighboring siblings, in a slot that holds more
- hoisting one descendant, or all the children of one slot, and mending what that breaks
- putting a kind's filler, or the slot's own, in place of a larger subtree, where it fits

A smaller tree may still exist. Siblings that aren't neighbors aren't tried together, so a `push` and a
`pop` that can only go as a pair stay if there's something between them that has to.

Only nodes are counted, so a result can have more text than the original. Each node of a filler has up to
100 bytes that were borrowed from your tree, or a text that you gave, however long that is.

## What you supply
### The tree
A `Node` has a `kind`, a `text`, the names that it `defines` and `uses`, and `slots`, which has one list of
children for each of its kind's slots. Every name that's used needs a definition, so leave built-in names
out of `uses`.

### The rules
`Rules.new(roots, kinds)` takes the kinds that the root may have, and a `Kind` for each kind of node. It
fails with a `RulesError` if they have a mistake. A `Kind` has a `name`, and any of these fields.

| Field | Meaning |
|-|-|
| `slots` | Each is `Slot.one`, `Slot.optional` or `Slot.many`, with the kinds that it accepts. For other counts, write `Slot { name, accepts, min, max }`. A slot can also open and close [surroundings](#surroundings), and have [its own filler](#a-slots-own-filler). |
| `is_scope` | Names that are defined below such a node are hidden outside it. Its own names count as outside. With no scopes, every name is global. |
| `reach` | The names that such a node defines can be used in the `:whole_scope`, which is the default, or only `:after_node`. |
| `filler_text` | A filler of this kind has this text, which may be any length. Without it, the filler borrows the shortest text among your tree's nodes of that kind that have no names. A text of more than 100 bytes is never borrowed. With no text from either, the kind has no filler. |
| `needs`, `bans` | These list the [surroundings](#surroundings) that such a node has to be inside, and those that it can't be. |

You don't write the fillers. The package works them out from the slots and those texts.

### The test
Your test returns `:passed`, `:failed(text)` or `:stop`. A candidate is kept only if its text equals the
original's, so leave line numbers and addresses out of it. If the test itself fails or panics, so does
`shrink`, and the progress is lost. So in a long run, have the test catch its failures and answer `:stop`.

## Stopping early
To limit the number of tests, have your test answer `:stop`. The search then returns the smallest tree so far.

To set a deadline, pass a *stop check*. The test can't keep a deadline itself, since the search may go a long
time without calling it. In the program above, the call of `shrink` would become:
```stet
deadline = Clock.monotonic() + 30s
shrunk = treeshrink.shrink(original, rules, run, should_stop: () => Clock.monotonic() >= deadline)
```
The original is checked and tested first. After that, the check is asked before each candidate is built,
even one that turns out to be a repeat or can't be mended. It's also asked during a long look for the next
candidate, and while the fillers of large rules are worked out. A yes ends the search as `:stop` does, and
asking isn't counted in `test_count`. The check can't fail, so have it catch any failure and choose an answer.

## Surroundings
A surrounding says where a node may stand, such as that `break` belongs in a loop. It's any name that you
choose, and has nothing to do with defined names or scopes. A slot `opens` or `closes` it, and a kind
`needs` or `bans` it.

```stet
import local/treeshrink { Kind, Node, Outcome, Rules, Slot }

fn block(kind: Str, body: [Node]) -> Node { Node { kind, slots: [copy body] } }

// The bug needs an `if` that has a call and then one more statement.
fn run(node: Node) -> Outcome {
  [body] = node.slots else return :passed
  is_bug = node.kind == "if" and body is [first, _] and first.kind == "call"
  if is_bug or body.any(child => run(child) != :passed) { :failed("crash") } else { :passed }
}

fn main() {
  statements: List<Text> = ["break", "return", "import", "pass", "call", "if", "while", "def"]
  loop_body = Slot.many("body", statements, min: 1, opens: ["loop"])

  // A `break` can't reach a loop that's outside its function.
  function_body = Slot.many("body", statements, min: 1, opens: ["function"], closes: ["loop"])
  kinds = [
    Kind { name: "module", slots: [Slot.many("body", statements)] },
    Kind { name: "if", slots: [Slot.many("body", statements, min: 1)] },
    Kind { name: "while", slots: [loop_body] },
    Kind { name: "def", slots: [function_body] },
    Kind { name: "break", needs: ["loop"] },
    Kind { name: "return", needs: ["function"] },
    Kind { name: "import", bans: ["function"] },
    Kind { name: "pass", filler_text: "" },
    Kind { name: "call" },
  ]

  // module[while[if[call break]]]
  branch = block("if", [Node { kind: "call" }, Node { kind: "break" }])
  original = block("module", [block("while", [branch])])

  shrunk = treeshrink.shrink(original, Rules.new(["module"], kinds), tree => run(tree))
  for change in shrunk.reductions[0].edits { Console.print("{change}") }
}
```
That leaves `module[if[call pass]]`. The loop goes, and the same reduction mends the `break` that needed it:
```
hoist /0.0/0.0 to /0.0
fill /0.0/0.1 with pass
```
- A node is inside a surrounding if the nearest slot above it that opens or closes it opens it. The slot
  that holds the node counts, and its own slots don't, so to keep links out of links, have the link's slot
  open "link" and its kind ban it. The root is inside none.
- A node is misplaced if it's outside a surrounding that its kind needs, or inside one that it bans.
  `find_flaw` gives its path, and the reason `:outside_needed(kind, surrounding)` or
  `:inside_banned(kind, surrounding)`. A broken slot rule or a dangling name is reported first.
- A filler is the smallest that fits its place. What its own slots open and close counts, so
  `while[break]` fits anywhere.
- `Rules.new` refuses a surrounding that a slot has `:opened_and_closed`, that a kind has
  `:needed_and_banned`, or that's named but `:never_opened`.

## A slot's own filler
A kind has one filler text everywhere, which can leave `0 = 7` where you'd have written `_ = 7`. If a slot
wants something particular, give it a `filler`, as a kind and a text.

```stet
import local/treeshrink { Kind, Node, OwnFiller, Rules, Slot }

fn number(text: Str) -> Node { Node { kind: "number", text } }

fn main() {
  terms: List<Text> = ["number", "name", "pair"]
  target = Slot.one("target", terms, filler: OwnFiller { kind: "name", text: "_" })
  rules = Rules.new(["assign"], [
    Kind { name: "assign", slots: [target, Slot.one("value", terms)] },
    Kind { name: "pair", slots: [Slot.one("left", terms), Slot.one("right", terms)] },
    Kind { name: "number", filler_text: "0" },
    Kind { name: "name" },
  ])

  // (1, 2) = 7
  pair = Node { kind: "pair", slots: [[number("1")], [number("2")]] }
  original = Node { kind: "assign", slots: [[pair], [number("7")]] }

  shrunk = treeshrink.shrink(original, rules, tree => {
    if tree.slots[1][0].text == "7" { :failed("crash") } else { :passed }
  })

  Console.print("{shrunk.tree.slots[0][0].text} = {shrunk.tree.slots[1][0].text}")
}
```
That prints `_ = 7`.
- The filler is a single node, with no names and nothing in its slots. Its text may be any length, and
  its kind needn't have a `filler_text`, or occur in your tree.
- It's the slot's first choice for replacing a larger subtree, for mending, and inside a larger filler.
  It's passed over wherever it would be [misplaced](#surroundings).
- If it loses the failure in place of a subtree, the other fillers are still tried there, including the
  usual one of its kind. So the result can still be `0 = 7`.
- Mending and larger fillers have just one try, so **an own filler can leave a larger result than having
  none.** If your test passes any tree with a `_`, then `x = 1; x = 7` stays as it is, where without the own
  filler it would become `0 = 7`.
- It's put in no other slot, and lends its text to no other filler. Once it's in the tree it's a node like
  any other, which a hoist may move.
- `Rules.new` fails with `:filler_not_accepted` if the slot doesn't accept the filler's kind, and with
  `:filler_needs_children` if that kind has a slot that can't be empty. Each gives the filler's kind, the
  kind that has the slot, and the slot. Any other mistake in the rules is reported first.

## What it costs
Each candidate takes time in proportion to the tree, which is a few milliseconds at 5,000 nodes, on top of
your test. **Finding a dozen nodes among 5,000 to 20,000 usually takes 60 to 850 tests.** The times below
were measured with a test that answers at once.

### By the shape of the tree
| Shape | What to expect | Measured |
|-|-|-|
| Many uses of one name | It takes no more tests than usual. Each edit has its whole path, so a reduction that mends many deep nodes is large, and costs what it holds. | A sum of 10,000 uses took 600 tests, 2.5 s and 35 MB. |
| Items that can only go in runs | It takes more tests than usual. | Stack code of 5,000 instructions came down to two in 1,500 to 1,900 tests, and under a second. |
| Many equal siblings | Equal neighbors are only tried once, but any change inside an item is tried on each of them. | Finding that an overflow needs 8,193 of 10,000 leaves took 30 tests and 0.1 s. |
| Siblings that all have to stay | The search tries runs of them before it ends. | A slot of 32 takes about 530 tests, and a larger one a little over four for each child. |
| A chain that can only go from one end | It takes a few tests for each item. Expect more than eight if there are only a few dozen, if many parts that have to stay are mixed in, or if the items differ a lot in size, since large parts go first. | Straight-line code with 2,496 steps took 5,100 tests and 10 s. A list of 998 numbered items took 1,000 or 2,000, depending on the end. |
| A chain of names that has to stay | It takes a test for each link, and the rest of the chain is mended for each. | A chain of 5,000 links took over a minute. |
| A deep tree with a shallow result | It takes no more tests than usual. | A `break` under 50,000 nested `if`s came down to `while[break]` in about 2 s. |
| A very deep result | Before it ends, the search tries every hoist that gives a different tree, which can be the result's size times its depth. Such a tree often has its final size after a few reductions, so set a limit on tests. | A bug that needs 300 levels took 45,000 tests, and one that needs 1,000 can take hundreds of thousands. |

### By the number of surroundings
Fillers are worked out once, before the first candidate, for each combination of surroundings that the slots
can lead to. That's meant for a handful, since each one that can be nested freely doubles the work. A long
`filler_text` adds to the time for each combination. A deadline that comes first gives you back the original.

| Surroundings that nest freely, with 52 kinds | Time before the first candidate |
|-|-|
| 8 | Under 0.1 s |
| 12 | 0.2 to 0.9 s |
| 18 | 20 to 70 s, and up to 1.4 GB |

### Other limits
- **A deadline can be overrun** by one call of your test and the building of one candidate, since a stop
  check can interrupt neither. Apart from the test, the longest wait between checks was 0.02 s where a
  candidate had to mend a use at each of 10,000 levels, and 0.3 s at 100,000.
- **Freeing the fillers after a stop** took up to 0.25 s with eighteen surroundings. With more, it can take
  about 1.5% of the time that was spent on them.
- **Depth is limited by the stack,** since trees are walked by recursion. One that's 100,000 levels deep
  works, but one of 120,000 exhausted the stack and panicked, before the first candidate.

## What's proved
These hold for any tree, rules, test and stop check. None of them says that the tree gets any smaller, or
how much time or memory a search takes. [proved.stet](proved.stet) has the claims about calls of your test
and your check.

**Your test and your stop check**
- The test only sees well-formed trees, and the result is one. They obey the slot rules, and have no
  dangling names or misplaced nodes. A use may end up with a different definition of the same name.
- Each candidate is checked by `find_flaw` first, which accepts exactly the well-formed trees. It goes by
  just the rules that you gave `Rules.new`.
- The test never sees the same tree twice. `test_count` is the number of its calls.
- The stop check isn't asked until the original has failed the test. After that it's asked, and has to say
  no, before each candidate is built.
- Once either has said to stop, neither is called again. `was_stopped` says whether one did.

**The result**
- A well-formed tree that fails the test is never refused.
- The test gave the same failure text for the original, for the tree after every reduction, and for the
  result.
- Each reduction leaves fewer nodes, and reports the true counts.
- Making the reductions' edits in order on the original gives the result. A deletion removes one or more
  neighboring siblings, a hoist replaces a node with descendants of its own, a fill replaces one node, and
  nothing else changes. `apply` does exactly that, and returns none for an edit that it can't make.
  [src/editing.stet](src/editing.stet) defines the edits.

**Fillers**

The proofs cover how fillers are worked out. It's only tested that the right one is then used, whether to
replace a subtree, to mend, or inside a larger filler. That includes trying a slot's own filler first, and
putting it in no other slot.
- A kind's filler has no names, obeys the slot rules and fits the surroundings of its place.
- It's as small as any such subtree that can be built from slots' own fillers, and from kinds that have a
  `filler_text` or a text of at most 100 bytes to borrow. If one can be built that's no larger than the
  original, the kind has a filler.
- It has no borrowed text of more than 100 bytes. Each of its nodes has its kind's `filler_text` if you gave
  one, unless it's a slot's own filler. That a borrowed text is the shortest of its kind is only tested.
- A slot's own filler is available wherever it fits. It's one node with the kind and text that you gave,
  no names and nothing in its slots.
- `Rules.new` never accepts an own filler whose slot doesn't accept its kind, or whose kind needs children.

**Ending and panics**
- The search ends, if each call of your test and your check does. `apply` and `find_flaw` end too.
- None of the three panics, unless your test or your check does, the tree is too deep for the stack, or
  memory runs out. That no count of nodes or of refused candidates passes 2^56 is checked at run time.

`stet add` still counts the package's run-time checks and loops, since it doesn't read claims.
`stet prove deps` proves the claims in your own project.

## What's only tested
No proof says that the search makes progress, so these rest on tests. Random rules, trees and erratic
tests are compared with a plain model in tests/, which has its own edits, fillers and mending. The
drawn rules are tried with up to three surroundings and with none, and with own fillers and without.
- Unless the search was stopped, it tested each of the changes under
  [How small the result is](#how-small-the-result-is), wherever that keeps to the slot rules and can be
  mended. Drawn slots are small, so the limits on runs are checked on plain blocks of up to 37 children,
  and by examples. All this also relies on SHA-256, since a tree whose hash has been seen is skipped.
- Large parts go first. Up to the first reduction, no part is tried until each larger subtree has been
  deleted, and replaced by its slot's own filler and its smallest. After it, no step takes a small part
  while a larger one could just be deleted. That's checked on trees with no uses, up to the first hoist
  of several siblings, and on trees full of uses whose slots have no limits.
- Each step mends its dangling uses and misplaced nodes as NOTES.md says, and uses the model's fillers,
  texts and ties.
- A stop check that never says yes changes nothing. One that does gives the start of the same search,
  with the smallest failing tree that the test has seen.
- A chain of 60 to 90 items that can only go from one end takes at most eight tests for each, with items of
  up to three sizes, a few parts among them that have to stay, and groups around them.
- In a slot that repeats itself, at most three candidates are built for each one that's tested.
- A dangling name is reported at its first use, and a misplaced node is the first in the tree.

Examples alone cover where a broken slot rule is said to be, which sort of flaw comes first, which rules
`Rules.new` refuses, the messages, and that an own filler is tried in a subtree's place before the others.

The Stet scripts in test/ run the hardest shapes at full size, and limit the tests or the time that each
takes. test/growth.py limits how fast the work and the memory between tests and between stop checks grow,
on chains of names, nested scopes, stray uses and breaks, and trees that repeat themselves.
test/deadline.stet and test/many_surroundings.stet check a deadline by the real clock.
slow/nothing_can_go.stet, which is run by hand, limits the tests for a slot of 5,000 that all have to stay.
The languages and helpers that the tests and the scripts share are in tests/support/.
