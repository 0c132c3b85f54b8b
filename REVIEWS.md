# Reviews

## 2027-01-07, at 07f8989
I found no wrong answer, and two inputs that take minutes where seconds would do. Both are larger than
SPEC.md's 5,000 nodes. README.md hints at each under "What it costs", but not at how bad it gets.

**What I tried,** from an optimized caller that isn't committed:
- 18,000 drawn searches against a separate model, with own fillers, surroundings, scopes, ties, repeated
  entries in the rules and erratic tests. Every tree shown was a well-formed, rightly mended candidate,
  none came twice, each run replayed, and no result had an untried step left.
- 2,500 drawn searches without own fillers, before this ticket and after. The trees, their order and the
  reductions were the same.
- Three real Python modules of 4,600 to 8,400 nodes, each with three draws of a dozen nodes that matter.
  Each took under 0.5 s and 740 to 910 tests.
- The new errors in the rules, 100,000 siblings, 100,000 nested scopes, chains of definitions, and the gaps
  that README.md and NOTES.md name.

### Bugs
**1. A deep tree that uses one name at each level takes minutes and gigabytes, and overruns a deadline.**
- Input: `let x = 1 in 1 + x + x + … + x`, with 20,000 `x`s (40,004 nodes). The kinds are `num`, whose
  filler text is "0", `var`, `add` (two slots of one, nested to the left), `let` (a scope, with a `bind` and
  a body) and `bind` (one value, defines "x", `:after_node`). The root and the slots for terms accept all
  but `bind`. Each `var` uses "x" and has a text of its own. The test fails while the twelve `var`s
  numbered `i * n / 12 + 7` are there.
- Right answer: 26 nodes, in seconds and in memory that's in proportion to the tree. The same tree
  without its `uses` takes as many tests and 8 s, and README.md says that 100,000 levels work.
- What it did: the right tree, but twice the depth takes four times the time and memory. At 20,000, a
  deadline could be 17 s late, where the longest wait that README.md gives is 0.7 s. I didn't go deeper. At
  this rate 50,000 would need about 48 GB, against rule 10 of NOTES.md.

| `x`s | Tests | Time | Peak memory | Longest wait for the stop check | Without `uses` |
|-|-|-|-|-|-|
| 2,500 | 708 | 2.8 s | 130 MB | 0.2 s | 0.8 s, 16 MB |
| 5,000 | 660 | 11 s | 495 MB | 0.9 s | 1.8 s, 18 MB |
| 10,000 | 596 | 46 s | 1.9 GB | 4 s | 3.2 s, 34 MB |
| 20,000 | 720 | 209 s | 7.7 GB | 17 s | 8.4 s, 62 MB |

**2. A long list of equal items takes minutes to run a few dozen tests.**
- Input: a root whose one `Slot.many` holds 20,000 equal leaves. The test fails while there are more than
  16,384 of them, as it would for a buffer that overflows.
- Right answer: 16,385 leaves, in a second or so, since it only takes 32 tests and each is instant.
- What it did: the right tree after 32 tests, in 380 s. It asked the stop check 135,187 times. With 5,000
  leaves and a limit of 4,096 it took 28 tests and 20 s, and with 2,500 and 2,048 it took 26 and 4.6 s.

### Known gaps that could hurt, for the owner to decide
- **An own filler can leave a larger result than having none.** Take the ticket's rules. If the test passes
  any tree with a `_`, then `x = 1; x = 7` stays at 7 nodes, where it would become `0 = 7`. That's the open
  question in NOTES.md. It goes for larger fillers too: if the test fails only on `x = (3, 4)` and `0 = 0`,
  the tree stays at 6 nodes, where it would have 4.
- **A bug that needs depth, such as a recursion limit of 1,000, takes too many tests for a real one.** Objects
  and arrays nested 4,800 deep took 112,894 tests. `1 + 2 + … + 2500` wasn't done after 259,000. Both had
  reached their final size within eight reductions, so a limit on tests would lose nothing here.
- **A long chain that has to stay is slow.** With 5,000 instructions that each use the one before, no filler,
  and a test that needs the last, it took 5,001 instant tests and 99 s.
- **Many surroundings overrun a deadline, even on a tree of three nodes.** With 27 kinds and 16 surroundings
  that nest freely, a deadline of 1 s came back after 11 s and 1.1 GB, with nothing reduced.
- **A tree 125,000 levels deep panics,** as README.md says, and isn't refused with a `StartError`.

## 2027-01-07, at 4bd9cdf
A second look at the same code, where the review above didn't go. I found no wrong answer, and two more
inputs that take minutes or hours where seconds would do. Both have about 5,000 nodes, of which a dozen
matter, as in SPEC.md. README.md warns of neither.

**What I tried,** from an optimized caller in a fresh project that got the package by `stet add`. It isn't
committed. Up to four runs shared the machine, so the times are rough.
- Tests that reject mended candidates, items that depend on the one before, and nodes with large texts.
  Those gave the bugs below.
- 600 drawn slots of 30 or more brackets and other items, with a `min`. In 388 the result had more than 32
  children. No run of rule 7 could still go, each search replayed, and shrinking its result changed nothing.
- A search inside another's test, four searches at once whose tests wait, a test that fails, odd and repeated
  texts, and one definition with 5,000 uses in a slot. All were right.
- A depth of 100,000 inside tasks, with scopes and with a surrounding, rules of 400 kinds, and a ladder of 300
  kinds that each need the next. Each took under a second.
- README.md's three programs, which print what it says.

### Bugs
**1. A chain of statements that doesn't matter, but can only go from its end, takes hundreds of thousands of tests.**
- Input: straight-line code, `v0 = input; v1 = op v0; v2 = op v1; …`, with 2,496 `op`s. After each 208th is
  one more `input`, which defines a name that nothing uses (5,006 nodes). The root's one `Slot.many` accepts
  `input` and `op`, which both define `:after_node`. An `op` has one slot, for a `number` or a `var` that uses
  the name before. The filler text of `number` is "0". The test fails with "type error" if any operand is a
  `number`, as a typed compiler would. Otherwise it fails with "crash" while the twelve extra `input`s are there.
- Right answer: 13 nodes, in seconds. README.md says that a dozen nodes among 5,000 took 60 to 800 tests. This
  same tree and test take 95 tests and 0.06 s if `number` has no filler text, and 271 tests if the test lets a
  `number` pass.
- What it did: when I stopped it after 8 minutes and 180,320 instant tests, 4,704 of the 5,006 nodes were left.
  Smaller ones reach the right tree, but twice the chain takes four times the tests. At that rate this one needs
  about two million, which is over three weeks if a real test takes a second.
- It needs no names. Take leaves numbered from 0 and then a `bug`, and a test that fails in another way if a
  number is skipped. With 998 numbered leaves, it took 496,043 tests and 62 s to leave just the `bug`.

| `op`s | Extra `input`s | Nodes | Tests | Time | Nodes left |
|-|-|-|-|-|-|
| 250 | 1, at the end | 503 | 31,380 | 4 s | 2 |
| 498 | 1, at the end | 999 | 124,142 | 38 s | 2 |
| 600 | 12 | 1,214 | 116,817 | 44 s | 13 |
| 2,496 | 12 | 5,006 | 180,320 | stopped at 480 s | 4,704 |

**2. One embedded picture turns a 1 MB document into candidates of nearly 1 GB.**
- Input: a `document` whose one `Slot.many` has 1,000 `paragraph`s and then 1,000 `note`s (5,002 nodes). Both
  kinds have one `Slot.many`, which accepts the leaves `image`, `ref` and `text`, in that order. Each note defines
  a name and holds a `text`. Each paragraph holds a `text` and a `ref` that uses its own note's name. The first
  paragraph also holds the only `image`, whose text is 1 MB, as a data URI would be. Only `text` has a filler
  text, "x". The test fails while the texts of the twelve paragraphs numbered `i * 1000 / 12 + 7` are there.
- Right answer: 25 nodes, in a moment, without showing the test anything far larger than the original. With
  `text` listed first in those slots, it takes as many tests, 0.2 s, and no candidate is larger than the original.
- What it did: the right tree after 314 tests, in 75 s and 3.7 GB. The test was shown a tree with 977 MB of
  text, and 52 GB in all, which a real test would have to write out and render. The longest wait for the stop
  check was 2.8 s. With a picture of 100 KB, it took 8 s and 390 MB.

### Known gaps that could hurt, for the owner to decide
- **The result can have far more text than the original.** Only nodes are counted, and a borrowed text may be of
  any size. Take bug 2 with a picture of 100 KB, and a test that also needs a second child in each of the twelve
  paragraphs. A document of 116 KB with one picture came back as 1.2 MB with twelve, where an "x" would do.
- **A large text also makes surroundings costly.** With 50 kinds that each need a child, eight surroundings that
  nest freely, and one `image` of 100 KB that's the first leaf in each slot's list, a search of 28 tests took
  2.4 GB. With 100 kinds and no large text it took 27 MB. README.md gives eight surroundings as cheap.
