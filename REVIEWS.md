# Reviews

## 2027-01-07, at 07f8989
I found no wrong answer, and two inputs that take minutes where seconds would do. Both are larger than
SPEC.md's 5,000 nodes. README.md hints at each under "What it costs", but not at how bad it gets.

**What I tried,** from an optimized caller that isn't committed:
- 18,000 drawn searches against a separate model, with own fillers, surroundings, scopes, ties, repeated
  entries in the rules and erratic tests. Every tree shown was a well-formed, rightly mended candidate,
  none came twice, each run replayed, and no result had an untried step left.
- 2,500 drawn searches without own fillers, before this ticket and after. The trees, their order and the
  reductions were the same.
- Three real Python modules of 4,600 to 8,400 nodes, each with three draws of a dozen nodes that matter.
  Each took under 0.5 s and 740 to 910 tests.
- The new errors in the rules, 100,000 siblings, 100,000 nested scopes, chains of definitions, and the gaps
  that README.md and NOTES.md name.

### Bugs
**1. A deep tree that uses one name at each level takes minutes and gigabytes, and overruns a deadline.**
- Input: `let x = 1 in 1 + x + x + … + x`, with 20,000 `x`s (40,004 nodes). The kinds are `num`, whose
  filler text is "0", `var`, `add` (two slots of one, nested to the left), `let` (a scope, with a `bind` and
  a body) and `bind` (one value, defines "x", `:after_node`). The root and the slots for terms accept all
  but `bind`. Each `var` uses "x" and has a text of its own. The test fails while the twelve `var`s
  numbered `i * n / 12 + 7` are there.
- Right answer: 26 nodes, in seconds and in memory that's in proportion to the tree. The same tree
  without its `uses` takes as many tests and 8 s, and README.md says that 100,000 levels work.
- What it did: the right tree, but twice the depth takes four times the time and memory. At 20,000, a
  deadline could be 17 s late, where the longest wait that README.md gives is 0.7 s. I didn't go deeper. At
  this rate 50,000 would need about 48 GB, against rule 10 of NOTES.md.

| `x`s | Tests | Time | Peak memory | Longest wait for the stop check | Without `uses` |
|-|-|-|-|-|-|
| 2,500 | 708 | 2.8 s | 130 MB | 0.2 s | 0.8 s, 16 MB |
| 5,000 | 660 | 11 s | 495 MB | 0.9 s | 1.8 s, 18 MB |
| 10,000 | 596 | 46 s | 1.9 GB | 4 s | 3.2 s, 34 MB |
| 20,000 | 720 | 209 s | 7.7 GB | 17 s | 8.4 s, 62 MB |

**2. A long list of equal items takes minutes to run a few dozen tests.**
- Input: a root whose one `Slot.many` holds 20,000 equal leaves. The test fails while there are more than
  16,384 of them, as it would for a buffer that overflows.
- Right answer: 16,385 leaves, in a second or so, since it only takes 32 tests and each is instant.
- What it did: the right tree after 32 tests, in 380 s. It asked the stop check 135,187 times. With 5,000
  leaves and a limit of 4,096 it took 28 tests and 20 s, and with 2,500 and 2,048 it took 26 and 4.6 s.

### Known gaps that could hurt, for the owner to decide
- **An own filler can leave a larger result than having none.** Take the ticket's rules. If the test passes
  any tree with a `_`, then `x = 1; x = 7` stays at 7 nodes, where it would become `0 = 7`. That's the open
  question in NOTES.md. It goes for larger fillers too: if the test fails only on `x = (3, 4)` and `0 = 0`,
  the tree stays at 6 nodes, where it would have 4.
- **A bug that needs depth, such as a recursion limit of 1,000, takes too many tests for a real one.** Objects
  and arrays nested 4,800 deep took 112,894 tests. `1 + 2 + … + 2500` wasn't done after 259,000. Both had
  reached their final size within eight reductions, so a limit on tests would lose nothing here.
- **A long chain that has to stay is slow.** With 5,000 instructions that each use the one before, no filler,
  and a test that needs the last, it took 5,001 instant tests and 99 s.
- **Many surroundings overrun a deadline, even on a tree of three nodes.** With 27 kinds and 16 surroundings
  that nest freely, a deadline of 1 s came back after 11 s and 1.1 GB, with nothing reduced.
- **A tree 125,000 levels deep panics,** as README.md says, and isn't refused with a `StartError`.
