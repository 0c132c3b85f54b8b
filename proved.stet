// This file is only here for its proofs, and the package's users can't import it.
//
// A function that takes a closure is proved for the closures that it's given. So this one gives
// `shrink` a test that may answer anything, change its mind, or fail.
import ./src/tree
import ./treeshrink { Node, Outcome, Rules, Shrunk }

pub data Broken {}

pub port AnyTest {
  run(root: Node) -> Outcome fails Broken
}

// The claims on `shrink` are about the helper that calls the test. These are about the test's own
// calls, so they'd also catch a call that went round that helper.
pub fn shrink_with_any_test(original: Node, rules: Rules) -> Shrunk {
  claim before AnyTest.run(shown) { treeshrink.is_well_formed(shown, rules) }

  // No tree is shown twice. The first claim lets the second use what `shrink` proves of its helper.
  claim before AnyTest.run(_) {
    every AnyTest.run(earlier) returned _ { treeshrink.run_test(earlier) returned _ }
  }

  claim before AnyTest.run(shown) {
    every AnyTest.run(earlier) returned _ { earlier != shown }
  }

  // The test gave one answer for the original, for the tree after each reduction and for the
  // result.
  claim if succeeds {
    AnyTest.run(original) returned :failed(result.failure)
      and AnyTest.run(result.tree) returned :failed(result.failure)
  }

  claim if succeeds {
    every stage in treeshrink.stages(original, result.reductions) {
      AnyTest.run(stage) returned :failed(result.failure)
    }
  }

  // It isn't called again once it has said to stop, and the result reports its calls truly.
  claim before AnyTest.run(_) { AnyTest.run never returned :stop }
  claim if succeeds { result.was_stopped == AnyTest.run returned :stop }
  claim if succeeds { result.test_count == AnyTest.run.calls.size }

  // The search ends, and only a tree that's too large for memory or too deep for the stack can make
  // it panic.
  claim terminates
  claim never panics except [tree.add_counts, "deep recursion"]

  treeshrink.shrink(original, rules, root => AnyTest.run(root))
}
