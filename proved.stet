// This file is only here for its proofs, and the package's users can't import it.
//
// A function that takes a closure is proved for the closures that it's given. So this one gives
// `shrink` a test that may answer anything, change its mind, or fail, and a stop check that may say
// yes at any time.
import ./src/mending
import ./src/tree
import ./treeshrink { Node, Outcome, Rules, Shrunk }

pub data Broken {}

pub port AnyTest {
  run(root: Node) -> Outcome fails Broken
}

pub port AnyCheck {
  should_stop() -> Bool
}

spec fn was_told_to_stop() -> Bool {
  AnyTest.run returned :stop or AnyCheck.should_stop returned true
}

// The claims on `shrink` are about the helper that calls the test. These are about the test's own
// calls, so they'd also catch a call that went round that helper.
pub fn shrink_with_any_test(original: Node, rules: Rules) -> Shrunk {
  claim before AnyTest.run(shown) { treeshrink.is_well_formed(shown, rules) }

  // No tree is shown twice. The first claim lets the second use what `shrink` proves of its helper.
  claim before AnyTest.run(_) {
    every AnyTest.run(earlier) returned _ { treeshrink.run_test(earlier) returned _ }
  }

  claim before AnyTest.run(shown) {
    every AnyTest.run(earlier) returned _ { earlier != shown }
  }

  // The test gave one answer for the original, for the tree after each reduction and for the
  // result.
  claim if succeeds {
    AnyTest.run(original) returned :failed(result.failure)
      and AnyTest.run(result.tree) returned :failed(result.failure)
  }

  claim if succeeds {
    every stage in treeshrink.stages(original, result.reductions) {
      AnyTest.run(stage) returned :failed(result.failure)
    }
  }

  // The check isn't asked until the original has been tested. Then no candidate is built unless the
  // check has been asked since the one before, whatever became of that.
  claim before AnyCheck.should_stop() { AnyTest.run(original) returned :failed(_) }
  claim before mending.candidate {
    AnyCheck.should_stop returned false
      and not was_told_to_stop()
      and after mending.candidate returned _ { AnyCheck.should_stop returned false }
  }

  // Neither is called again once one has said to stop, and the result reports their calls truly.
  claim before AnyTest.run(_) { not was_told_to_stop() }
  claim before AnyCheck.should_stop() { not was_told_to_stop() }
  claim if succeeds { result.was_stopped == was_told_to_stop() }
  claim if succeeds { result.test_count == AnyTest.run.calls.size }

  // The search ends, and only a count of nodes or refusals that passes 2^56, or a tree that's too
  // deep for the stack, can make it panic.
  claim terminates
  claim never panics except [tree.add_counts, "deep recursion"]

  treeshrink.shrink(original, rules, root => AnyTest.run(root), () => AnyCheck.should_stop())
}
