// This file is only here for its proofs, and the package's users can't import it.
//
// A function that takes a closure is proved for the closures that it's given. So this one gives
// `shrink` a test that may answer anything, change its mind, or fail.
import ./treeshrink { Node, Outcome, Rules, Shrunk }

pub data Broken {}

pub port AnyTest {
  run(root: Node) -> Outcome fails Broken
}

pub fn shrink_with_any_test(original: Node, rules: Rules) -> Shrunk {
  // The claims on `shrink` are about the helper that calls the test. This one is about the test's
  // own calls.
  claim before AnyTest.run(shown) { treeshrink.is_well_formed(shown, rules) }

  treeshrink.shrink(original, rules, root => AnyTest.run(root))
}
