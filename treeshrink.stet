// Shrinks a failing document or syntax tree to a small one that fails in the same way.

pub module

import ./src/editing
import ./src/edits
import ./src/fillers { work_out }
import ./src/fingerprint
import ./src/flaws
import ./src/grammar
import ./src/mending { Candidate }
import ./src/names
import ./src/placing
import ./src/plan { Plan }
import ./src/scoping
import ./src/slots
import ./src/surroundings
import ./src/tree { node_count }

pub type Node = tree.Node
pub type Step = tree.Step
pub type Slot = grammar.Slot
pub type OwnFiller = grammar.OwnFiller
pub type Kind = grammar.Kind
pub type Reach = grammar.Reach
pub type Rules = grammar.Rules
pub type RulesError = grammar.RulesError
pub type Edit = edits.Edit
pub type Flaw = flaws.Flaw
pub type Reason = flaws.Reason

// What the test says about a tree.
pub type Outcome =
  | passed
  | failed(Text)  // Two trees fail in the same way if their texts are equal.
  | stop          // Ends the search, which returns the smallest tree so far.

// One accepted step, with the tree's node count before it and after it. The first edit is the step
// itself, and any others get rid of the uses of names that it left undefined, and the nodes that it
// left misplaced.
pub data Reduction { edits: List<Edit>, size_before: Int, size_after: Int }

pub data Shrunk {
  tree: Node,
  failure: Text,
  reductions: List<Reduction> = [],

  // How many times the test was called, including once for the original tree.
  test_count: Size = 1,

  // Whether the test or the stop check said to stop, in which case the tree may still have parts
  // that don't matter.
  was_stopped: Bool = false,
}

// Why there's no failing tree to start from.
pub type StartError = malformed(Flaw) | original_passes | stopped_on_original

StartError is Shown {
  fn text(self) -> Text {
    match self {
      :malformed(flaw) => "the tree breaks the rules: {flaw}"
      :original_passes => "the tree doesn't fail the test"
      :stopped_on_original => "the test stopped before it had judged the original tree"
    }
  }
}

// Returns a small tree that fails `test` in the same way as `original`, with the reductions that
// led to it. If the test itself fails, so does this call.
//
// Once the original has been tested, `should_stop` is asked before each candidate is built, even
// one that the test won't see, during a long look for the next, and while fillers are worked out if
// that takes long. A yes ends the search, as the test's `:stop` does.
pub fn shrink<E>(
  original: Node,
  rules: Rules,
  test: fn(Node) -> Outcome fails E,
  should_stop: fn() -> Bool = never_stop,
) -> Shrunk fails StartError | E {
  // The test only sees well-formed trees, and never the same one twice.
  claim before run_test(shown, _) { is_well_formed(shown, rules) }
  claim before run_test(shown, _) {
    every run_test(earlier, _) returned _ { earlier != shown }
  }

  // The test gave the same answer for the result as for the original.
  claim if succeeds {
    run_test(original) returned :failed(result.failure)
      and run_test(result.tree) returned :failed(result.failure)
  }

  // It gave that answer for the tree after each reduction, too.
  claim if succeeds {
    every stage in stages(original, result.reductions) {
      run_test(stage) returned :failed(result.failure)
    }
  }

  claim if succeeds { is_well_formed(result.tree, rules) }

  // The reductions lead from the original to the result, and each one leaves fewer nodes.
  claim if succeeds { replayed(original, result.reductions) == result.tree }
  claim if succeeds { all_shrink(original, result.reductions) }

  // A well-formed tree that fails the test is never refused.
  claim if fails {
    not is_well_formed(original, rules)
      or run_test failed
      or run_test(original) returned :passed
      or run_test(original) returned :stop
  }

  if find_flaw(original, rules) is some(flaw) { fail StartError.malformed(flaw) }
  proof slots.obeying_is_shaped(original, rules.root, rules)
  failure = match run_test(original, test) {
    :failed(how) => how
    :passed => fail StartError.original_passes
    :stop => fail StartError.stopped_on_original
  }

  var best = Shrunk { tree: original, failure }
  var seen = Set.of([fingerprint.of(original)])
  fillers = work_out(original, rules, should_stop) else return Shrunk { ..best, was_stopped: true }
  var plan = Plan(original, rules)
  while plan.next(fillers) is some(turn) {
    // A tree that was tested before would have the same fingerprint now, and so be skipped.
    invariant every run_test(shown, _) returned _ { seen.has(fingerprint.of(shown)) }
    invariant best.test_count == seen.size
    invariant plan.is_for(best.tree, rules) and slots.is_shaped(best.tree, rules)
    invariant replayed(original, best.reductions) == best.tree
    invariant every stage in stages(original, best.reductions) {
      run_test(stage) returned :failed(failure)
    }

    decreases (node_count(best.tree), plan.sweeps_left(), plan.targets_left(), plan.moves_left())

    if should_stop() { return Shrunk { ..best, was_stopped: true } }
    :attempt(change) = turn else continue
    candidate = mending.candidate(best.tree, change, plan.site(), rules, fillers) else continue
    (size_before, size_after) = (best.tree.size(), candidate.tree.size())

    // The plan only proposes. These lines decide what the test sees.
    if size_after >= size_before { continue }
    if find_flaw(candidate.tree, rules) is not none { continue }
    if not seen.add(fingerprint.of(candidate.tree)) { continue }

    best.test_count += 1
    match run_test(candidate.tree, test) {
      :failed(how) if how == failure => {
        changes = candidate.edits(proof_only(best.tree))
        best.reductions.push(Reduction { edits: changes, size_before, size_after })
        Candidate { tree: smaller, site, .. } = take candidate
        plan.accept(smaller, site)
        best.tree = smaller
      }
      :failed(_) | :passed => plan.refuse()
      :stop => return Shrunk { ..best, was_stopped: true }
    }
  }

  best
}

// The stop check of a caller who gives none.
pub fn never_stop() -> Bool { false }

// Every call of the test goes through here, so that claims can refer to it.
fn run_test<E>(root: Node, test: fn(Node) -> Outcome fails E) -> Outcome fails E { test(root) }

spec fn replayed(original: Node, reductions: [Reduction]) -> Node? {
  final = reductions.last() else return original
  editing.after_all(try replayed(original, reductions[..reductions.size - 1]), final.edits)
}

// The original tree, and then the tree after each reduction.
pub spec fn stages(original: Node, reductions: [Reduction]) -> [Node] {
  claim if replayed(original, reductions) is some(end) {
    result.size == reductions.size + 1 and result[reductions.size] == end
  }

  if reductions.is_empty() { return [original] }
  end = replayed(original, reductions) else return []
  stages(original, reductions[..reductions.size - 1]) + [end]
}

// Whether each reduction lowers the node count, and reports the true counts.
spec fn all_shrink(original: Node, reductions: [Reduction]) -> Bool {
  final = reductions.last() else return true
  earlier = reductions[..reductions.size - 1]
  start = replayed(original, earlier) else return false
  end = editing.after_all(start, final.edits) else return false
  all_shrink(original, earlier)
    and node_count(end) < node_count(start)
    and final.size_before == node_count(start)
    and final.size_after == node_count(end)
}

// A tree is well formed if it obeys the slot rules, and has no dangling names or misplaced nodes.
pub spec fn is_well_formed(root: Node, rules: Rules) -> Bool {
  slots.obeys(root, rules.root, rules)
    and scoping.all_defined(root, rules)
    and placing.fits(root, [], rules)
}

// Returns a way in which a tree breaks the rules, or none if it's well formed.
pub fn find_flaw(root: Node, rules: Rules) -> Flaw? {
  claim (result is none) == is_well_formed(root, rules)
  claim terminates
  claim never panics except ["deep recursion"]

  if slots.find_flaw(root, rules.root, rules) is some(found) { return found.flaw() }
  proof slots.obeying_is_shaped(root, rules.root, rules)
  if names.find_flaw(root, rules) is some(found) { return found.flaw() }
  surroundings.find_flaw(root, rules).map(found => found.flaw())
}

// Makes some edits in order, without checking the rules. Returns none if one of them refers to a
// node that isn't there, has a count of 0, hoists from outside the node that it replaces, or
// wouldn't leave exactly one root.
pub fn apply(take root: Node, changes: [Edit]) -> Node? {
  claim result == editing.after_all(old root, changes)
  claim terminates
  claim never panics except ["deep recursion"]

  for at, change in changes {
    invariant editing.after_all(old root, changes[..at]) == root

    root = try edits.edited(root, change)
  }

  root
}
