// Times a search by the real clock, prints what it took, and judges it. This is for the scripts.
import treeshrink { Node, Outcome, Rules, Shrunk }

// A search is stopped once it goes over either of these.
pub data Limits { tests: Size? = none, time: Duration? = none }

pub data Timed {
  shrunk: Shrunk,
  limits: Limits,
  taken: Duration,

  // The longest that the stop check was left unasked, from the call of `shrink` to its return.
  longest_wait: Duration,
}

pub fn timed(
  name: Str,
  original: Node,
  rules: Rules,
  limits: Limits,
  test: fn(Node) -> Outcome,
) -> Timed {
  start = Clock.monotonic()
  var calls = 0, asked_at = start, longest_wait = 0s
  shrunk = treeshrink.shrink(
    original,
    rules,
    root => {
      calls += 1
      if limits.tests is some(most) and calls > most { :stop } else { test(root) }
    },
    should_stop: () => {
      before = replace(edit asked_at, Clock.monotonic())
      longest_wait = max(longest_wait, asked_at - before)
      limits.time is some(most) and asked_at - start >= most
    },
  )

  end = Clock.monotonic()
  longest_wait = max(longest_wait, end - asked_at)
  sizes = "{original.size()} -> {shrunk.tree.size()} nodes"
  tests = "{shrunk.test_count} tests{if shrunk.was_stopped { ", stopped" } else { "" }}"
  Console.print("{name}: {sizes}, {tests}, {end - start}, longest wait {longest_wait}")
  Timed { shrunk, limits, taken: end - start, longest_wait }
}

// Whether the search ran to its end within its limits, and left this tree.
pub fn Timed.leaves(self, expected: Node) -> Bool { @has_finished() and @shrunk.tree == expected }

// The same, where several trees of one size would be right.
pub fn Timed.leaves_nodes(self, count: Size) -> Bool {
  @has_finished() and @shrunk.tree.size() == count
}

fn Timed.has_finished(self) -> Bool { not @shrunk.was_stopped and @keeps_limits(grace: 0s) }

// Whether the search kept to its limit on tests, and was less than `grace` over its time.
pub fn Timed.keeps_limits(self, grace: Duration) -> Bool {
  not (@limits.tests is some(tests) and @shrunk.test_count > tests)
    and not (@limits.time is some(time) and @taken >= time + grace)
}

pub fn exit_code(results: [Bool]) -> u8 { u8(results.has(false)) }
