import system { FakeLog, FakeStdout }

const ending = """
  After 76 tests, this still fails with 'link box has no page':
  document
    section id=s33
      text 'Part 33'
    table
      row
        table
          row
            paragraph
              link to=s33
                text 'see also'

  """

test "5,000 nodes shrink to ten, with the link's section, and without meeting the other bug" {
  var stdout = FakeStdout.new()
  code = with Console = edit stdout, Log = FakeLog.new() { main() }
  expect code == 0
  expect stdout.out.starts_with("5040 -> ") and stdout.out.ends_with(ending)
}

test "a check that says yes the tenth time keeps the first reductions" {
  var asked = 0
  stopped = treeshrink.shrink(bug_report(), document_rules(), render, should_stop: () => {
    asked += 1
    asked == 10
  })

  whole = treeshrink.shrink(bug_report(), document_rules(), render)
  expect asked == 10 and stopped.was_stopped and stopped.test_count <= 10
  expect not stopped.reductions.is_empty() and stopped.reductions.size < whole.reductions.size
  expect stopped.reductions == whole.reductions[..stopped.reductions.size]
}
