import system { FakeLog, FakeStdout }

const ending = """
  After 75 tests, this still fails with 'link box has no page':
  document
    section id=s33
      text 'Part 33'
    table
      row
        table
          row
            paragraph
              link to=s33
                text 'see also'

  """

test "5,000 nodes shrink to ten, with the link's section, and without meeting the other bug" {
  var stdout = FakeStdout.new()
  code = with Console = edit stdout, Log = FakeLog.new() { main() }
  expect code == 0
  expect stdout.out.starts_with("5040 -> ") and stdout.out.ends_with(ending)
}
