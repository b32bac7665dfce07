import system { FakeLog, FakeStdout }

const readme: Str = embed "../README.md"
const source: Str = embed "revoking.stet"

test "README.md's first example is this one, and prints what README.md says that it does" {
  var stdout = FakeStdout.new()
  code = with Console = edit stdout, Log = FakeLog.new() { main() }
  printed = stdout.out.utf8_lossy()
  expect code == 0 and printed == "driver has the page: false\na borrower wrote: true\n"

  // Every other part is a block of code.
  parts = readme.split_text("```").list()
  expect parts[1] == "stet\n" + source.replace("import mapdb", "import kernel/mapdb")
  expect parts[3] == "text\n" + printed
}
