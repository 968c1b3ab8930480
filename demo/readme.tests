import system { FakeLog, FakeStdout }

const page: [u8] = embed "../README.md"
const source: [u8] = embed "readme.stet"

test "README.md shows this example, and just what it prints" {
  var stdout = FakeStdout.new()
  code = with Console = edit stdout, Log = FakeLog.new() { main() }
  expect code == 0

  // A user imports the package by the name that they added it with.
  example = source.utf8_lossy().replace("import circa", "import museum/circa")
  expect page.contains("```stet\n{example}```\n")
  expect page.contains("```text\n{stdout.out.utf8_lossy()}```\n")
}
