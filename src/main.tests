// Runs the real main on a simulated machine. This has the helpers that the tests in src/runs share,
// and the tests of reading and writing, which are main's own work.
import io
import sim
import system { FakeDisk, FakeStdin }
import server/scenarios { CommandResult, run_command, start_command, write_file }
import ./runs/examples { sales_at }
import ./samples { header }

// Runs the tool on a machine where `input` is both standard input and the file sales.csv.
pub fn run_tool(arguments: Str, input: [u8]) -> CommandResult {
  var outcome = CommandResult {}
  scenarios.run(main, autostart: false, files: [("sales.csv", input)], () => {
    outcome =
      run_command(arguments, input: if arguments.contains("sales.csv") { "" } else { input })
  })

  outcome
}

// Every failure but beyond-limits is one line on standard error, and nothing on standard output
// (P7).
pub fn expect_failure(outcome: CommandResult, exit_code: Int, code: Str) {
  expect outcome.exit_code == exit_code and outcome.stdout == ""
  expect outcome.stderr.starts_with(code)
  expect outcome.stderr.count("\n") == 1 and outcome.stderr.ends_with("\n")
}

// Runs the tool on a file that's overwritten just before the tool's nth file operation. Returns
// none if it doesn't make that many.
fn run_overwritten(before: [u8], after: [u8], operation: Int) -> CommandResult? {
  var outcome: CommandResult? = none
  scenarios.run(main, autostart: false, files: [("sales.csv", before)], () => {
    (ended, overwritten) = sim.pause_at_file_operation(
      operation,
      1m,
      () => run_command("--date 2024-01-01 sales.csv"),
      _ => write_file("sales.csv", after),
    )

    if overwritten is not none { outcome = ended }
  })

  outcome
}

// Up to about 25 KB of input, which takes several reads.
type SaleCount = Int where 0 <= it <= 800

test "input that can't be read exits with 3" with scenarios {
  file = each("absent.csv", ".", "''", "'two\nlines'")
  expect_failure(run_tool("--date 2024-01-01 {file}", header), 3, "unreadable")
}

test "output that can't be written exits with 3" with scenarios {
  scenarios.run(main, autostart: false, files: [("sales.csv", header)], () => {
    process = start_command("--date 2024-01-01 sales.csv")
    process.close_output()
    expect process.wait_for_exit(1m) == 3
  })
}

test "a new export that's copied over the file isn't mixed with the old one" with scenarios {
  before = sales_at("2024-01-01", 100_000, [("N", List.filled(200, 100_000))])
  after = sales_at("2024-01-01", 100_000, [("N", List.filled(240, 200_000))])
  outcome = run_overwritten(before, after, each(1..=12)) else return
  if outcome.exit_code == 0 {
    old_line = "N,200,0,200,1.0000,0.00,1.000,low,neutral"
    new_line = "N,240,0,240,2.0000,0.00,1.000,low,neutral"
    expect [old_line, new_line].has(outcome.stdout.lines()[1])
  } else {
    expect_failure(outcome, 3, "unreadable")
  }
}

test "however and whenever the file changes, a run studies one version of it or refuses" (
  count: SaleCount,
  other_count: SaleCount?,
  is_reassessed: Bool,
  lost_bytes: u8?,
) with scenarios {
  // So it may grow, shrink or keep its size, with the old sales or others, and may end mid-line.
  before = sales_at("2024-01-01", 100_000, [("N", List.filled(count, 100_000))])
  assessed = if is_reassessed { 200_000 } else { 100_000 }
  var after =
    sales_at("2024-01-01", 100_000, [("N", List.filled(other_count else count, assessed))])
  after.truncate(max(after.size - (lost_bytes else 0), 0))
  undisturbed = [before, after].map(input => run_tool("--date 2024-01-01 sales.csv", input))

  var operation = 1
  while run_overwritten(before, after, operation) is some(outcome) {
    if not undisturbed.has(outcome) { expect_failure(outcome, 3, "unreadable") }
    operation += 1
  }

  expect operation > 2  // The file was changed after it was opened, too.
}

// A scenario can't redirect standard input from a file, so this calls the reader itself.
test "a file on standard input is refused if it changes"
    with Fs, Disk, FileInfo, FileControl = FakeDisk.new(), Stdin = FakeStdin.new([]) {
  io.save("sales.csv", header)
  Stdin.open_file.answer_next(:ok(io.open("sales.csv").into_handle()))
  expect read_input(none) == header.bytes

  // It grows after the reader's first two looks at it.
  short = io.open("sales.csv").stat()
  io.append_lines("sales.csv", "a,N,2024-01-01,1,1\n")
  Stdin.open_file.answer_next(:ok(io.open("sales.csv").into_handle()))
  for _ in 0..2 { Disk.stat_file.answer_next(:ok(short)) }
  expect read_input(none) fails io.Error { reason: :changed, .. }
}
