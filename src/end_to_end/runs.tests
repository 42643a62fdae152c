// Runs the command, and reads the tables that it prints.
import server/scenarios { CommandResult, run_command }

pub fn run_on(report_date: Str, options: Str = "") -> CommandResult {
  run_command("V1 --date {report_date} {options}")
}

// Returns the lines below the heading of one of the report's parts, which blank lines divide. The
// piers' table is part 1. Each line has just one space between its words.
pub fn part_of(run: CommandResult, at: Int) -> List<Text> {
  part = run.stdout.split_text("\n\n").get(at) else panic("the report has that part")
  part.lines()[1..].map(line => line.words().list().join(" "))
}

// Returns each pier's cells under these headings, with one space between them.
pub fn columns(run: CommandResult, headings: [Str]) -> List<Text> {
  piers = run.stdout.split_text("\n\n").get(1) else panic("the report has a table of piers")
  rows = piers.lines().map(line => line.split_text("  ").filter(cell => not cell.is_blank()))
  positions = headings.map(heading => {
    rows[0].find_where(cell => cell.trim() == heading) else panic("the table has that heading")
  })

  rows[1..].map(cells => positions.map(at => cells[at].trim()).join(" "))
}

pub fn forecasts(run: CommandResult) -> List<Text> { columns(run, ["To come", "Done", "Scatter"]) }

// Checks how the rows of P1 and up go on after their ids, and the exit code.
pub fn expect_piers(run: CommandResult, starts: [Str], exit_code: Int) {
  rows = part_of(run, 1)
  expect rows.size == starts.size and run.exit_code == exit_code
  for at, start in starts { expect rows[at].starts_with("P{at + 1} {start} ") }
}

// Checks the verdict and the Apart of both spans, and the exit code.
pub fn expect_spans(run: CommandResult, first: Str, second: Str) {
  expect part_of(run, 2) == ["P1 P2 {first}", "P2 P3 {second}"]
  expect run.exit_code
    == if first.starts_with("ready") and second.starts_with("ready") { 0 } else { 1 }
}
