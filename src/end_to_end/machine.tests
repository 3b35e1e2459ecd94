// Runs the command on a simulated machine, and reads back the tables that it saved as "out".
import csv
import server/scenarios { CommandResult, read_file, run_command, write_file }
import /src/main { with_files }
import /src/marks { Hundredths, Millionths }
import ./exam_files { PlanFile }

pub const old_tables = "\u{feff}paper,raw,reported,equivalent,support,thin_near\nA,0,0,0,1,\n"

// The disk holds nothing but the tables of an earlier run.
pub fn with_old_tables(scene: fn()) { with_files([("out", old_tables)], scene) }

// The scores are written as `PlanFile.score_file` takes them.
pub fn run_exam(plan: PlanFile, scores: Str) -> CommandResult {
  write_file("plan", plan.text())
  write_file("scores", plan.score_file(scores))
  run_command("plan scores --out out")
}

// The run failed with just this message, and left the old tables alone.
pub fn expect_refusal(ran: CommandResult, message: Str) {
  expect ran == CommandResult { exit_code: 1, stderr: "equate: {message}\n" }
  expect read_file("out") == old_tables
}

pub data SavedRow {
  paper: Text,
  raw: Hundredths,
  reported: Hundredths,
  equivalent: Millionths,
  support: Int,
  thin_near: Text,
}

SavedRow is csv.Csv

pub fn saved_rows() -> List<SavedRow> {
  csv.decode<SavedRow>(read_file("out") else panic("the tables are saved"), ',')
}

pub fn saved_papers() -> List<Text> { Set.of(saved_rows().map(row => row.paper)).keys() }
