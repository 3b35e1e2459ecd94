// equate PLAN SCORES... --out FILE
//
// Reads the files, saves the tables and prints a report. No other module touches a file.
part out_file

import cli
import glue
import io
import system
import ./conversion { OutOfOrder }
import ./linking
import ./marks { show }
import ./plan { Plan }
import ./report
import ./score_file
import ./scores { Scores }
import ./table_file
import ./tables { Results }

const exit_failed = 1
const exit_unlinked = 3

type ScoreFiles = List<cli.File> where it.size > 0

// Builds conversion tables between versions of an exam, from the questions that they share.
data Options {
  plan: cli.File,      // the papers, shared questions, scale and cutoffs, in JSON
  scores: ScoreFiles,  // CSV files with a row for each candidate
  out: cli.File,       // where to save the tables, as CSV
}

Options is cli.Cli { plan as "PLAN", scores as "SCORES", out as "-o --out FILE" }

type Failure { message: Text }

fn read_plan(file: cli.File) -> Plan {
  source = io.read(file.path())
  Plan.read(source) catch e { fail Failure { message: "{file}: {e.message}" } }
}

fn read_scores(exam: Plan, files: [cli.File]) -> Scores {
  var counted = Scores.new(exam)
  var originals = Map<Text, Size>()  // the position of each file that has a candidate, by its text
  for at, file in files {
    invariant every score_file.read_into(_, _, earlier) returned added {
      added == 0 or originals.has(earlier)
    }

    // Counting a file twice would make thin evidence look ample.
    if files[..at].any(earlier => io.is_same_file(earlier.path(), file.path())) {
      fail Failure { message: "{file} is given twice" }
    }

    text = io.read_text(file.path())
    if originals.get(text) is some(original) {
      fail Failure { message: "{file} is a copy of {files[original]}" }
    }

    candidates = score_file.read_into(edit counted, exam, text) catch e {
      fail Failure { message: "{file}: line {e.line}: {e.message}" }
    }

    if candidates > 0 { originals[text] = at }
  }

  counted
}

fn build_tables(exam: Plan, counted: Scores) -> Results {
  tables.build(exam, counted) catch e {
    message = match e {
      linking.LinkingError(:no_candidates(paper)) => "there are no scores for \"{paper}\""
      linking.LinkingError(:wrong_answer(paper)) =>
        "Python's table for \"{paper}\" failed its check"
      glue.LibraryError(error) => "Python failed: {error.message}"
      OutOfOrder(fall) => describe_fall(fall)
    }

    fail Failure { message }
  }
}

fn describe_fall(fall: OutOfOrder) -> Text {
  "rulings of \"{fall.paper}\": a higher score can't report lower, but "
    + "{show(fall.below.raw)} would report as {show(fall.below.reported)} "
    + "and {show(fall.above.raw)} as {show(fall.above.reported)}"
}

// Bytes that have added a candidate are never counted again, whichever file they come from.
claim before score_file.read_into(_, _, text) {
  every score_file.read_into(_, _, earlier) returned candidates {
    candidates == 0 or earlier != text
  }
}

claim never uses scores.Scores.add except [score_file.read_into]

// The tables are built from the plan and the scores just as they were read.
claim before tables.build(exam, counted) {
  (any read_plan(_) returned loaded { loaded == exam })
    and any read_scores(_, _) returned loaded { identical(loaded, counted) }
}

// The CSV and the report are written from just what `tables.build` returned.
claim before table_file.to_csv(exam, shown) {
  any tables.build(given, _) returned built { given == exam and built.tables == shown }
}

claim before report.write(exam, shown) {
  any tables.build(given, _) returned built { given == exam and built == shown }
}

// Invalid input leaves the old tables alone.
claim before io.save_or_print(_, _) { tables.build returned _ }
claim never uses files except [files.read, io.save_or_print]

fn run(options: Options) -> u8 {
  // The only file that's saved is --out, and a run doesn't succeed without saving it.
  claim before io.save_or_print(saved, _) {
    saved is some(path) and identical(path, options.out.path())
  }

  claim before io.save_or_print(_, _) { last check_replaceable(options.out) returned _ }
  claim if succeeds { io.save_or_print returned _ }

  // The report is printed, and the exit code says whether a paper was left out.
  claim if succeeds {
    any report.write(_, _) returned text { io.write_stdout(text) returned _ }
  }

  claim if succeeds {
    any tables.build(_, _) returned built {
      result == if built.unlinked.is_empty() { 0 } else { 3 }
    }
  }

  // This comes first, since scores that were given as --out by mistake would be missed below.
  check_out(options)
  exam = read_plan(options.plan)
  results = build_tables(exam, read_scores(exam, options.scores))
  save_tables(options, table_file.to_csv(exam, results.tables))
  io.write_stdout(report.write(exam, results))
  if results.unlinked.is_empty() { return 0 }
  complain(exit_unlinked, "{results.unlinked.size.with_noun("paper")} couldn't be linked")
}

fn complain(exit_code: u8, message: Str) -> u8 {
  io.report(exit_code, "equate: {system.unquoted_line(message)}")
}

fn main() -> u8 {
  // The run's exit code is passed on, and a failure can't pass for a success.
  claim every run(_) returned exit_code { result == exit_code }
  claim if run failed { result == 1 }

  options = cli.read<Options>("equate") catch e { return cli.report(e) }
  run(options) catch e {
    match e {
      Failure(failure) => complain(exit_failed, failure.message)
      io.Error(error) => complain(exit_failed, "{error}")
    }
  }
}
