// These tests run the real main on a simulated machine. Here are a plain run, its exit codes and
// its mistakes. Each other subject has a file in end_to_end/.
import server/scenarios {
  CommandResult, check_all_or_nothing, check_concurrent, read_file, read_file_bytes, run_command,
  write_file,
}
import ./end_to_end/exam_files { PlanFile, papers, question }
import ./end_to_end/machine { expect_refusal, old_tables, run_exam, with_old_tables }
import ./end_to_end/tiny_exam { table_of_a, table_of_b, with_tiny_exam }
import ./equating { Equating }

// Runs the scene on a simulated machine that has the command and these files. It's here because
// only this file can name `main`.
pub fn with_files(files: [(Str, [u8])], scene: fn()) {
  scenarios.run(main, autostart: false, files: files, scene)
}

test "the tables are saved, whatever the order of the files" with scenarios {
  files = each("a b", "b a")
  with_tiny_exam(() => {
    expect run_command("plan {files} --out out").exit_code == 0
    expect read_file("out") == table_of_a + table_of_b
  })
}

test "the report explains each method, and lists the thin scores" with scenarios {
  with_tiny_exam(() => {
    expect run_command("plan a b --out out") == CommandResult { stdout: tiny_exam.report }
    write_file("plan", PlanFile { ..tiny_exam.plan, min_support: 1 }.text())
    expect run_command("plan a b --out out").stdout
      .ends_with("No score near a cutoff is supported by fewer than 1 candidate.\n")
    write_file("plan", PlanFile { ..tiny_exam.plan, cutoffs: [] }.text())
    expect run_command("plan a b --out out").stdout.ends_with("no cutoffs to check.\n")
  })
}

test "a paper with no shared question is left out, and the exit code says so" with scenarios {
  with_tiny_exam(() => {
    write_file("plan", PlanFile { ..tiny_exam.plan, shared: [question("Q", "A")] }.text())
    write_file("b", "paper,total\nB,1\n")
    ran = run_command("plan a b --out out")
    expect ran.exit_code == 3 and ran.stderr == "equate: 1 paper couldn't be linked\n"
    expect ran.stdout.contains("B: NOT LINKED.")
    expect read_file("out") == table_of_a
  })
}

test "a mistake is explained, and leaves the old tables alone" with scenarios {
  with_tiny_exam(() => {
    expect_refusal(run_command("plan a x --out out"), `"x": no such file or folder`)
    expect_refusal(run_command("plan a --out out"), `there are no scores for "B"`)
    expect_refusal(run_command("plan a b ./a --out out"), "./a is given twice")
    write_file("b", "paper,total,Q\nB,1,0\nB,2,\n")
    expect_refusal(run_command("plan a b --out out"), "b: line 3: Q is missing")
    write_file("plan", PlanFile { ..tiny_exam.plan, reference: "C" }.text())
    expect_refusal(run_command("plan a b --out out"), `plan: no paper is named "C"`)
    expect run_command("plan a b").exit_code == 2
  })
}

test "a table from Python that falls leaves the old tables alone" with scenarios {
  Equating.follow.answer_next([[0, 2, 1, 3, 4]])
  with_tiny_exam(() => {
    expect_refusal(run_command("plan a b --out out"), `Python's table for "B" failed its check`)
  })
}
