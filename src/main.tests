// These tests run the real main on a simulated machine.
import server/scenarios {
  CommandResult, check_all_or_nothing, check_concurrent, read_file, run_command, write_file,
}
import ./equating { Equating }

const plan_json = """
  \{
    "reference": "A",
    "scale": \{"min": 0, "max": 10, "step": 0.5},
    "cutoffs": [\{"name": "Đạt", "score": 5}],
    "min_support": 2,
    "papers": [\{"name": "A", "max": 4}, \{"name": "B", "max": 4}],
    "shared": [\{"name": "Q", "max": 1, "papers": ["A", "B"]}]
  }
  """

const table_of_a = """
  \u{feff}paper,raw,reported,equivalent,support,thin_near
  A,0,0,0,0,
  A,1,2.5,1,1,Đạt
  A,2,5,2,2,
  A,3,7.5,3,2,
  A,4,10,4,1,

  """

const table_of_b = """
  B,0,2.5,1,1,Đạt
  B,1,5,2,2,
  B,2,7.5,3,2,
  B,3,10,4,1,
  B,4,10,4,0,

  """

// Paper B is one mark harder than paper A.
fn with_exam(scene: fn()) {
  scenarios.run(
    main,
    autostart: false,
    files: [
      ("plan", plan_json),
      ("a", "paper,total,Q\nA,2,0\nA,3,1\n"),
      ("b", "paper,total,Q\nB,1,0\nB,2,1\n"),
      ("out", "old"),
    ],
    scene,
  )
}

fn expect_refusal(command: Str, message: Str) {
  expect run_command(command) == CommandResult { exit_code: 1, stderr: "equate: {message}\n" }
  expect read_file("out") == "old"
}

test "the tables are saved, whatever the order of the files" with scenarios {
  files = each("a b", "b a")
  with_exam(() => {
    expect run_command("plan {files} --out out").exit_code == 0
    expect read_file("out") == table_of_a + table_of_b
  })
}

const full_report = """
  A: the reference

  B -> A
    Linked to A by the mean method.
    Evidence: 2 candidates, 25% of marks shared, correlation 1.00, overlap 100%.
    The linear method would need 100 candidates on each paper.

  These scores are near a cutoff, and are supported by fewer than 2 candidates:
  cutoff   paper  raw  reported  support
  Đạt (5)  A        1       2.5        1
  Đạt (5)  B        0       2.5        1

  """

test "the report explains each method, and lists the thin scores" with scenarios {
  with_exam(() => {
    expect run_command("plan a b --out out") == CommandResult { stdout: full_report }
    write_file("plan", plan_json.replace(`"min_support": 2`, `"min_support": 1`))
    expect run_command("plan a b --out out").stdout
      .ends_with("No score near a cutoff is supported by fewer than 1 candidate.\n")
    write_file("plan", plan_json.replace(`{"name": "Đạt", "score": 5}`, ""))
    expect run_command("plan a b --out out").stdout.ends_with("no cutoffs to check.\n")
  })
}

test "the report warns of groups that are far apart" with scenarios {
  with_exam(() => {
    write_file("b", "paper,total,Q\nB,1,1\nB,2,1\n")
    expect run_command("plan a b --out out").stdout
      .contains("Caution: the groups are 1.16 standard")
  })
}

test "a paper with no shared question is left out, and the exit code says so" with scenarios {
  with_exam(() => {
    write_file("plan", plan_json.replace(`["A", "B"]`, `["A"]`))
    write_file("b", "paper,total\nB,1\n")
    ran = run_command("plan a b --out out")
    expect ran.exit_code == 3 and ran.stderr == "equate: 1 paper couldn't be linked\n"
    expect ran.stdout.contains("B: NOT LINKED.")
    expect read_file("out") == table_of_a
  })
}

test "a mistake is explained, and leaves the old tables alone" with scenarios {
  with_exam(() => {
    expect_refusal("plan a x --out out", `"x": no such file or folder`)
    expect_refusal("plan a --out out", `there are no scores for "B"`)
    expect_refusal("plan a b ./a --out out", "./a is given twice")
    expect_refusal("plan a b --out b", "--out would overwrite an input")
    expect_refusal("plan a b --out plan", "--out would overwrite an input")
    write_file("b", "paper,total,Q\nB,1,0\nB,2,\n")
    expect_refusal("plan a b --out out", "b: line 3: Q is missing")
    write_file("plan", plan_json.replace(`"reference": "A"`, `"reference": "C"`))
    expect_refusal("plan a b --out out", `plan: no paper is named "C"`)
    expect run_command("plan a b").exit_code == 2
  })
}

test "a table from Python that falls leaves the old tables alone" with scenarios {
  Equating.follow.answer_next([[0, 2, 1, 3, 4]])
  with_exam(() => expect_refusal("plan a b --out out", `Python's table for "B" failed its check`))
}

test "whatever fails, the tables are the old ones or the new ones" with scenarios {
  with_exam(() => check_all_or_nothing("plan a b --out out"))
}

test "two runs that save to one file act as if one ran after the other" with scenarios {
  with_exam(() => {
    write_file("late", "paper,total,Q\nB,4,1\n")
    check_concurrent("plan a b --out out", "plan a b late --out out")
  })
}
