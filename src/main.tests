// These tests run the real main on a simulated machine.
import csv
import file_details
import server/scenarios {
  CommandResult, check_all_or_nothing, check_concurrent, read_file, read_file_bytes, run_command,
  write_file,
}
import ./equating { Equating }
import ./exam_model { Exam }
import ./marks { Hundredths, Millionths, show }
import ./end_to_end/sample_scores

const plan_json = """
  \{
    "reference": "A",
    "scale": \{"min": 0, "max": 10, "step": 0.5},
    "cutoffs": [\{"name": "Đạt", "score": 5}],
    "min_support": 2,
    "min_candidates": 1,
    "papers": [\{"name": "A", "max": 4}, \{"name": "B", "max": 4}],
    "shared": [\{"name": "Q", "max": 1, "papers": ["A", "B"]}]
  }
  """

const table_of_a = """
  \u{feff}paper,raw,reported,equivalent,support,thin_near
  A,0,0,0,0,
  A,1,2.5,1,1,Đạt
  A,2,5,2,2,
  A,3,7.5,3,2,
  A,4,10,4,1,

  """

const table_of_b = """
  B,0,2.5,1,1,Đạt
  B,1,5,2,2,
  B,2,7.5,3,2,
  B,3,10,4,1,
  B,4,10,4,0,

  """

const old_tables = "\u{feff}paper,raw,reported,equivalent,support,thin_near\nA,0,0,0,1,\n"

// Runs the scene on a simulated machine that has the command and these files. It's here because
// only this file can name `main`.
pub fn with_files(files: [(Str, [u8])], scene: fn()) {
  scenarios.run(main, autostart: false, files: files, scene)
}

// Paper B is one mark harder than paper A.
fn with_exam(scene: fn()) {
  scenarios.run(
    main,
    autostart: false,
    files: [
      ("plan", plan_json),
      ("a", "paper,total,Q\nA,2,0\nA,3,1\n"),
      ("b", "paper,total,Q\nB,1,0\nB,2,1\n"),
      ("out", old_tables),
    ],
    scene,
  )
}

fn expect_refusal(command: Str, message: Str) {
  expect run_command(command) == CommandResult { exit_code: 1, stderr: "equate: {message}\n" }
  expect read_file("out") == old_tables
}

test "the tables are saved, whatever the order of the files" with scenarios {
  files = each("a b", "b a")
  with_exam(() => {
    expect run_command("plan {files} --out out").exit_code == 0
    expect read_file("out") == table_of_a + table_of_b
  })
}

const full_report = """
  A: the reference

  B -> A
    Linked to A by the mean method.
    Evidence: 2 candidates, 25% of marks shared, correlation 1.00, overlap 100%.
    The linear method would need 100 candidates on each paper.

  These scores are near a cutoff, and are supported by fewer than 2 candidates:
  cutoff   paper  raw  reported  support
  Đạt (5)  A        1       2.5        1
  Đạt (5)  B        0       2.5        1

  """

test "the report explains each method, and lists the thin scores" with scenarios {
  with_exam(() => {
    expect run_command("plan a b --out out") == CommandResult { stdout: full_report }
    write_file("plan", plan_json.replace(`"min_support": 2`, `"min_support": 1`))
    expect run_command("plan a b --out out").stdout
      .ends_with("No score near a cutoff is supported by fewer than 1 candidate.\n")
    write_file("plan", plan_json.replace(`{"name": "Đạt", "score": 5}`, ""))
    expect run_command("plan a b --out out").stdout.ends_with("no cutoffs to check.\n")
  })
}

test "the report warns of groups that are far apart" with scenarios {
  with_exam(() => {
    write_file("b", "paper,total,Q\nB,1,1\nB,2,1\n")
    expect run_command("plan a b --out out").stdout
      .contains("Caution: the groups are 1.16 standard")
  })
}

test "a paper with no shared question is left out, and the exit code says so" with scenarios {
  with_exam(() => {
    write_file("plan", plan_json.replace(`["A", "B"]`, `["A"]`))
    write_file("b", "paper,total\nB,1\n")
    ran = run_command("plan a b --out out")
    expect ran.exit_code == 3 and ran.stderr == "equate: 1 paper couldn't be linked\n"
    expect ran.stdout.contains("B: NOT LINKED.")
    expect read_file("out") == table_of_a
  })
}

test "a mistake is explained, and leaves the old tables alone" with scenarios {
  with_exam(() => {
    expect_refusal("plan a x --out out", `"x": no such file or folder`)
    expect_refusal("plan a --out out", `there are no scores for "B"`)
    expect_refusal("plan a b ./a --out out", "./a is given twice")
    expect_refusal("plan a b --out b", "--out would overwrite b, which is an input")
    expect_refusal("plan a b --out plan", "--out would overwrite plan, which is an input")
    write_file("b", "paper,total,Q\nB,1,0\nB,2,\n")
    expect_refusal("plan a b --out out", "b: line 3: Q is missing")
    write_file("plan", plan_json.replace(`"reference": "A"`, `"reference": "C"`))
    expect_refusal("plan a b --out out", `plan: no paper is named "C"`)
    expect run_command("plan a b").exit_code == 2
  })
}

test "a table from Python that falls leaves the old tables alone" with scenarios {
  Equating.follow.answer_next([[0, 2, 1, 3, 4]])
  with_exam(() => expect_refusal("plan a b --out out", `Python's table for "B" failed its check`))
}

test "whatever fails, the tables are the old ones or the new ones" with scenarios {
  with_exam(() => check_all_or_nothing("plan a b --out out"))
}

test "two runs that save to one file act as if one ran after the other" with scenarios {
  with_exam(() => {
    write_file("late", "paper,total,Q\nB,4,1\n")
    check_concurrent("plan a b --out out", "plan a b late --out out")
  })
}

// A plan of 20-mark papers, each named by a letter, with A as the reference. Each block of shared
// questions is named by its papers, and is given with its marks.
fn lettered_plan(papers: Str, blocks: [(Str, Int)], settings: Str = "") -> Text {
  listed = papers.char_list().map(name => "\{'name': '{name}', 'max': 20}")
  shared = blocks.map(((name, marks)) => {
    on = name.char_list().map(paper => "'{paper}'")
    "\{'name': '{name}', 'max': {marks}, 'papers': [{on.join(", ")}]}"
  })

  text = """
    \{
      'reference': 'A', 'scale': \{'min': 0, 'max': 10, 'step': 0.5}, {settings}
      'papers': [{listed.join(", ")}], 'shared': [{shared.join(", ")}]
    }
    """
  text.replace("'", `"`)
}

fn saved_papers() -> List<Text> { Set.of(saved_rows().map(row => row.paper)).keys() }

fn question(name: Str, papers: Str, marks: Int = 1, leaked_on: Str = "") -> Text {
  leaks = if leaked_on.is_empty() { "" } else { ", 'leaked_on': {letters(leaked_on)}" }
  "\{'name': '{name}', 'max': {marks}, 'papers': {letters(papers)}{leaks}}"
}

fn letters(papers: Str) -> Text {
  "[{papers.char_list().map(paper => "'{paper}'").join(", ")}]"
}

fn run_screening(written: Str, columns: Str, rows: [Text]) -> CommandResult {
  write_file("plan", written)
  write_file("all", "paper,total,{columns}\n" + rows.join(""))
  run_command("plan all --out out")
}

test "forgetting the name after --out destroys no scores" with scenarios {
  room_1 = "paper,total,Q\n" + sample_scores.rows(sample_scores.room_1).join("")
  room_2 = "paper,total,Q\n" + sample_scores.rows(sample_scores.room_2).join("")
  stdout = """
    A: the reference

    B -> A
      Linked to A by the mean method.
      Evidence: 20 candidates, 20% of marks shared, correlation 0.75, overlap 100%.
      The linear method would need 100 candidates on each paper.

    The plan has no cutoffs to check.

    """
  with_exam(() => {
    write_file("plan", lettered_plan("AB", [("AB", 4)]).replace(`"AB"`, `"Q"`))
    write_file("room1.csv", room_1)
    write_file("room2.csv", room_2)
    write_file("out", table_of_a.replace("\n", "\r\n"))
    stderr = "equate: --out would overwrite room1.csv, which doesn't hold earlier tables\n"
    expect run_command("plan --out room1.csv room2.csv") == CommandResult { exit_code: 1, stderr }
    expect read_file("room1.csv") == room_1
    expect run_command("plan room1.csv room2.csv --out out") == CommandResult { stdout }
  })
}

test "the file that --out would destroy is named, though its scores are also missing"
    with scenarios {
  with_exam(() => {
    expect_refusal("plan --out a b", "--out would overwrite a, which doesn't hold earlier tables")
  })
}

test "a file that can't be read isn't replaced" with scenarios {
  with_exam(() => {
    scenarios.main_host().edit_disk(disk => {
      with Fs, Disk, FileInfo, FileControl = edit disk {
        file_details.chmod("out", 0o200) catch _ { panic("the file is ours") }
      }
    })

    ran = run_command("plan a b --out out")
    expect ran.exit_code == 1 and ran.stdout == "" and ran.stderr.contains("overwrite out")
    expect read_file("out") == old_tables
  })
}

// A file that may begin as tables do, or nearly.
data Contents { before: Lead, header: Header, rest: List<u8> }
type Header = whole | first_bytes(HeaderBytes) | all_but(HeaderBytes)
type HeaderBytes = Int where 0 <= it < 18

table Lead        | text: Str {
  nothing         | ""
  byte_order_mark | "\u{feff}"
  two_marks       | "\u{feff}\u{feff}"
  empty_line      | "\n"
}

fn Contents.bytes(self) -> List<u8> {
  whole = "paper,raw,reported"
  header: Text = match @header {
    :whole => whole
    :first_bytes(size) => whole[..size]
    :all_but(at) => whole[..at] + whole[at + 1..]
  }

  concat([@before.text, header, @rest])
}

test "a run replaces just the files that are empty or hold tables" (contents: Contents)
    with scenarios {
  held = contents.bytes()
  is_spare = held.is_empty()
    or held.starts_with("paper,raw,reported")
    or held.starts_with("\u{feff}paper,raw,reported")
  with_exam(() => {
    write_file("out", held)
    ran = run_command("plan a b --out out")
    if is_spare {
      expect ran == CommandResult { stdout: full_report }
      expect read_file("out") == table_of_a + table_of_b
    } else {
      expect read_file_bytes("out") == held
      expect ran.exit_code == 1 and ran.stdout == "" and ran.stderr.contains("overwrite out")
    }
  })
}

// Gives rulings to a paper in a plan, where they're written as in `5: 4.5, 6: 5`.
fn with_rulings(written: Str, paper: Str, rulings: Str) -> Text {
  listed = rulings.split(',').filter_map(ruling => {
    (raw, reported) = ruling.cut(':')
    "\{\"raw\": {raw}, \"reported\": {try reported}}"
  })

  name = "\"name\": \"{paper}\""
  written.replace(name, "{name}, \"rulings\": [{listed.join(", ")}]")
}

test "a ruling is saved, beside the equivalent and support that were calculated" with scenarios {
  with_exam(() => {
    write_file("plan", with_rulings(plan_json, "B", "3: 9.5"))
    expect run_command("plan a b --out out").exit_code == 0
    expect read_file("out") == table_of_a + table_of_b.replace("B,3,10,4,1,", "B,3,9.5,4,1,")
  })
}

test "a ruling that would make a table fall leaves the old tables alone" with scenarios {
  falls = "a higher score can't report lower, but 1 would report as 8 and 2 as"
  with_exam(() => {
    write_file("plan", with_rulings(plan_json, "B", "1: 8"))
    expect_refusal("plan a b --out out", "rulings of \"B\": {falls} 7.5")
    write_file("plan", with_rulings(plan_json, "A", "1: 8"))
    expect_refusal("plan a b --out out", "rulings of \"A\": {falls} 5")
  })
}

test "a paper with no table has no order for its rulings to break" with scenarios {
  with_exam(() => {
    write_file("plan", with_rulings(plan_json.replace(`["A", "B"]`, `["A"]`), "B", "1: 8, 2: 3"))
    write_file("b", "paper,total\nB,1\n")
    expect run_command("plan a b --out out").exit_code == 3
    expect read_file("out") == table_of_a
  })
}

// Papers A and B have ten marks each, and share a block of four. `more` adds to the list of papers.
fn board_plan(settings: Str, more: Str = "") -> Text {
  text = """
    \{
      'reference': 'A', 'scale': \{'min': 0, 'max': 10, 'step': 0.5}, {settings},
      'papers': [\{'name': 'A', 'max': 10}, \{'name': 'B', 'max': 10}{more}],
      'shared': [{question("Q", "AB", marks: 4)}]
    }
    """
  text.replace("'", `"`)
}

fn one_cutoff(name: Str, score: Int, min_support: Int) -> Text {
  "'cutoffs': [\{'name': '{name}', 'score': {score}}], 'min_support': {min_support}"
}

// Ten candidates, with totals from `lowest` to six more. In `cells`, Q and R stand for their marks
// on blocks of four and two.
fn ten_candidates(paper: Str, lowest: Int, cells: Str = "Q") -> Text {
  above = [0, 1, 2, 2, 3, 3, 4, 4, 5, 6]
  (q, r) = ([0, 1, 1, 2, 2, 2, 2, 3, 3, 4], [0, 0, 1, 1, 1, 1, 1, 1, 2, 2])
  rows = List.filled_by(10, at => {
    "{paper},{lowest + above[at]},{cells.replace("Q", "{q[at]}").replace("R", "{r[at]}")}\n"
  })

  rows.join("")
}

const b_linked_to_a = """
  B -> A
    Linked to A by the mean method.
    Evidence: 10 candidates, 40% of marks shared, correlation 0.94, overlap 100%.
    The linear method would need 100 candidates on each paper.
  """

fn run_two_papers(written: Str, lowest_on_b: Int = 3) -> CommandResult {
  run_screening(written, "Q", [ten_candidates("A", 2), ten_candidates("B", lowest_on_b)])
}

test "a ruling moves the scores that are near a cutoff, and they're still thin" with scenarios {
  written = with_rulings(board_plan(one_cutoff("Pass", 5, 6)), "B", "5: 5")
  stdout = """
    A: the reference

    {b_linked_to_a}
      Ruling: 5 reports as 5 (calculated: 4).

    These scores are near a cutoff, and are supported by fewer than 6 candidates:
    cutoff    paper  raw  reported  support
    Pass (5)  A        4         4        5
    Pass (5)  B        4         3        4
    Pass (5)  B        5         5        5

    """
  with_exam(() => { expect run_two_papers(written) == CommandResult { stdout } })
}

test "rulings are reported from the lowest raw score up" with scenarios {
  written = with_rulings(board_plan(one_cutoff("Floor", 1, 2)), "B", "9: 9.5, 0: 0")
  stdout = """
    A: the reference

    {b_linked_to_a}
      Ruling: 0 reports as 0 (calculated: 1).
      Ruling: 9 reports as 9.5 (calculated: 10).

    These scores are near a cutoff, and are supported by fewer than 2 candidates:
    cutoff     paper  raw  reported  support
    Floor (1)  A        0         0        0
    Floor (1)  A        1         1        1
    Floor (1)  B        0         0        1

    """
  with_exam(() => {
    expect run_two_papers(written, lowest_on_b: 1) == CommandResult { stdout }
  })
}

const paper_c = ", \{'name': 'C', 'max': 10}"

test "a ruling doesn't reach a paper that's linked through its own" with scenarios {
  block = question("R", "BC", marks: 2).replace("'", `"`)
  chained = board_plan(one_cutoff("Pass", 5, 8), paper_c).replace(`"B"]}`, "\"B\"]}, {block}")
  written = with_rulings(with_rulings(chained, "A", "10: 10"), "B", "6: 4.5")
  rows = [ten_candidates("A", 2, "Q,"), ten_candidates("B", 3, "Q,R"), ten_candidates("C", 3, ",R")]
  stdout = """
    A: the reference
      Ruling: 10 reports as 10 (calculated: 10).

    {b_linked_to_a}
      Ruling: 6 reports as 4.5 (calculated: 5).

    C -> B -> A
      Linked to B by the mean method.
      Evidence: 10 candidates, 20% of marks shared, correlation 0.91, overlap 100%.
      The linear method would need 100 candidates on each paper.

    These scores are near a cutoff, and are supported by fewer than 8 candidates:
    cutoff    paper  raw  reported  support
    Pass (5)  A        4         4        5
    Pass (5)  A        5         5        6
    Pass (5)  B        6       4.5        6
    Pass (5)  B        7         6        5
    Pass (5)  C        5         4        5
    Pass (5)  C        6         5        6

    """
  with_exam(() => {
    expect run_screening(written, "Q,R", rows) == CommandResult { stdout }
  })
}

test "rulings don't give a paper a table" with scenarios {
  written = with_rulings(with_rulings(board_plan("'cutoffs': []", paper_c), "B", ""), "C", "5: 5")
  rows = [ten_candidates("A", 2), ten_candidates("B", 3), ten_candidates("C", 2, "")]
  stdout = """
    A: the reference

    {b_linked_to_a}

    C: NOT LINKED. No chain of shared questions leads to the reference.

    The plan has no cutoffs to check.

    """
  with_exam(() => {
    expect run_screening(written, "Q", rows)
      == CommandResult { exit_code: 3, stdout, stderr: "equate: 1 paper couldn't be linked\n" }
    expect saved_papers() == ["A", "B"]
  })
}

test "a caution goes by the ruled score, and comes before the rulings" with scenarios {
  in_halves = board_plan(one_cutoff("Top", 9, 0)).replace(`"B", "max"`, `"B", "step": 0.5, "max"`)
  written = with_rulings(in_halves, "B", "10: 8.5, 2.5: 2")
  stdout = """
    A: the reference

    {b_linked_to_a}
      Caution: even full marks on this paper miss Top (9).
      Ruling: 2.5 reports as 2 (calculated: 1.5).
      Ruling: 10 reports as 8.5 (calculated: 9).

    No score near a cutoff is supported by fewer than 0 candidates.

    """
  with_exam(() => { expect run_two_papers(written) == CommandResult { stdout } })
}

test "an invalid ruling leaves the old tables alone" with scenarios {
  (rulings, problem) = [
    ("5.5: 4.5", "5.5 isn't one of its raw scores"),
    ("5: 4.25", "4.25 isn't one of the scale's steps"),
    ("5: 5, 5: 5", "5 is listed twice"),
  ][each(0..3)]
  with_exam(() => {
    expect run_two_papers(with_rulings(board_plan(one_cutoff("Pass", 5, 30)), "B", rulings))
      == CommandResult { exit_code: 1, stderr: "equate: plan: rulings of \"B\": {problem}\n" }
    expect read_file("out") == old_tables
  })
}

// The proofs begin once the files are read, and end before anything is written. The rest of this
// file checks the rules from one end to the other, on generated exams.
data SavedRow {
  paper: Text,
  raw: Hundredths,
  reported: Hundredths,
  equivalent: Millionths,
  support: Int,
  thin_near: Text,
}

SavedRow is csv.Csv

fn saved_rows() -> List<SavedRow> {
  csv.decode<SavedRow>(read_file("out") else panic("the tables are saved"), ',')
}

fn expect_conversion(exam: Exam, paper: Int, rows: [SavedRow]) {
  (length, scale) = (exam.sittings[paper].length, exam.scale)
  expect rows.map(row => row.raw)
    == List.filled_by(100 * length.max / length.step.units + 1, steps => length.step * steps)
  expect rows.map(row => row.reported).is_sorted()
  for row in rows {
    expect scale.min <= row.reported <= scale.max and (row.reported - scale.min) % scale.step == 0
    share = F64(row.equivalent) / F64(exam.sittings[exam.reference].length.max)
    exact = F64(scale.min) + share * F64(scale.max - scale.min)
    expect (F64(row.reported) - exact).abs() <= F64(scale.step) / 2.0 + 0.000000001
  }
}

// The file doesn't show the middle of a chain, so a longer one's support only has a bound here.
fn expect_support(exam: Exam, route: [Int], rows: [SavedRow]) {
  for row in rows {
    at_ends = min(
      exam.close_to(route[0], row.raw.units * 10_000),
      exam.close_to(exam.reference, row.equivalent.units),
    )
    expect row.support == at_ends or (route.size > 2 and row.support < at_ends)
  }
}

fn expect_thin_scores(exam: Exam, rows: [SavedRow], printed: Str) {
  reported = rows.map(row => row.reported)
  listed = printed.lines().filter(line => line.starts_with("C")).map(line => line.words().list())
  for at, row in rows {
    near = [0, 1, 2].filter(cutoff => row.support < 30 and exam.is_near(cutoff, reported, at))
    names = near.map(cutoff => "C{cutoff}").join(" / ")
    lines = listed.filter(cells => cells[2] == row.paper and Hundredths.read(cells[3]) == row.raw)
    expect row.thin_near == names and lines.map(cells => cells[0]).join(" / ") == names
  }
}

// Checks the paper's section of the report, and returns the papers of its chain.
fn reported_route(exam: Exam, paper: Int, printed: Str) -> List<Int> {
  lines = printed.lines()
  at = lines.find_where(line => line.starts_with("P{paper}")) else panic("each paper is reported")
  route = lines[at].split_text(" -> ").map(name => Int(name[1] - '0'))
  expect route.last() == exam.reference
  expect section_of(paper, printed).lines().first_where(line => line.contains("whole chain"))
    == exam.chain_caution(route)
  if route.get(1) is some(next) {
    (ours, theirs) = (exam.evidence(paper, next), exam.evidence(next, paper))
    expect ours.1 > 0
    expect lines[at + 2].starts_with("  Evidence: {min(ours.0, theirs.0)} candidate")
    expect lines[at + 2].contains(", {min(ours.1, theirs.1)}% of marks shared")
    expect lines[at + 2].ends_with("overlap {min(ours.2, theirs.2)}%.")

    shown = lines[at + 2].split_text("correlation ")[1].cut(',').0
    correlation = Hundredths.read(shown) else panic("the correlation is a number")
    is_weak = min(ours.1, theirs.1) < 10 or correlation < 0.5
    caution = "  Caution: the shared questions say too little to balance these groups."
    expect section_of(paper, printed).lines().find(caution) == if is_weak { 4 } else { none }
  }

  route
}

fn expect_the_rules(exam: Exam, minimum: Int) {
  write_file("plan", exam.plan_file(minimum))
  write_file("a", exam.score_file(0))
  write_file("b", exam.score_file(1))
  ran = run_command("plan a b --out out")
  saved = saved_rows()
  linked = exam_model.papers.filter(paper => saved.any(row => row.paper == "P{paper}"))
  expect ran.exit_code == if linked == exam_model.papers { 0 } else { 3 }

  routes = linked.map(paper => reported_route(exam, paper, ran.stdout))
  var left_out = List<Text>()
  for paper in exam_model.papers {
    rows = saved.filter(row => row.paper == "P{paper}")
    if routes.first_where(listed => listed[0] == paper) is some(route) {
      expect exam.allows(route, minimum) and (route.size == 1 or routes.has(copy route[1..]))
      expect_conversion(exam, paper, rows)
      expect_support(exam, route, rows)
      expect_thin_scores(exam, rows, ran.stdout)
    } else {
      expect paper != exam.reference
        and not routes.any(rest => exam.allows([paper] + rest, minimum))
      reason = if exam.is_connected(paper, minimum) {
        "The questions that would link it have leaked or drifted."
      } else if exam.is_connected(paper, 0) {
        "Every chain to the reference has a paper with fewer than {minimum} candidates."
      } else {
        "No chain of shared questions leads to the reference."
      }

      left_out.push("P{paper}: NOT LINKED. {reason}\n")
    }
  }

  set_aside = exam.set_aside_sections(minimum)
  sections = (left_out + set_aside).map(section => "{section}\n").join("")
  expect ["These scores", "No score"].any(thin => ran.stdout.contains("\n\n{sections}{thin}"))
  expect ran.stdout.count("Set aside") == set_aside.size
  expect ran.stdout.count("NOT LINKED") == left_out.size
}

test "the saved tables and the report keep the rules for any exam" (exam: Exam) with scenarios {
  with_exam(() => expect_the_rules(exam, 1))
}

test "the rules hold when a group only just meets the minimum, or only just misses it" (
  exam: Exam,
  paper: exam_model.PaperNumber,
  is_short: Bool,
) with scenarios {
  with_exam(() => expect_the_rules(exam, exam.candidates(paper) + if is_short { 1 } else { 0 }))
}

// Returns the rows with their rulings in place, and the lines that report those.
fn overrule(rows: [SavedRow], ruled: Map<Hundredths, Hundredths>) -> (List<SavedRow>, Text) {
  var published = copy rows, lines = ""
  for edit row in published {
    score = ruled.get(row.raw) else continue
    lines += "  Ruling: {show(row.raw)} reports as {show(score)} "
    lines += "(calculated: {show(row.reported)}).\n"
    row.reported = score
  }

  (published, lines)
}

fn section_of(paper: Int, printed: Str) -> Text {
  section = printed.split_text("\n\n").first_where(part => part.starts_with("P{paper}"))
  (section else panic("each paper is reported")) + "\n"
}

fn expect_rulings(exam: Exam, rulings: [exam_model.Ruling]) {
  var written = exam.plan_file(1)
  write_file("plan", written)
  write_file("a", exam.score_file(0))
  write_file("b", exam.score_file(1))
  before = run_command("plan a b --out out")
  (old_file, old_rows) = (read_file("out"), saved_rows())
  expected = exam_model.papers.map(paper => {
    rows = old_rows.filter(row => row.paper == "P{paper}")
    ruled = exam.ruled_scores(paper, rulings, rows.map(row => row.reported))
    listed = ruled.map((raw, score) => "{raw}: {score}")
    written = with_rulings(written, "P{paper}", listed.join(", "))
    overrule(rows, ruled)
  })

  write_file("plan", written)
  ran = run_command("plan a b --out out")
  if expected.find_where(((rows, _)) => not rows.map(row => row.reported).is_sorted())
      is some(paper) {
    expect ran.exit_code == 1 and ran.stdout == "" and read_file("out") == old_file
    expect ran.stderr.starts_with("equate: rulings of \"P{paper}\": a higher score")
    return
  }

  expect ran.exit_code == before.exit_code
  saved = saved_rows()
  for paper, (published, lines) in expected {
    rows = saved.filter(row => row.paper == "P{paper}")
    expect rows.map(row => SavedRow { ..row, thin_near: "" })
      == published.map(row => SavedRow { ..row, thin_near: "" })
    expect_thin_scores(exam, rows, ran.stdout)

    link =
      section_of(paper, before.stdout).lines().filter(line => not line.contains("on this paper"))
    cautions = if rows.is_empty() { "" } else { exam.cautions(rows.map(row => row.reported)) }
    expect section_of(paper, ran.stdout) == link.join("\n") + "\n" + cautions + lines
  }
}

test "rulings are saved and reported for any exam, unless a table would fall" (
  exam: Exam,
  rulings: exam_model.Rulings,
) with scenarios {
  with_exam(() => expect_rulings(exam, rulings))
}
