// What --out may replace, and what it holds when a run goes wrong.
import file_details
import server/scenarios {
  CommandResult, check_all_or_nothing, check_concurrent, read_file, read_file_bytes, run_command,
  write_file,
}
import ./exam_files { PlanFile, Scale, papers, question }
import ./machine { expect_refusal, old_tables, run_exam, with_old_tables }
import ./sample_scores
import ./tiny_exam { table_of_a, table_of_b, with_tiny_exam }

test "whatever fails, the tables are the old ones or the new ones" with scenarios {
  with_tiny_exam(() => check_all_or_nothing("plan a b --out out"))
}

test "two runs that save to one file act as if one ran after the other" with scenarios {
  with_tiny_exam(() => {
    write_file("late", "paper,total,Q\nB,4,1\n")
    check_concurrent("plan a b --out out", "plan a b late --out out")
  })
}

test "an input isn't replaced" with scenarios {
  input = each("b", "plan")
  with_tiny_exam(() => {
    ran = run_command("plan a b --out {input}")
    expect_refusal(ran, "--out would overwrite {input}, which is an input")
  })
}

test "forgetting the name after --out destroys no scores" with scenarios {
  plan = PlanFile { papers: papers("AB", out_of: 20), shared: [question("Q", "AB", marks: 4)] }
  (room_1, room_2) = (plan.score_file(sample_scores.room_1), plan.score_file(sample_scores.room_2))
  stdout = """
    A: the reference

    B -> A
      Linked to A by the mean method.
      Evidence: 20 candidates, 20% of marks shared, correlation 0.75, overlap 100%.
      The linear method would need 100 candidates on each paper.

    The plan has no cutoffs to check.

    """
  with_old_tables(() => {
    write_file("plan", plan.text())
    write_file("room1.csv", room_1)
    write_file("room2.csv", room_2)
    write_file("out", table_of_a.replace("\n", "\r\n"))
    stderr = "equate: --out would overwrite room1.csv, which doesn't hold earlier tables\n"
    expect run_command("plan --out room1.csv room2.csv") == CommandResult { exit_code: 1, stderr }
    expect read_file("room1.csv") == room_1
    expect run_command("plan room1.csv room2.csv --out out") == CommandResult { stdout }
  })
}

test "the file that --out would destroy is named, though its scores are also missing"
    with scenarios {
  with_tiny_exam(() => {
    ran = run_command("plan --out a b")
    expect_refusal(ran, "--out would overwrite a, which doesn't hold earlier tables")
  })
}

test "a file that can't be read isn't replaced" with scenarios {
  with_tiny_exam(() => {
    scenarios.main_host().edit_disk(disk => {
      with Fs, Disk, FileInfo, FileControl = edit disk {
        file_details.chmod("out", 0o200) catch _ { panic("the file is ours") }
      }
    })

    ran = run_command("plan a b --out out")
    expect ran.exit_code == 1 and ran.stdout == "" and ran.stderr.contains("overwrite out")
    expect read_file("out") == old_tables
  })
}

const ten_marks = PlanFile {
  scale: Scale { step: 0.25 },
  papers: papers("AB", out_of: 10),
  shared: [question("Q", "AB", marks: 4)],
}

const ten_on_a = "A 3:0 4:1 5:1 5:2 6:2 6:2 7:2 7:3 8:3 9:4"
const ten_on_b = "B 2:0 3:1 4:1 4:2 5:2 5:2 6:2 6:3 7:3 8:4"

test "a file that only begins as tables do ends up holding just the new tables" with scenarios {
  stdout = """
    A: the reference

    B -> A
      Linked to A by the mean method.
      Evidence: 10 candidates, 40% of marks shared, correlation 0.94, overlap 100%.
      The linear method would need 100 candidates on each paper.

    The plan has no cutoffs to check.

    """
  with_old_tables(() => {
    write_file("out", "paper,raw,reported,note\nB,4,5,checked\n")
    expect run_exam(ten_marks, "{ten_on_a} {ten_on_b}") == CommandResult { stdout }
    expect run_command("plan scores --out fresh").exit_code == 0
    expect read_file("out") == read_file("fresh")
  })
}

test "a run that's refused makes no file" with scenarios {
  (command, exit_code, word) = each(
    ("plan impossible --out tables", 1, "impossible with"),
    ("plan a b ./a --out tables", 1, "twice"),
    ("plan both", 2, "--out"),
  )
  inputs = [
    ("plan", ten_marks.text()),
    ("a", ten_marks.score_file(ten_on_a)),
    ("b", ten_marks.score_file(ten_on_b)),
    ("both", ten_marks.score_file("{ten_on_a} {ten_on_b}")),
    ("impossible", ten_marks.score_file("{ten_on_a} {ten_on_b} 10:3")),
  ]
  with_old_tables(() => {
    for (name, text) in inputs { write_file(name, text) }
    ran = run_command(command)
    expect ran.exit_code == exit_code and ran.stdout == "" and ran.stderr.contains(word)
    expect read_file("tables") is none
  })
}

// A file that may begin as tables do, or nearly.
data Contents { before: Lead, header: Header, rest: List<u8> }
type Header = whole | first_bytes(HeaderBytes) | all_but(HeaderBytes)
type HeaderBytes = Int where 0 <= it < 18

table Lead        | text: Str {
  nothing         | ""
  byte_order_mark | "\u{feff}"
  two_marks       | "\u{feff}\u{feff}"
  empty_line      | "\n"
}

fn Contents.bytes(self) -> List<u8> {
  whole = "paper,raw,reported"
  header: Text = match @header {
    :whole => whole
    :first_bytes(size) => whole[..size]
    :all_but(at) => whole[..at] + whole[at + 1..]
  }

  concat([@before.text, header, @rest])
}

test "a run replaces just the files that are empty or hold tables" (contents: Contents)
    with scenarios {
  held = contents.bytes()
  is_spare = held.is_empty()
    or held.starts_with("paper,raw,reported")
    or held.starts_with("\u{feff}paper,raw,reported")
  with_tiny_exam(() => {
    write_file("out", held)
    ran = run_command("plan a b --out out")
    if is_spare {
      expect ran == CommandResult { stdout: tiny_exam.report }
      expect read_file("out") == table_of_a + table_of_b
    } else {
      expect read_file_bytes("out") == held
      expect ran.exit_code == 1 and ran.stdout == "" and ran.stderr.contains("overwrite out")
    }
  })
}
