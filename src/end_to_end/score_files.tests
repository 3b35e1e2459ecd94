// Which score files are counted, and which are refused.
import server/scenarios { CommandResult, read_file, run_command, write_file }
import ./exam_files { Cutoff, Paper, PlanFile, Question, Scale, papers, question }
import ./machine { expect_refusal, with_old_tables }

const plan = PlanFile {
  papers: papers("AB", out_of: 20),
  shared: [question("Q", "AB", marks: 4)],
  cutoffs: [Cutoff { name: "Pass", score: 5, margin: 0 }],
  min_support: 3,
}

const scores_of_b = "B*10 8:2 5:1 11:3 2:0 14:4"

// Files "a" and "b" each have one paper's scores.
fn with_two_sittings(scene: fn()) {
  with_old_tables(() => {
    write_file("plan", plan.text())
    write_file("a", plan.score_file("A*20 10:2 7:1 13:3 4:0 16:4"))
    write_file("b", plan.score_file(scores_of_b))
    scene()
  })
}

test "a copy of a score file is refused" with scenarios {
  with_two_sittings(() => {
    write_file("b (1)", plan.score_file(scores_of_b))
    expect_refusal(run_command("plan b a 'b (1)' --out out"), "b (1) is a copy of b")
  })
}

test "a file with another's rows in a different order is counted" with scenarios {
  stdout = """
    A: the reference

    B -> A
      Linked to A by the mean method.
      Evidence: 20 candidates, 20% of marks shared, correlation 1.00, overlap 100%.
      The linear method would need 100 candidates on each paper.

    No score near a cutoff is supported by fewer than 3 candidates.

    """
  with_two_sittings(() => {
    write_file("b2", plan.score_file("B*10 14:4 2:0 11:3 5:1 8:2"))
    expect run_command("plan b a b2 --out out") == CommandResult { stdout }
  })
}

test "equal files with no candidates aren't copies" with scenarios {
  empty = "paper,total,Q\n" + each("", "\n,,\n")
  stdout = """
    A: the reference

    B -> A
      Linked to A by the mean method.
      Evidence: 10 candidates, 20% of marks shared, correlation 1.00, overlap 100%.
      The linear method would need 100 candidates on each paper.

    These scores are near a cutoff, and are supported by fewer than 3 candidates:
    cutoff    paper  raw  reported  support
    Pass (5)  B        7       4.5        2
    Pass (5)  B        8         5        2

    """
  with_two_sittings(() => {
    write_file("empty1", empty)
    write_file("empty2", empty)
    expect run_command("plan a b empty1 empty2 --out out") == CommandResult { stdout }
  })
}

// There are few kinds of room, so that two often have the same file, or nearly.
type Seats = Int where 0 <= it <= 2
type Total = Int where 4 <= it <= 5
type Layout = plain | byte_order_mark | windows_lines | empty_line
data Room { seats: Seats, total: Total, layout: Layout }
type Rooms = List<Room> where it.size <= 5

fn Room.score_file(self) -> Text {
  text = plan.score_file("B*{@seats} {@total}:1")
  match @layout {
    :plain => text
    :byte_order_mark => "\u{feff}{text}"
    :windows_lines => text.replace("\n", "\r\n")
    :empty_line => "{text}\n"
  }
}

test "every row counts once, unless a file with candidates is a copy" (rooms: Rooms)
    with scenarios {
  with_two_sittings(() => {
    var command = "plan a b --out out", copies = List<Text>()
    for at, room in rooms {
      write_file("room{at}", room.score_file())
      command += " room{at}"
      if room.seats > 0 and rooms[..at].find(room) is some(first) {
        copies.push("room{at} is a copy of room{first}")
      }
    }

    if copies.first() is some(message) {
      expect_refusal(run_command(command), message)
    } else {
      ran = run_command(command)
      expect ran.exit_code == 0
      expect ran.stdout.contains("Evidence: {10 + rooms.sum(room => room.seats)} candidates")
    }
  })
}

test "a Vietnamese spreadsheet's file is read, with its half marks and loosely typed names"
    with scenarios {
  in_halves = PlanFile {
    reference: "Đợt 1",
    scale: Scale { step: 0.25 },
    papers: ["Đợt 1", "Đợt 2", "Thi bù"].map(name => Paper { name, max: 5, step: 0.5 }),
    shared: [
      Question { name: "Đại số", max: 1.5, papers: ["Đợt 1", "Đợt 2"] },
      Question { name: "Hình học", max: 1.5, papers: ["Đợt 2", "Thi bù"] },
    ],
    cutoffs: [Cutoff { name: "Đạt", score: 5 }, Cutoff { name: "Khá", score: 6.5, margin: 1 }],
    min_support: 6,
  }

  rows = [
    "Đợt 1;1;0;", "Đợt 1;1;0;", "Đợt 1;2,5;1;", "Đợt 1;1,5;0,5;", "Đợt 1;3,5;1;", "Đợt 1;2,5;0,5;",
    "Đợt 1;2,5;1;", "Đợt 1;2;0,5;", "Đợt 1;2;0;", "Đợt 1;4,5;1;", "Đợt 1;3,5;1;", "Đợt 1;3;1;",
    "Đợt 1;1,5;0;", "Đợt 1;2;0,5;", "Đợt 1;2,5;0,5;", "Đợt 1;0;0;", "Đợt 1;5;1,5;", "Đợt 1;1;0;",
    "Đợt 1;1,5;0;", "Đợt 1;4,5;1,5;", "Đợt 1;2,5;1;", "Đợt 1;3;0,5;", "Đợt 1;1,5;1;",
    "Đợt 1;1,5;1;", "Đợt 2;0,5;0;0,5", "Đợt 2;3,5;1,5;0,5", "Đợt 2;0,5;0;0,5", "Đợt 2;1;0;1",
    "Đợt 2;4;1,5;1", "Đợt 2;2,5;1;0,5", "Đợt 2;1;0,5;0,5", "Đợt 2;1,5;0,5;0,5", "Đợt 2;3;1;1",
    "Đợt 2;1,5;1;0,5", "Đợt 2;4;1,5;1", "Đợt 2;2,5;0,5;1,5", "Đợt 2;3,5;1,5;1", "Đợt 2;3;1;1,5",
    " THI BÙ ;2;;0,5", " THI BÙ ;2,5;;0", " THI BÙ ;4;;1", " THI BÙ ;3;;0", " THI BÙ ;5;;1,5",
    " THI BÙ ;4;;1", " THI BÙ ;1,5;;0,5", " THI BÙ ;4;;1", " THI BÙ ;4,5;;1", " THI BÙ ;2,5;;1",
    " THI BÙ ;4;;1", " THI BÙ ;2,5;;0", " THI BÙ ;5;;1,5", " THI BÙ ;3,5;;1,5", " THI BÙ ;1;;0",
    " THI BÙ ;5;;1,5", " THI BÙ ;5;;1,5", " THI BÙ ;0,5;;0", " THI BÙ ;1;;0", " THI BÙ ;4,5;;1,5",
    ";;;",
  ]
  saved = """
    \u{feff}paper,raw,reported,equivalent,support,thin_near
    Đợt 1,0,0,0,1,
    Đợt 1,0.5,1,0.5,4,
    Đợt 1,1,2,1,8,
    Đợt 1,1.5,3,1.5,11,
    Đợt 1,2,4,2,13,
    Đợt 1,2.5,5,2.5,10,
    Đợt 1,3,6,3,9,
    Đợt 1,3.5,7,3.5,4,Khá
    Đợt 1,4,8,4,4,
    Đợt 1,4.5,9,4.5,3,
    Đợt 1,5,10,5,3,
    Đợt 2,0,1,0.43765,1,
    Đợt 2,0.5,2,0.93765,3,
    Đợt 2,1,3,1.43765,6,
    Đợt 2,1.5,4,1.93765,4,Đạt
    Đợt 2,2,5,2.43765,4,Đạt
    Đợt 2,2.5,6,2.93765,4,Khá
    Đợt 2,3,7,3.43765,4,Khá
    Đợt 2,3.5,8,3.93765,2,
    Đợt 2,4,9,4.43765,2,
    Đợt 2,4.5,10,4.93765,2,
    Đợt 2,5,10,5,0,
    Thi bù,0,0,0,0,
    Thi bù,0.5,0,0,0,
    Thi bù,1,0.75,0.431204,0,
    Thi bù,1.5,1.75,0.931204,2,
    Thi bù,2,2.75,1.431204,4,
    Thi bù,2.5,3.75,1.931204,4,
    Thi bù,3,4.75,2.431204,2,Đạt
    Thi bù,3.5,5.75,2.931204,2,Đạt / Khá
    Thi bù,4,6.75,3.431204,4,Khá
    Thi bù,4.5,7.75,3.931204,2,
    Thi bù,5,8.75,4.431204,2,

    """
  stdout = """
    Đợt 1: the reference

    Đợt 2 -> Đợt 1
      Linked to Đợt 1 by the mean method.
      Evidence: 14 candidates, 30% of marks shared, correlation 0.78, overlap 100%.
      The linear method would need 100 candidates on each paper.
      Caution: the groups are 0.38 standard deviations apart on the shared questions,
      so the stronger group's scores may come out too low beside the weaker group's.

    Thi bù -> Đợt 2 -> Đợt 1
      Linked to Đợt 2 by the mean method.
      Evidence: 14 candidates, 30% of marks shared, correlation 0.48, overlap 70%.
      The linear method would need 100 candidates on each paper and a correlation of 0.50.
      Caution: the shared questions say too little to balance these groups.
      Caution: over its whole chain, this group is 0.33 standard deviations stronger than the reference's.

    These scores are near a cutoff, and are supported by fewer than 6 candidates:
    cutoff     paper   raw  reported  support
    Đạt (5)    Đợt 2   1.5         4        4
    Đạt (5)    Đợt 2     2         5        4
    Đạt (5)    Thi bù    3      4.75        2
    Đạt (5)    Thi bù  3.5      5.75        2
    Khá (6.5)  Đợt 1   3.5         7        4
    Khá (6.5)  Đợt 2   2.5         6        4
    Khá (6.5)  Đợt 2     3         7        4
    Khá (6.5)  Thi bù  3.5      5.75        2
    Khá (6.5)  Thi bù    4      6.75        4

    """
  with_old_tables(() => {
    write_file("plan", in_halves.text())
    write_file("scores", "\u{feff}Paper;Total;Đại số;Hình học\r\n{rows.join("\r\n")}\r\n")
    expect run_command("plan scores -o out") == CommandResult { stdout }
    expect read_file("out") == saved
  })
}
