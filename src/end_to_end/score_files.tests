// Which score files are counted, and which are refused.
import server/scenarios { CommandResult, run_command, write_file }
import ./exam_files { Cutoff, PlanFile, papers, question }
import ./machine { expect_refusal, with_old_tables }

const plan = PlanFile {
  papers: papers("AB", out_of: 20),
  shared: [question("Q", "AB", marks: 4)],
  cutoffs: [Cutoff { name: "Pass", score: 5, margin: 0 }],
  min_support: 3,
}

const scores_of_b = "B*10 8:2 5:1 11:3 2:0 14:4"

// Files "a" and "b" each have one paper's scores.
fn with_two_sittings(scene: fn()) {
  with_old_tables(() => {
    write_file("plan", plan.text())
    write_file("a", plan.score_file("A*20 10:2 7:1 13:3 4:0 16:4"))
    write_file("b", plan.score_file(scores_of_b))
    scene()
  })
}

test "a copy of a score file is refused" with scenarios {
  with_two_sittings(() => {
    write_file("b (1)", plan.score_file(scores_of_b))
    expect_refusal(run_command("plan b a 'b (1)' --out out"), "b (1) is a copy of b")
  })
}

test "a file with another's rows in a different order is counted" with scenarios {
  stdout = """
    A: the reference

    B -> A
      Linked to A by the mean method.
      Evidence: 20 candidates, 20% of marks shared, correlation 1.00, overlap 100%.
      The linear method would need 100 candidates on each paper.

    No score near a cutoff is supported by fewer than 3 candidates.

    """
  with_two_sittings(() => {
    write_file("b2", plan.score_file("B*10 14:4 2:0 11:3 5:1 8:2"))
    expect run_command("plan b a b2 --out out") == CommandResult { stdout }
  })
}

test "equal files with no candidates aren't copies" with scenarios {
  empty = "paper,total,Q\n" + each("", "\n,,\n")
  stdout = """
    A: the reference

    B -> A
      Linked to A by the mean method.
      Evidence: 10 candidates, 20% of marks shared, correlation 1.00, overlap 100%.
      The linear method would need 100 candidates on each paper.

    These scores are near a cutoff, and are supported by fewer than 3 candidates:
    cutoff    paper  raw  reported  support
    Pass (5)  B        7       4.5        2
    Pass (5)  B        8         5        2

    """
  with_two_sittings(() => {
    write_file("empty1", empty)
    write_file("empty2", empty)
    expect run_command("plan a b empty1 empty2 --out out") == CommandResult { stdout }
  })
}

// There are few kinds of room, so that two often have the same file, or nearly.
type Seats = Int where 0 <= it <= 2
type Total = Int where 4 <= it <= 5
type Layout = plain | byte_order_mark | windows_lines | empty_line
data Room { seats: Seats, total: Total, layout: Layout }
type Rooms = List<Room> where it.size <= 5

fn Room.score_file(self) -> Text {
  text = plan.score_file("B*{@seats} {@total}:1")
  match @layout {
    :plain => text
    :byte_order_mark => "\u{feff}{text}"
    :windows_lines => text.replace("\n", "\r\n")
    :empty_line => "{text}\n"
  }
}

test "every row counts once, unless a file with candidates is a copy" (rooms: Rooms)
    with scenarios {
  with_two_sittings(() => {
    var command = "plan a b --out out", copies = List<Text>()
    for at, room in rooms {
      write_file("room{at}", room.score_file())
      command += " room{at}"
      if room.seats > 0 and rooms[..at].find(room) is some(first) {
        copies.push("room{at} is a copy of room{first}")
      }
    }

    if copies.first() is some(message) {
      expect_refusal(run_command(command), message)
    } else {
      ran = run_command(command)
      expect ran.exit_code == 0
      expect ran.stdout.contains("Evidence: {10 + rooms.sum(room => room.seats)} candidates")
    }
  })
}
