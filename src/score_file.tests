import ./samples
import ./scores { Tally }

fn load(text: Str) -> Scores {
  exam = samples.four_papers([[0, 1, 2], [0, 1]])
  var loaded = Scores.new(exam)
  _ = read_into(edit loaded, exam, text)
  loaded
}

fn refusal(text: Str) -> Text {
  _ = load(text) catch e { return "{e.line}: {e.message}" }
  "accepted"
}

fn row_refusal(row: Str) -> Text { refusal("paper,total,Q1,Q2\n{row}\n") }

test "a group is scored on just the questions that are asked for" {
  loaded = load("paper,total,Q1,Q2\nA,7,2,1\nA,7,1,2\n,,,\nC,4,1,\n")
  expect loaded.by_total(0) == [0, 0, 0, 0, 0, 0, 0, 2, 0, 0, 0]
  expect loaded.group(0, [0, 1]).tallies == [Tally { total: 7, shared: 3, candidates: 2 }]
  expect loaded.group(0, [0]).tallies.map(tally => tally.shared) == [1, 2]
  expect loaded.group(2, [0]).tallies == [Tally { total: 4, shared: 1, candidates: 1 }]
}

test "a file from a Vietnamese spreadsheet is read" {
  loaded = load("\u{feff}q1;Paper;Total\r\n1,25; c ;7,00\r\n")
  expect loaded.group(2, [0]).tallies == [Tally { total: 7, shared: 1.25, candidates: 1 }]
}

test "commas in a block's name don't hide the semicolons" {
  var exam = samples.four_papers([[0, 1]])
  exam.shared[0].name = "Câu 1, 2, 3, 4"
  var loaded = Scores.new(exam)
  _ = read_into(edit loaded, exam, "paper;total;Câu 1, 2, 3, 4\nA;7,00;1,50\n")
  expect loaded.group(0, [0]).tallies == [Tally { total: 7, shared: 1.5, candidates: 1 }]
}

table Mark  | char: csv.Separator {
  comma     | ','
  semicolon | ';'
  tab       | '\t'
  bar       | '|'
}

test "a file is read whatever separates its cells and the parts of its names" (
  separator: Mark,
  in_paper: List<Mark>,
  in_question: List<Mark>,
) {
  paper = "P" + in_paper.map(mark => "{Char(mark.char)} 1").join("")
  question = "Q" + in_question.map(mark => "{Char(mark.char)} 1").join("")
  var exam = samples.four_papers([[0, 1]])
  exam.papers[0].name = paper
  exam.shared[0].name = question

  var sheet = csv.Writer.for_programs(separator.char), loaded = Scores.new(exam)
  sheet.write_row([question, "Paper", "total"])
  sheet.write_row([each("1.5", "1,5"), paper, "7"])
  _ = read_into(edit loaded, exam, sheet.take_text())
  expect loaded.group(0, [0]).tallies == [Tally { total: 7, shared: 1.5, candidates: 1 }]
}

test "the header has to match the plan" {
  expect refusal("") == `1: there's no column "paper"`
  expect refusal("paper,Q1\n") == `1: there's no column "total"`
  expect refusal("paper,total,name\n") == `1: column "name" isn't a shared question in the plan`
  expect refusal("paper,total,Q1,q1\n").starts_with("1: ")
  expect refusal("paper,total,Q1\nC,5,1\nA,5,1\n") == "3: Q2 is missing"
}

test "a row has to match its paper" {
  expect row_refusal("E,5,1,1") == `2: no paper is named "E"`
  expect row_refusal("A,5,1,") == "2: Q2 is missing"
  expect row_refusal("A,,1,1") == "2: total is missing"
  expect row_refusal("C,5,1,0") == `2: Q2 isn't on "C", so it must be empty`
  expect row_refusal("A,5.5,1,1") == "2: total must be a multiple of 1"
  expect row_refusal("A,5,3,1") == "2: Q1 must be from 0 to 2, with at most two decimals"
  expect row_refusal("A,5,1").starts_with("2: ")
}

test "a total has to be a number that the paper can give" {
  total = each("11", "-1", "x", "5.000", "99999999999999999999")
  expect row_refusal("A,{total},0,0") == "2: total must be from 0 to 10, with at most two decimals"
}

test "a total has to agree with the shared questions" {
  expect row_refusal("A,3,2,2") == "2: a total of 3 is impossible with 4 on the shared questions"
  expect row_refusal("A,10,2,1") == "2: a total of 10 is impossible with 3 on the shared questions"
  expect row_refusal("A,9,1,1") == "2: a total of 9 is impossible with 2 on the shared questions"
  expect row_refusal(each("A,4,2,2", "A,9,2,1", "A, 8, 1, 1")) == "accepted"
}

test "a damaged file is read or refused, without a panic" (position: u8, damage: Text) {
  var text = "paper,total,Q1,Q2\nA,7,2,1\nC,4,\"1,5\",\n"
  text.insert(Int(position) % text.size, damage)
  _ = refusal(text)
}
