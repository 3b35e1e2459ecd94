// Reads a CSV file that has a row for each candidate, and refuses any row that can't be true.
import csv
import unicode
import ./marks { Hundredths, Marks, show }
import ./plan { Plan, find_paper }
import ./scores { Candidate, Scores }

pub data InvalidLine { line: Size, message: Text }

type Problem { message: Text }

// Where each value is in a row. A file needs columns only for the questions of its own papers.
type Columns { paper: Size, total: Size, questions: List<Size?> }

const separators: List<csv.Separator> = [',', ';', '\t', '|']

// Returns how many candidates the file has.
pub fn read_into(edit scores: Scores, plan: Plan, text: Str) -> Size {
  claim if succeeds and result == 0 { identical(scores, old scores) }

  var line: Size = 1, candidates: Size = 0
  {
    var reader = csv.named_reader(text, find_separator(text))
    reader.rename_columns(unicode.name_key)
    line = reader.line
    columns = find_columns(plan, reader.names)
    while reader.next() {
      line = reader.line
      if reader.row.all(cell => cell.is_blank()) { continue }  // A spreadsheet saves these.
      scores.add(read_candidate(plan, columns, reader.row))
      candidates += 1
    }
  } catch e {
    fail match e {
      csv.ParseError(error) => InvalidLine { line: error.line, message: "{error.kind.message()}" }
      Problem(problem) => InvalidLine { line, message: problem.message }
    }
  }

  candidates
}

// Names and numbers can have commas too, so counting cells may mislead. The right separator is the
// one that gives the header a column "paper". With none, the guess only helps to word the refusal.
fn find_separator(text: Str) -> csv.Separator {
  for separator in separators {
    var reader = csv.reader(text, separator)
    _ = reader.next() catch _ { continue }
    if reader.row.any(name => unicode.name_key(name) == "paper") { return separator }
  }

  csv.guess_separator(text)
}

fn find_columns(plan: Plan, names: [Text]) -> Columns {
  paper = names.find("paper") else fail Problem { message: "there's no column \"paper\"" }
  total = names.find("total") else fail Problem { message: "there's no column \"total\"" }
  questions: List<Size?> = plan.shared.map(question => names.find(unicode.name_key(question.name)))

  // Another column may be a shared question that the plan left out, or may identify candidates.
  for at, name in names {
    if at != paper and at != total and not questions.has(at) {
      fail Problem { message: "column \"{name}\" isn't a shared question in the plan" }
    }
  }

  Columns { paper, total, questions }
}

fn read_candidate(plan: Plan, columns: Columns, row: [Text]) -> Candidate {
  name = row[columns.paper]
  at = find_paper(plan.papers, name) else fail Problem { message: "no paper is named \"{name}\"" }
  paper = plan.papers[at]
  total = read_marks("total", row[columns.total], paper.max)
  if total % paper.step != 0 {
    fail Problem { message: "total must be a multiple of {show(paper.step)}" }
  }

  var answers = List<Marks>(), won: Hundredths = 0, lost: Hundredths = 0
  for position, question in plan.shared {
    cell: Str = if columns.questions[position] is some(column) { row[column] } else { "" }
    if question.is_on(at) {
      answer = read_marks(question.name, cell, question.max)
      won += answer
      lost += question.max - answer
      answers.push(answer)
    } else if cell.is_blank() {
      answers.push(0)
    } else {
      fail Problem { message: "{question.name} isn't on \"{paper.name}\", so it must be empty" }
    }
  }

  if not won <= total <= paper.max - lost {
    fail Problem {
      message: "a total of {show(total)} is impossible with {show(won)} on the shared questions",
    }
  }

  Candidate { paper: at, total: total.units / paper.step.units, answers }
}

fn read_marks(column: Str, cell: Str, out_of: Marks) -> Marks {
  if cell.is_blank() { fail Problem { message: "{column} is missing" } }
  if parse_number(cell.trim()) is some(number) and 0 <= number <= out_of { return number }
  fail Problem { message: "{column} must be from 0 to {show(out_of)}, with at most two decimals" }
}

// Accepts a decimal point, or the decimal comma that Vietnamese uses. Three digits after either are
// refused even if they end in zeros, since 1.200 probably means 1200.
fn parse_number(text: Str) -> Hundredths? {
  written = text.replace(",", ".")
  if written.cut('.').1 is some(decimals) and decimals.size > 2 { return none }
  Hundredths.read(written)
}
