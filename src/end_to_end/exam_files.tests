// Writes the two kinds of file that staff give the command: a plan, and a file of scores.
import json { Json }
import /src/marks { Hundredths }

// A setting that's none is left out of the file, so that the program's default applies.
pub data PlanFile is Json {
  reference: Text = "A",
  scale: Scale = Scale {},
  papers: List<Paper>,
  shared: List<Question>,
  cutoffs: List<Cutoff>? = none,
  min_support: Int? = none,
  min_candidates: Int? = none,
  max_drift: Int? = none,
}

pub data Scale { min: Hundredths = 0, max: Hundredths = 10, step: Hundredths = 0.5 }
pub data Paper { name: Text, max: Int, step: Hundredths? = none, rulings: List<Ruling>? = none }
pub data Question { name: Text, max: Hundredths, papers: List<Text>, leaked_on: List<Text>? = none }
pub data Cutoff { name: Text, score: Hundredths, margin: Hundredths? = none }
pub data Ruling { raw: Hundredths, reported: Hundredths }

pub fn PlanFile.text(self) -> Text { json.encode(self) }

// Each ruling is a raw score and what it reports as.
pub fn PlanFile.with_rulings(self, paper: Str, rulings: [(Hundredths, Hundredths)]) -> PlanFile {
  at = @papers.find_where(listed => listed.name == paper) else panic("the paper is in the plan")
  var ruled = copy self
  ruled.papers[at].rulings = rulings.map(((raw, reported)) => Ruling { raw, reported })
  ruled
}

// Here and in `question`, each letter names a paper.
pub fn papers(letters: Str, out_of: Int) -> List<Paper> {
  names(letters).map(name => Paper { name, max: out_of })
}

pub fn question(name: Str, letters: Str, marks: Hundredths = 1, leaked_on: Str = "") -> Question {
  leaks: List<Text>? = if leaked_on.is_empty() { none } else { names(leaked_on) }
  Question { name, max: marks, papers: names(letters), leaked_on: leaks }
}

fn names(letters: Str) -> List<Text> { letters.char_list().map(letter => "{letter}") }

// Returns a CSV file for this plan, from scores that are written compactly. A paper's letter is
// followed by its candidates. Each has a total, and then a digit for each of the plan's shared
// questions, or - if it wasn't set. So `A 7:2- 4:1-` is two candidates. A count after the letter,
// as in `A*5 7:2- 4:1-`, goes round those until there are that many.
pub fn PlanFile.score_file(self, scores: Str) -> Text {
  var batches = List<(Text, List<Text>)>()
  for word in scores.words() {
    if word.cut(':') is (total, some(answers)) {
      cells = answers.char_list().map(answer => if answer == '-' { "" } else { "{answer}" })
      batches[batches.size - 1].1.push("{total},{cells.join(",")}")
    } else {
      batches.push((word, []))
    }
  }

  var text = "paper,total,{@shared.map(shared => shared.name).join(",")}\n"
  for (heading, rows) in batches {
    (paper, count) = heading.cut('*')
    candidates = (count else "{rows.size}").to_int() else panic("a count follows the *")
    for at in 0..candidates { text += "{paper},{rows[at % rows.size]}\n" }
  }

  text
}

test "compact scores become a row for each candidate" {
  plan = PlanFile { papers: papers("AB", 10), shared: [question("Q", "AB", 2), question("R", "B")] }
  expect plan.score_file("A*3 7:2- 4:1- B 5:01 A*0 1:1-")
    == "paper,total,Q,R\nA,7,2,\nA,4,1,\nA,7,2,\nB,5,0,1\n"
}
