// Candidates' scores. Only counts are kept, so the order of the rows can't affect a table.
import ./marks { Hundredths, Marks }
import ./plan { Paper, Plan }

// `total` counts the paper's steps. `answers` has the marks for each of the plan's shared
// questions, and zero for those that aren't on this paper.
pub data Candidate { paper: Size, total: Size, answers: List<Marks> }

// How many candidates had this total, and this score on the shared questions.
pub data Tally { total: Marks, shared: Marks, candidates: Size }

// Those who sat one paper, scored on some of its shared questions.
pub data Group { paper: Paper, tallies: List<Tally> }

pub fn Group.size(self) -> Size { @tallies.sum(tally => tally.candidates) }

// The candidates of one paper who have the same shared score. `won` has their marks on each
// question, added up in hundredths.
pub data Band { candidates: Size, won: List<Int> }

// A total, in steps, and the marks on each of one paper's shared questions.
type Sheet { total: Size, answers: List<Marks> }

// `by_total` has a count for each raw score. `questions` has the positions in the plan of the
// paper's shared questions, in the order of a sheet's answers.
type Sitting {
  paper: Paper,
  by_total: List<Size>,
  questions: List<Size>,
  sheets: Map<Sheet, Int> = Map(),  // how many candidates had each
}

pub type Scores { sittings: List<Sitting> }

pub fn Scores.new(plan: Plan) -> Scores {
  Scores { sittings: List.filled_by(plan.papers.size, paper => empty_sitting(plan, paper)) }
}

fn empty_sitting(plan: Plan, at: Size) -> Sitting {
  paper = plan.papers[at]
  Sitting { paper, by_total: List.filled(paper.score_count(), 0), questions: plan.questions_on(at) }
}

pub fn Scores.add(edit self, candidate: Candidate) {
  edit sitting = @sittings[candidate.paper]
  sitting.by_total[candidate.total] += 1
  answers = sitting.questions.map(question => candidate.answers[question])
  sitting.sheets.increment(Sheet { total: candidate.total, answers })
}

pub spec fn Scores.has_paper(self, paper: Size) -> Bool { paper < @sittings.size }

// Returns how many candidates had each of the paper's raw scores.
pub fn Scores.by_total(self, paper: Size) -> [Size] { @sittings[paper].by_total }

pub spec fn Scores.turnout(self, paper: Size) -> Int {
  if paper < @sittings.size { @sittings[paper].sheets.values().sum() } else { 0 }
}

pub fn Scores.candidates(self, paper: Size) -> Int {
  claim result == @turnout(paper)

  @sittings[paper].sheets.values().sum()
}

// Returns where each of these questions is in a sheet's answers.
fn Sitting.columns(self, questions: [Size]) -> List<Size> {
  claim result.size == questions.size
    and every at, column in result { @questions.find(questions[at]) == column }

  questions.map(question => @questions.find(question) else panic("the question is on the paper"))
}

spec fn Sheet.units_at(self, column: Size?) -> Int {
  if column is some(at) and at < @answers.size { @answers[at].units } else { 0 }
}

fn Sheet.won(self, columns: [Size]) -> Marks {
  claim result.units == columns.sum(column => @units_at(column))

  columns.sum(column => @answers[column])
}

// The sheet's score on these questions, in hundredths. No other answer comes into it.
spec fn Sitting.score_on(self, sheet: Sheet, questions: [Size]) -> Int {
  questions.sum(question => sheet.units_at(@questions.find(question)))
}

spec fn Sitting.count(
  self,
  sheets: [MapEntry<Sheet, Int>],
  questions: [Size],
  total: Int,
  shared: Int,
) -> Int {
  sheets.sum(entry => if entry.key.total == total and @score_on(entry.key, questions) == shared {
    entry.value
  } else {
    0
  })
}

pub fn Scores.group(self, paper: Size, questions: [Size]) -> Group {
  claim result.tallies.sum(tally => tally.candidates) == @turnout(paper)

  // Each tally counts just the candidates with its total, and its score on these questions.
  claim every tally in result.tallies {
    own = @sittings[paper]
    tally.candidates == own.count(
      own.sheets.entry_list(),
      questions,
      tally.total.units / own.paper.step.units,
      tally.shared.units,
    )
  }

  sitting = @sittings[paper]
  columns = sitting.columns(questions)
  var counts = Map<(Size, Marks), Int>()
  for sheet, candidates in sitting.sheets {
    invariant counts.values().sum() + _rest.entry_list().sum(entry => entry.value)
      == sitting.sheets.values().sum()
    invariant every total: Size {
      every shared: Marks {
        (counts.get((total, shared)) else 0)
            + sitting.count(_rest.entry_list(), questions, total, shared.units)
          == sitting.count(sitting.sheets.entry_list(), questions, total, shared.units)
      }
    }

    won = sheet.won(columns)
    prove won.units == sitting.score_on(sheet, questions)
    counts.get_or_insert((sheet.total, won), 0) += candidates
  }

  var tallies = List<Tally>()
  for (total, shared), candidates in counts {
    invariant tallies.sum(tally => tally.candidates) + _rest.entry_list().sum(entry => entry.value)
      == counts.values().sum()
    invariant every tally in tallies {
      tally.candidates == sitting.count(
        sitting.sheets.entry_list(),
        questions,
        tally.total.units / sitting.paper.step.units,
        tally.shared.units,
      )
    }

    tallies.push(Tally { total: sitting.paper.score(total), shared, candidates })
  }

  tallies.sort_by(tally => (tally.total, tally.shared))
  Group { paper: sitting.paper, tallies }
}

// Returns the paper's candidates by their score on these questions.
pub fn Scores.bands(self, paper: Size, questions: [Size]) -> Map<Marks, Band> {
  sitting = @sittings[paper]
  columns = sitting.columns(questions)
  var bands = Map<Marks, Band>()
  for sheet, candidates in sitting.sheets {
    edit band = bands.get_or_insert_by(sheet.won(columns), () => Band {
      candidates: 0,
      won: List.filled(columns.size, 0),
    })

    band.candidates += candidates
    for at, column in columns { band.won[at] += candidates * sheet.answers[column].units }
  }

  bands
}
