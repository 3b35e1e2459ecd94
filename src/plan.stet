// The staff's description of an exam: its papers, the questions that they share, and its scale.
import json { Json }
import unicode
import ./marks { Hundredths, Marks, PositiveMarks, show }
import ./scale { Scale }

pub type Name = Text where not it.is_blank(), "can't be blank"
pub type Headcount = Int where it >= 1, "must be at least 1"
pub type DriftLimit = Int where 1 <= it <= 100, "must be from 1 to 100"

// A paper's raw scores run from 0 to `max`, in steps of `step`.
pub data Paper { name: Name, max: PositiveMarks, step: PositiveMarks = 1 }
  where has_whole_steps(max, step)

fn has_whole_steps(max: PositiveMarks, step: PositiveMarks) -> Bool { max.units % step.units == 0 }

// A question, or a block of them, that's on each of `papers` and counts toward its total.
pub data Question { name: Name, max: PositiveMarks, papers: List<Size>, leaked_on: List<Size> = [] }

// A reported score that matters, such as a pass mark. Scores within `margin` of it are near it.
pub data Cutoff { name: Name, score: Marks, margin: Marks? = none }

// What the board has ruled that a paper's raw score reports as. Rulings aren't kept in `Paper`,
// which Python is given, so that they can't reach a link.
pub type Rulings = Map<(Size, Marks), Marks>

// Here and in the rest of the program, a paper is identified by its position in `papers`, and a
// question by its position in `shared`.
pub data Plan {
  papers: List<Paper>,
  reference: Size,
  shared: List<Question>,
  scale: Scale,
  cutoffs: List<Cutoff>,
  min_support: Size,
  min_candidates: Headcount,  // on each paper of a link
  max_drift: DriftLimit,      // in percent of a question's marks
  rulings: Rulings = Map(),
} where reference < papers.size, rulings.all((_, reported) => scale.has_step(reported))

pub data InvalidPlan { message: Text }

// The plan as the staff write it, with names in place of positions.
data WrittenPlan is Json {
  papers: List<WrittenPaper>,
  reference: Name,
  shared: List<WrittenQuestion>,
  scale: Scale,
  cutoffs: List<Cutoff> = [],
  min_support: Size = 30,
  min_candidates: Headcount = 10,
  max_drift: DriftLimit = 10,
}

// A `Paper` with its rulings. Its steps are tested here, so that the refusal says which it is.
data WrittenPaper {
  name: Name,
  max: PositiveMarks,
  step: PositiveMarks = 1,
  rulings: List<WrittenRuling> = [],
} where has_whole_steps(max, step), "max must be a whole number of steps"

data WrittenRuling { raw: Marks, reported: Marks }

data WrittenQuestion {
  name: Name,
  max: PositiveMarks,
  papers: List<Name>,
  leaked_on: List<Name> = [],
}

pub fn Paper.score_count(self) -> Size { @max.units / @step.units + 1 }

// Returns the raw score that's this many steps above zero.
pub fn Paper.score(self, steps: Size) -> Marks { @step * steps }

// Vietnamese keyboards can encode one accented letter in two ways, so names are compared by key.
pub fn find_paper(papers: [Paper], name: Str) -> Size? {
  key = unicode.name_key(name)
  papers.find_where(paper => unicode.name_key(paper.name) == key)
}

// Returns the score that the board has ruled on for a raw score, if any.
pub fn Plan.ruling(self, paper: Size, raw: Marks) -> Marks? { @rulings.get((paper, raw)) }

pub fn Question.is_on(self, paper: Size) -> Bool { @papers.has(paper) }

pub spec fn Plan.is_common(self, question: Size, a: Size, b: Size) -> Bool {
  question < @shared.size and @shared[question].papers.has(a) and @shared[question].papers.has(b)
}

pub spec fn have_common_question(plan: Plan, a: Size, b: Size) -> Bool {
  any question in plan.shared { question.papers.has(a) and question.papers.has(b) }
}

// Returns the questions that are on both papers, in the plan's order.
pub fn Plan.common_questions(self, a: Size, b: Size) -> List<Size> {
  claim every at: Size {
    result.count_of(at) == if @is_common(at, a, b) { 1 } else { 0 }
  }

  var common = List<Size>()
  for at, question in @shared {
    if question.is_on(a) and question.is_on(b) { common.push(at) }
  }

  common
}

// Returns the shared questions that are on this paper, in the plan's order.
pub fn Plan.questions_on(self, paper: Size) -> List<Size> {
  var own = List<Size>()
  for at, question in @shared {
    if question.is_on(paper) { own.push(at) }
  }

  own
}

// What the questions are worth, in hundredths of a mark.
pub spec fn Plan.units_of(self, questions: [Size]) -> Int {
  questions.sum(at => if at < @shared.size { @shared[at].max.units } else { 0 })
}

pub fn Plan.marks_of(self, questions: [Size]) -> Hundredths {
  claim result.units == @units_of(questions)

  questions.sum(at => @shared[at].max)
}

pub fn Plan.read(source: [u8]) -> Plan {
  written = json.decode_strict<WrittenPlan>(source) catch e { fail InvalidPlan { message: "{e}" } }
  check_distinct("papers", written.papers.map(paper => paper.name))
  check_distinct("cutoffs", written.cutoffs.map(cutoff => cutoff.name))

  var columns: List<Name> = ["paper", "total"]
  for question in written.shared { columns.push(question.name) }
  check_distinct("columns of scores", columns)

  papers = written.papers.map(paper => Paper { name: paper.name, max: paper.max, step: paper.step })
  plan = Plan {
    papers,
    reference: position_of(papers, written.reference),
    shared: written.shared.map(question => resolve(question, papers)),
    scale: written.scale,
    cutoffs: written.cutoffs,
    min_support: written.min_support,
    min_candidates: written.min_candidates,
    max_drift: written.max_drift,
    rulings: collect_rulings(written.papers, written.scale),
  }

  plan.check_marks()
  plan
}

fn resolve(question: WrittenQuestion, papers: [Paper]) -> Question {
  check_distinct("papers of question \"{question.name}\"", question.papers)
  positions = question.papers.map(name => position_of(papers, name))
  leaked_on = question.leaked_on.map(name => {
    if find_paper(papers, name) is some(paper) and positions.has(paper) { return paper }
    fail InvalidPlan { message: "leaked_on: \"{question.name}\" isn't on \"{name}\"" }
  })

  Question { name: question.name, max: question.max, papers: positions, leaked_on }
}

fn collect_rulings(papers: [WrittenPaper], scale: Scale) -> Rulings {
  var rulings: Rulings = Map()
  for at, paper in papers {
    for ruling in paper.rulings {
      problem = if ruling.raw > paper.max or ruling.raw % paper.step != 0 {
        "{show(ruling.raw)} isn't one of its raw scores"
      } else if not scale.has_step(ruling.reported) {
        "{show(ruling.reported)} isn't one of the scale's steps"
      } else if rulings.has((at, ruling.raw)) {
        "{show(ruling.raw)} is listed twice"
      } else {
        rulings[(at, ruling.raw)] = ruling.reported
        continue
      }

      fail InvalidPlan { message: "rulings of \"{paper.name}\": {problem}" }
    }
  }

  rulings
}

fn position_of(papers: [Paper], name: Str) -> Size {
  find_paper(papers, name) else fail InvalidPlan { message: "no paper is named \"{name}\"" }
}

fn check_distinct(things: Str, names: [Name]) {
  var seen = Set<Text>()
  for name in names {
    if not seen.add(unicode.name_key(name)) {
      fail InvalidPlan { message: "two {things} are named \"{name}\"" }
    }
  }
}

fn Plan.check_marks(self) {
  for at, paper in @papers {
    if @marks_of(@questions_on(at)) > paper.max {
      fail InvalidPlan {
        message: "the shared questions of \"{paper.name}\" exceed its {show(paper.max)} marks",
      }
    }
  }

  for cutoff in @cutoffs {
    if not @scale.min <= cutoff.score <= @scale.max {
      fail InvalidPlan { message: "cutoff \"{cutoff.name}\" is outside the scale" }
    }
  }
}
