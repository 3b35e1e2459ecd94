// A generated exam, the files that staff would write for it, and what the rules say of it.
// It calls none of the program's code, so that it can't share a mistake.
import /src/drift_model { Answers }
import /src/marks { Hundredths }
import ./exam_files { Cutoff, Paper, PlanFile, Question, Scale }

pub type PaperNumber = Int where 0 <= it < 4
type Answer = Int where 0 <= it <= 2
type Tenths = Int where 0 <= it <= 10

pub table Length | max: Int | step: Hundredths {
  short          | 6        | 1
  medium         | 10       | 0.5
  long           | 21       | 0.25
}

pub table Range | min: Hundredths | max: Hundredths | step: Hundredths {
  quarters      | 0               | 10              | 0.25
  grades        | 1               | 5               | 2
  points        | 200             | 800             | 10
}

table Crowd | size: Int {
  one       | 1
  few       | 15
  many      | 100
}

// Candidates with the same marks. `rest` is how much they got of the questions that aren't shared.
data Batch { answers: [Answer; 3], rest: Tenths, crowd: Crowd }
type Batches = List<Batch> where 1 <= it.size <= 6

// There are three shared questions, of two marks each.
pub type Sitting { pub length: Length, has_question: [Bool; 3], batches: Batches }

// Both are parts of the scale: `place` counts its tenths, and `margin` its fiftieths.
data Line { place: Tenths, margin: Tenths? }

type QuestionNumber = Int where 0 <= it < 3
data Leak { question: QuestionNumber, paper: PaperNumber }
type Leaks = List<Leak> where it.size <= 2

table Tolerance | max_drift: Int {
  no_limit      | 100
  usual         | 10
  loose         | 40
  strict        | 1
}

pub type Exam {
  pub sittings: [Sitting; 4],
  pub reference: PaperNumber,
  pub scale: Range,
  cutoffs: [Line; 3],
  leaks: Leaks,
  tolerance: Tolerance,
}

const questions = [0, 1, 2]
pub const papers = [0, 1, 2, 3]

fn Exam.cutoff_score(self, cutoff: Int) -> Hundredths {
  @scale.min + (@scale.max - @scale.min).div(10, :down) * @cutoffs[cutoff].place
}

fn Exam.margin(self, cutoff: Int) -> Hundredths? {
  @cutoffs[cutoff].margin.map(parts => (@scale.max - @scale.min).div(50, :down) * parts)
}

fn names(chosen: [Int]) -> List<Text> { chosen.map(paper => "P{paper}") }

pub fn Exam.plan(self, minimum: Int) -> PlanFile {
  listed = papers.map(paper => {
    length = @sittings[paper].length
    Paper { name: "P{paper}", max: length.max, step: length.step }
  })

  shared = questions.map(question => {
    on = papers.filter(paper => @sittings[paper].has_question[question])
    leaked_on = on.filter(paper => @leaks.has(Leak { question, paper }))
    Question { name: "Q{question}", max: 2, papers: names(on), leaked_on: names(leaked_on) }
  })

  cutoffs = List.filled_by(3, cutoff => {
    Cutoff { name: "C{cutoff}", score: @cutoff_score(cutoff), margin: @margin(cutoff) }
  })

  PlanFile {
    reference: "P{@reference}",
    scale: Scale { min: @scale.min, max: @scale.max, step: @scale.step },
    papers: listed,
    shared,
    cutoffs,
    min_candidates: minimum,
    max_drift: @tolerance.max_drift,
  }
}

// The candidates are dealt into files 0 and 1, whose columns aren't in the plan's order. File 1 has
// an empty line, so that an even deal doesn't make it a copy.
pub fn Exam.score_file(self, file: Int) -> Text {
  var text = "Q2,total,Q0,paper,Q1\n" + "\n".repeat(file)
  for paper, sitting in @sittings {
    for batch in sitting.batches {
      cells = questions.map(at => if sitting.has_question[at] { "{batch.answers[at]}" } else { "" })
      row = "{cells[2]},{@total(paper, batch)},{cells[0]},P{paper},{cells[1]}\n"
      text.add(row.repeat((batch.crowd.size + file) / 2))
    }
  }

  text
}

fn Exam.common(self, a: Int, b: Int) -> List<Int> {
  questions.filter(at => @sittings[a].has_question[at] and @sittings[b].has_question[at])
}

fn Exam.total(self, paper: Int, batch: Batch) -> Hundredths {
  (own, length) = (@common(paper, paper), @sittings[paper].length)
  other_steps = 100 * (length.max - 2 * own.size) / length.step.units
  Hundredths(batch.won(own)) + length.step * (other_steps * batch.rest / 10)
}

fn Batch.won(self, asked: [Int]) -> Int { asked.sum(at => @answers[at]) }

fn Exam.count(self, paper: Int, is_counted: fn(Batch) -> Bool) -> Int {
  @sittings[paper].batches.filter(is_counted).sum(batch => batch.crowd.size)
}

pub fn Exam.candidates(self, paper: Int) -> Int { @count(paper, _ => true) }

fn Exam.answers(self, paper: Int) -> List<Answers> {
  @sittings[paper].batches.map(batch => Answers {
    marks: List.filled_by(3, at => batch.answers[at]),
    candidates: batch.crowd.size,
  })
}

// Returns the questions that link the papers, and the lines that report what's set aside.
fn Exam.screen(self, a: Int, b: Int) -> (List<Int>, Text) {
  var kept = List<Int>(), lines = ""
  for question in @common(a, b) {
    if @leaks.has(Leak { question, paper: a }) or @leaks.has(Leak { question, paper: b }) {
      lines += "  Q{question}: leaked.\n"
    } else {
      kept.push(question)
    }
  }

  after_leaks = kept.size
  while kept.size > 0 and 3 * (after_leaks - kept.size) <= after_leaks {
    (question, percent) = drift_model.next_drift(
      @answers(a),
      @answers(b),
      kept,
      [2, 2, 2],
      @tolerance.max_drift,
    ) else return (kept, lines)
    lines += "  Q{question}: {percent.abs()}% easier on P{if percent > 0 { b } else { a }}.\n"
    kept = kept.filter(other => other != question)
  }

  ([], if lines.is_empty() { "" } else { lines + "  Too little is left to link them.\n" })
}

pub fn Exam.set_aside_sections(self, minimum: Int) -> List<Text> {
  large = papers.filter(paper => @candidates(paper) >= minimum)
  var sections = List<Text>()
  for at, a in large {
    for b in large[at + 1..] {
      lines = @screen(a, b).1
      if not lines.is_empty() { sections.push("Set aside between P{a} and P{b}:\n{lines}") }
    }
  }

  sections
}

// Whether shared questions lead to the reference, if nothing is set aside.
pub fn Exam.is_connected(self, paper: Int, minimum: Int, hops: Int = 3) -> Bool {
  if paper == @reference { return true }
  hops > 0 and @candidates(paper) >= minimum and papers.any(next => {
    @common(paper, next).size > 0
      and @candidates(next) >= minimum
      and @is_connected(next, minimum, hops - 1)
  })
}

// Whether each paper of the route links to the next, and the chain isn't barred.
pub fn Exam.allows(self, route: [Int], minimum: Int) -> Bool {
  kept = List.filled_by(route.size - 1, at => @screen(route[at], route[at + 1]).0)
  for to in 1..route.size {
    for from in 0..to {
      (a, b) = (route[from], route[to])
      if min(@candidates(a), @candidates(b)) < minimum or kept[from].is_empty() { return false }
      set_aside = @screen(min(a, b), max(a, b)).1.lines()
      carried = questions.filter(question => kept[from..to].all(link => link.has(question)))
      if carried.any(question => set_aside.any(line => line.starts_with("  Q{question}: "))) {
        return false
      }
    }
  }

  true
}

// How many of the paper's candidates scored close to `score`, which is in millionths of a mark.
pub fn Exam.close_to(self, paper: Int, score: Int) -> Int {
  length = @sittings[paper].length
  reach = max(length.max * 1_000_000 / 40, length.step.units * 10_000)
  @count(paper, batch => (@total(paper, batch).units * 10_000 - score).abs() <= reach)
}

pub fn Exam.is_near(self, cutoff: Int, reported: [Hundredths], at: Int) -> Bool {
  score = @cutoff_score(cutoff)
  margin = @margin(cutoff) else (@scale.max - @scale.min).div(20, :down)
  missing = reported.count(other => other < score)
  (reported[at] - score).abs() <= margin
    or (0 < missing < reported.size and (at == missing - 1 or at == missing))
}

// One paper's side of a link. `shared` and `overlap` are in percent.
pub data Side { candidates: Int, shared: Int, overlap: Int }

pub fn Exam.evidence(self, paper: Int, other: Int) -> Side {
  both = @screen(paper, other).0
  size = @candidates(paper)
  theirs = @sittings[other].batches.map(batch => batch.won(both))
  matched = @count(paper, batch => theirs.has(batch.won(both)))
  shared = 200 * both.size / @sittings[paper].length.max
  Side { candidates: size, shared, overlap: 100 * matched / size }
}

// In hundredths of a standard deviation. It's minus if the paper's group did worse than the
// other's.
fn Exam.gap(self, paper: Int, other: Int) -> Int {
  both = @screen(paper, other).0
  (ours, theirs) = (@sittings[paper].batches, @sittings[other].batches)
  (a, b) = (@candidates(paper), @candidates(other))
  (won_a, won_b) = (power_sum(ours, both, 1), power_sum(theirs, both, 1))

  // The difference of the means is lead / (a * b), and the variance is scatter / (a + b)^2.
  lead = won_a * b - won_b * a
  scatter = (a + b) * power_sum(ours + theirs, both, 2) - (won_a + won_b).pow(2)
  var size = 0
  while square(size * a * b) * scatter < square(100 * lead * (a + b)) { size += 1 }
  size * lead.sign()
}

fn square(n: Int) -> i128 { i128(n) * i128(n) }

fn power_sum(batches: [Batch], asked: [Int], power: Size) -> Int {
  batches.sum(batch => batch.crowd.size * batch.won(asked).pow(power))
}

// Returns the route's line about its whole chain, if it needs one.
pub fn Exam.chain_caution(self, route: [Int]) -> Text? {
  gaps = List.filled_by(route.size - 1, at => @gap(route[at], route[at + 1]))
  if gaps.size < 2 or gaps.sum().abs() <= 25 { return none }
  way = if gaps.sum() > 0 { "stronger" } else { "weaker" }
  "  Caution: over its whole chain, this group is {Hundredths.units(gaps.sum().abs())} "
    + "standard deviations {way} than the reference's."
}

pub fn Exam.cautions(self, reported: [Hundredths]) -> Text {
  var lines = ""
  for cutoff in 0..3 {
    score = @cutoff_score(cutoff)
    title = "C{cutoff} ({score.text().without_trailing_zeros()})"
    if reported.all(other => other < score) {
      lines += "  Caution: even full marks on this paper miss {title}.\n"
    } else if score > @scale.min and reported.all(other => other >= score) {
      lines += "  Caution: even a zero on this paper reaches {title}.\n"
    }
  }

  lines
}

// A ruling is on the raw score that's `place` tenths of the way up its paper, and moves it by
// `shift` of the scale's steps. The moves are small, so that many tables stay in order.
pub data Ruling { paper: PaperNumber, place: Tenths, shift: Shift }
pub type Shift = Int where -2 <= it <= 2
pub type Rulings = List<Ruling> where 1 <= it.size <= 4

// Returns the paper's ruled scores, by raw score. A paper with no table has no `calculated` scores.
pub fn Exam.ruled_scores(
  self,
  paper: Int,
  rulings: [Ruling],
  calculated: [Hundredths],
) -> Map<Hundredths, Hundredths> {
  length = @sittings[paper].length
  Map.of(rulings.filter(ruling => ruling.paper == paper), ruling => {
    at = 100 * length.max / length.step.units * ruling.place / 10
    moved = (calculated.get(at) else @scale.min) + @scale.step * ruling.shift
    (length.step * at, max(@scale.min, min(moved, @scale.max)))
  })
}
