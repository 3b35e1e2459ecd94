import ./samples { four_papers }

type PaperNumber = Int where 0 <= it < 4
type Answer = Int where 0 <= it <= 2
type OtherSteps = Int where 0 <= it <= 8
data Person { paper: PaperNumber, answers: [Answer; 3], other: OtherSteps }

// What the person got on the questions that their paper shares with `other`.
fn Person.won(self, exam: Plan, other: Size) -> Int {
  both =
    [0, 1, 2].filter(at => exam.shared[at].papers.has(@paper) and exam.shared[at].papers.has(other))
  both.sum(at => @answers[at])
}

fn Person.half_marks(self, exam: Plan) -> Int { 2 * @won(exam, @paper) + @other }

test "the counts agree with a plain list of candidates" (
  sharing: [Set<PaperNumber>; 3],
  people: List<Person>,
) {
  lists: List<List<Size>> = sharing.map(papers => papers.map(paper => Size(paper)))
  var exam = four_papers(lists)
  exam.papers = exam.papers.map(paper => Paper { ..paper, step: 0.5 })
  var counted = Scores.new(exam)
  for person in people {
    answers: List<Marks> = List.filled_by(3, at => {
      if exam.shared[at].is_on(person.paper) { Hundredths(person.answers[at]) } else { 0 }
    })

    counted.add(Candidate { paper: person.paper, total: person.half_marks(exam), answers })
  }

  for paper in 0..4 {
    own = people.filter(person => person.paper == paper)
    expect counted.by_total(paper)
      == List.filled_by(21, total => own.count(person => person.half_marks(exam) == total))
    for other in 0..4 {
      if other == paper or not lists.any(papers => papers.has(paper) and papers.has(other)) {
        continue
      }

      group = counted.group(paper, exam.common_questions(paper, other))
      expect group.paper == exam.papers[paper]
      expect group.tallies.flat_map(
        tally => List.filled(tally.candidates, (tally.total.units, tally.shared.units))
      ) == own.map(person => (50 * person.half_marks(exam), 100 * person.won(exam, other))).sorted()
    }
  }
}
