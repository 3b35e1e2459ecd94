const sample = """
  \{
    "reference": "Đợt 2",
    "scale": \{"min": 0, "max": 10, "step": 0.25},
    "cutoffs": [\{"name": "Đạt", "score": 5}],
    "papers": [\{"name": "Đợt 1", "max": 40}, \{"name": "Đợt 2", "max": 20, "step": 0.5}],
    "shared": [\{"name": "C1", "max": 8, "papers": ["Đợt 1", "Đợt 2"]}]
  }
  """

// Returns why the sample is refused once `before` is changed to `after`.
fn refusal(before: Str, after: Str) -> Text {
  _ = Plan.read(sample.replace(before, after)) catch e { return e.message }
  "accepted"
}

test "a plan is read, with its defaults" {
  plan = Plan.read(sample)
  expect plan.reference == 1 and plan.min_support == 30 and plan.min_candidates == 10
  expect plan.max_drift == 10
  expect plan.shared == [Question { name: "C1", max: 8, papers: [0, 1] }]
  expect plan.papers.map(paper => paper.score_count()) == [41, 41]
  expect plan.papers[1].score(3) == 1.5
  expect plan.marks_of(plan.common_questions(0, 1)) == 8
}

test "a name matches however its accents were typed, but not without them" {
  papers = Plan.read(sample).papers
  expect find_paper(papers, " đo\u{31b}\u{323}t 2") == 1
  expect find_paper(papers, "Dot 2") is none
}

test "names must be known and distinct" {
  expect refusal(`"reference": "Đợt 2"`, `"reference": "X"`) == `no paper is named "X"`
  expect refusal(`["Đợt 1",`, `["X",`) == `no paper is named "X"`
  expect refusal(`["Đợt 1",`, `["Đợt 2",`) == `two papers of question "C1" are named "Đợt 2"`
  expect refusal(`"name": "Đợt 2"`, `"name": "ĐỢT 1"`) == `two papers are named "ĐỢT 1"`
  expect refusal("C1", "Total") == `two columns of scores are named "Total"`
  expect refusal(`"score": 5`, `"score": 5}, {"name": "đạt", "score": 6`)
    == `two cutoffs are named "đạt"`
  expect refusal("C1", " ") == `"shared[0].name": can't be blank`
}

test "marks must make sense together" {
  expect refusal(`"max": 8`, `"max": 21`) == `the shared questions of "Đợt 2" exceed its 20 marks`
  expect refusal(`"score": 5`, `"score": 11`) == `cutoff "Đạt" is outside the scale`
  expect refusal(`"min": 0`, `"min": 6`) == `cutoff "Đạt" is outside the scale`
  expect refusal("0.25", "0.3") == `"scale": max must be a whole number of steps above min`
  expect refusal(`"min": 0`, `"min": 10`) == `"scale": min must be below max`
  expect refusal("0.5", "3") == `"papers[1]": max must be a whole number of steps`
  expect refusal("0.25", each("0", "-1", "0.125", "1e30")).starts_with(`"scale.step": `)
}

test "min_candidates may be any whole number from 1 up" {
  least = each(1, 15, Int.max_value())
  plan = Plan.read(sample.replace(`"scale"`, "\"min_candidates\": {least}, \"scale\""))
  expect plan.min_candidates == least
}

test "any other min_candidates is refused by name" {
  value = each("0", "-1", "2.5", `"10"`, "null", "true", "[10]")
  expect refusal(`"scale"`, "\"min_candidates\": {value}, \"scale\"")
    .starts_with(`"min_candidates": `)
}

test "max_drift may be any whole number from 1 to 100" {
  most = each(1, 30, 100)
  expect Plan.read(sample.replace(`"scale"`, "\"max_drift\": {most}, \"scale\"")).max_drift == most
}

test "any other max_drift is refused by name" {
  value = each("0", "-1", "101", "2.5", "1e30", `"10"`, "null", "true", "[10]")
  expect refusal(`"scale"`, "\"max_drift\": {value}, \"scale\"").starts_with(`"max_drift": `)
}

test "leaked_on lists some of a question's papers" {
  cases: List<(Text, List<Size>)> = [
    ("[]", []),
    (`[" ĐỢT 2"]`, [1]),
    (`["Đợt 2", "Đợt 1", "Đợt 2"]`, [1, 0, 1]),
  ]
  (value, papers) = cases[each(0..3)]
  plan = Plan.read(sample.replace(`"max": 8`, "\"max\": 8, \"leaked_on\": {value}"))
  expect plan.shared[0].leaked_on == papers
}

test "any other leaked_on is refused by name" {
  expect refusal(`["Đợt 1", "Đợt 2"]`, `["Đợt 1"], "leaked_on": ["Đợt 2"]`)
    == `leaked_on: "C1" isn't on "Đợt 2"`
  value = each(`["X"]`, `["Đợt 1", "X"]`, `[" "]`, `"Đợt 1"`, "[1]", "null")
  expect refusal(`"max": 8`, "\"max\": 8, \"leaked_on\": {value}").contains("leaked_on")
}

// Returns why the sample is refused once its second paper, of 20 marks in halves, has these
// rulings.
fn refusal_of_rulings(rulings: Str) -> Text {
  refusal(`"max": 20`, "\"max\": 20, \"rulings\": {rulings}")
}

test "each paper has its own rulings, which may be none" {
  first = `"max": 40, "rulings": [{"raw": 40, "reported": 10}, {"raw": 0, "reported": 0.25}]`
  second = `"max": 20, "rulings": [{"raw": 0, "reported": 0}, {"raw": 2.5, "reported": 0}]`
  expected: Rulings = Map.of_pairs([((0, 40), 10), ((0, 0), 0.25), ((1, 0), 0), ((1, 2.5), 0)])
  expect Plan.read(sample.replace(`"max": 40`, first).replace(`"max": 20`, second)).rulings
    == expected
  expect Plan.read(sample.replace(`"max": 20`, `"max": 20, "rulings": []`)) == Plan.read(sample)
}

test "a ruling is on one of its paper's raw scores" {
  raw = each("2.25", "20.5", "40")
  expect refusal_of_rulings("[\{\"raw\": {raw}, \"reported\": 5}]")
    == "rulings of \"Đợt 2\": {raw} isn't one of its raw scores"
}

test "a ruling reports one of the scale's steps" {
  reported = each("4.1", "10.25")
  expect refusal_of_rulings("[\{\"raw\": 5, \"reported\": {reported}}]")
    == "rulings of \"Đợt 2\": {reported} isn't one of the scale's steps"
}

test "a raw score is ruled on only once, even if the rulings agree" {
  again = each(`{"raw": 5, "reported": 5}`, `{"raw": 5.00, "reported": 6}`)
  expect refusal_of_rulings(`[{"raw": 5, "reported": 5}, {"raw": 6, "reported": 6}, ` + again + "]")
    == `rulings of "Đợt 2": 5 is listed twice`
}

test "any other rulings are refused by name" {
  value = each(
    "null",
    "[5]",
    `{"raw": 5, "reported": 5}`,
    `[{"raw": 5}]`,
    `[{"reported": 5}]`,
    `[{"raw": -1, "reported": 5}]`,
    `[{"raw": 5, "reported": -1}]`,
    `[{"raw": 5.001, "reported": 5}]`,
    `[{"raw": 1e30, "reported": 5}]`,
    `[{"raw": 5, "reported": 5, "why": "thin"}]`,
    `[{"raw": 5, "raw": 6, "reported": 5}]`,
  )
  expect refusal_of_rulings(value).contains("rulings")
}

test "a misspelled setting isn't ignored" { expect refusal("cutoffs", "cutofs").contains("cutofs") }
