import ./plan { Rulings }
import ./samples { four_papers }

const halves = Scale { min: 0, max: 10, step: 0.5 }

test "each raw score gets one reported score" {
  made = Conversion.of([0, 9.6, 10.4, 20], 20, halves) else panic("these are in order")
  expect made.reported == [0, 5, 5, 10]
}

test "equivalents that fall or leave the reference paper make no table" {
  expect Conversion.of([0, 10.000001, 10, 20], 20, halves) is none
  expect Conversion.of([0, 20.000001], 20, halves) is none
  expect Conversion.of([-0.000001, 20], 20, halves) is none
}

// Applies the rulings to paper B, whose raw scores of 0 to 10 were each calculated as themselves.
fn ruled(rulings: [(Marks, Marks)]) -> List<Marks> {
  on_b: Rulings = Map.of(rulings, ((raw, reported)) => ((1, raw), reported))
  exam = Plan { ..four_papers([]), rulings: on_b }
  calculated = Conversion.of([0, 1, 2, 3, 4, 5, 6, 7, 8, 9, 10], 10, exam.scale)
    else panic("these are in order")
  calculated.with_rulings(exam, 1).reported
}

test "a ruling may tie with the score on either side" {
  expect ruled([(1, 0), (9, 10)]) == [0, 0, 2, 3, 4, 5, 6, 7, 8, 10, 10]
}

test "a ruling can't pass the score on either side, even at the ends of the table" {
  expect ruled([(5, 6.25)]) fails OutOfOrder { below: Converted { raw: 5, reported: 6.25 }, .. }
  expect ruled([(5, 3.75)]) fails OutOfOrder { above: Converted { raw: 5, reported: 3.75 }, .. }
  expect ruled([(0, 1.25)]) fails OutOfOrder { paper: "B", .. }
  expect ruled([(10, 8.75)]) fails OutOfOrder { paper: "B", .. }
}

test "a paper's rulings are judged together" {
  expect ruled([(5, 7), (6, 7)]) == [0, 1, 2, 3, 4, 7, 7, 7, 8, 9, 10]
  expect ruled([(5, 6), (6, 5)]) fails OutOfOrder { .. }
}
