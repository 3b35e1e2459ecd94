// A slow, plain version of NOTES.md's rule for drift. It calls none of the program's code.
import big { Integer }

// Candidates with the same marks on each of the plan's questions.
pub data Answers { marks: List<Int>, candidates: Size }

data Fraction { top: Integer, bottom: Integer }

fn ratio(top: Int, bottom: Int) -> Fraction {
  Fraction { top: Integer.from_int(top), bottom: Integer.from_int(bottom) }
}

fn Fraction.plus(self, other: Fraction) -> Fraction {
  Fraction {
    top: @top.mul(other.bottom).add(other.top.mul(@bottom)),
    bottom: @bottom.mul(other.bottom),
  }
}

fn Fraction.times(self, other: Fraction) -> Fraction {
  Fraction { top: @top.mul(other.top), bottom: @bottom.mul(other.bottom) }
}

// Signs are ignored.
fn Fraction.exceeds(self, other: Fraction) -> Bool {
  @top.mul(other.bottom).abs().compare(other.top.mul(@bottom).abs()) > 0
}

fn Answers.score(self, asked: [Int]) -> Int { asked.sum(question => @marks[question]) }

fn size(group: [Answers]) -> Int { group.sum(answers => answers.candidates) }

fn average(group: [Answers], question: Int) -> Fraction {
  ratio(group.sum(answers => answers.candidates * answers.marks[question]), size(group))
}

// Returns the weighted sum of the differences, and the sum of the weights.
fn sums(first: [Answers], second: [Answers], asked: [Int], question: Int) -> (Fraction, Fraction) {
  var differences = ratio(0, 1), weights = ratio(0, 1)
  for score in Set.of(first.map(answers => answers.score(asked))) {
    a = first.filter(answers => answers.score(asked) == score)
    b = second.filter(answers => answers.score(asked) == score)
    if b.is_empty() { continue }
    weight = ratio(size(a) * size(b), size(a) + size(b))
    difference = average(b, question).plus(average(a, question).times(ratio(-1, 1)))
    differences = differences.plus(weight.times(difference))
    weights = weights.plus(weight)
  }

  (differences, weights)
}

// Returns the question to set aside and its drift, which is negative if it's easier on the first.
pub fn next_drift(
  first: [Answers],
  second: [Answers],
  asked: [Int],
  out_of: [Int],
  max_drift: Int,
) -> (Int, Int)? {
  weights = sums(first, second, asked, asked[0]).1
  if weights.top.is_zero() { return none }
  drifts = asked.map(question => {
    sums(first, second, asked, question).0
      .times(Fraction { top: weights.bottom, bottom: weights.top })
      .times(ratio(100, out_of[question]))
  })

  at = drifts.find_where(drift => not drifts.any(other => other.exceeds(drift)))
    else panic("one is largest")
  drift = drifts[at]
  if not drift.exceeds(ratio(max_drift, 1)) { return none }
  if not drift.times(drift).times(weights).exceeds(ratio(150 * 150, 1)) { return none }

  var percent = 0
  while drift.exceeds(ratio(percent, 1)) { percent += 1 }
  (asked[at], percent * drift.top.sign())
}
