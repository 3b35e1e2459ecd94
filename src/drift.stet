// Finds the question on which two papers' candidates differ most, among those of one shared score.
import big { Integer }
import ./marks { Marks }
import ./plan { Plan }
import ./scores { Band }

// `percent` is of the question's marks, and is rounded up.
pub data Drift { question: Size, percent: Int, is_easier_on_second: Bool }

// Luck is this percentage, divided by the square root of the weights' sum.
const luck = 150

// Fractions that are to be added up. Those with one denominator are added as they come, which
// keeps the big numbers few: a million candidates can't make 1,500 different denominators.
type Terms = Map<Size, i128>

// Wherever both papers have a shared score, its candidates have the same average on each question.
spec fn have_equal_averages(first: Map<Marks, Band>, second: Map<Marks, Band>) -> Bool {
  every score, a in first {
    if second.get(score) is some(b) {
      a.won.size == b.won.size
        and every at, won in a.won { won * b.candidates == b.won[at] * a.candidates }
    }
  }
}

spec fn are_all_zero(terms: Terms) -> Bool {
  every _, numerator in terms { numerator == 0 }
}

// Returns the question with the largest drift, if that's too large. The bands are those of the two
// papers' candidates, scored on `questions`.
pub fn find(
  plan: Plan,
  questions: [Size],
  first: Map<Marks, Band>,
  second: Map<Marks, Band>,
) -> Drift? {
  claim if result is some(found) {
    questions.has(found.question) and found.percent > plan.max_drift
  }

  // How many candidates have each shared score never makes a drift by itself.
  claim if have_equal_averages(first, second) { result is none }

  var weights: Terms = Map(), gains = List.filled(questions.size, Map<Size, i128>())
  for score, a in first {
    invariant every _, weight in weights { weight >= 0 }
    invariant if have_equal_averages(first, second) {
      every terms in gains { are_all_zero(terms) }
    }

    b = second.get(score) else continue
    both = a.candidates + b.candidates
    weights.get_or_insert(both, 0) += i128(a.candidates) * b.candidates

    // This is the weight times the difference of the two averages, which cancels their divisors.
    for at in 0..questions.size {
      gains[at].get_or_insert(both, 0) += i128(a.candidates) * b.won[at]
        - i128(b.candidates) * a.won[at]
    }
  }

  // Every sum has the same denominator, so a drift is 100 * gain / (weight * out_of) percent.
  (weight, denominator) = add_up(weights)
  gain = gains.map(terms => add_up(terms).0)
  out_of = questions.map(question => plan.shared[question].max.units)
  var worst = 0
  for at in 1..questions.size {
    if is_above(gain[at].abs().mul_int(out_of[worst]), gain[worst].abs().mul_int(out_of[at])) {
      worst = at
    }
  }

  (top, bottom) = (gain[worst].abs().mul_int(100), weight.mul_int(out_of[worst]))
  if not is_above(top, bottom.mul_int(plan.max_drift)) { return none }

  // Both sides are squared, so that no root is rounded.
  if not is_above(top.pow(2).mul(weight), bottom.mul_int(luck).pow(2).mul(denominator)) {
    return none
  }

  Drift {
    question: questions[worst],
    percent: divide_up(top, bottom),
    is_easier_on_second: not gain[worst].negative,
  }
}

fn divide_up(top: Integer, bottom: Integer) -> Int {
  claim if top.value() >= 0 and bottom.value() >= 0 {
    bottom.value() > 0 and result * bottom.value() >= top.value()
  }

  top.div_rounded(bottom, :up)?.to_int() else panic("a drift is at most 100%")
}

// Returns the sum's numerator and its denominator, which is the product of the terms'.
fn add_up(terms: Terms) -> (Integer, Integer) {
  claim if are_all_zero(terms) { result.0.value() == 0 }
  claim if every _, numerator in terms { numerator >= 0 } { result.0.value() >= 0 }

  var top = Integer.from_int(0), bottom = Integer.from_int(1)
  for denominator, numerator in terms {
    top = top.mul_int(denominator).add(bottom.mul(Integer.from_i128(numerator)))
    bottom = bottom.mul_int(denominator)
  }

  (top, bottom)
}

fn is_above(a: Integer, b: Integer) -> Bool { a.compare(b) > 0 }
