// The numbers that scores are made of. All are exact decimals.

pub type Hundredths = Decimal(2)
pub type Millionths = Decimal(6)

// A score as people write it. The limit keeps the rounding in `Scale.report` within 64 bits.
pub type Marks = Hundredths where 0 <= it <= 100_000
pub type PositiveMarks = Hundredths where 0 < it <= 100_000

// What a score on one paper is worth on another, which is usually between two of its scores. In
// the middle of a chain it may be beyond them all. The limits are too far out to be close to any.
pub type Equivalent = Millionths where -1_000_000 <= it <= 1_000_000

pub fn as_equivalent(score: Marks) -> Equivalent { Millionths.units(score.units * 10_000) }

pub fn show(score: Hundredths) -> Text { score.text().without_trailing_zeros() }
