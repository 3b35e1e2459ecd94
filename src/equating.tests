import ./marks { Hundredths, Marks, PositiveMarks }
import ./samples { group }

fn convert(method: Method, source: Group, target: Group) -> List<Equivalent> {
  Equating.follow([Link { method, source, target }])[0]
}

test "a paper on which like groups score less is harder, so its scores go up" {
  hard = group(6, [(1, 0, 5), (3, 2, 5)])
  easy = group(6, [(3, 0, 5), (5, 2, 5)])
  method = each(Method.mean, Method.linear)
  expect convert(method, hard, easy) == [2, 3, 4, 5, 6, 6, 6]
  expect convert(method, easy, hard) == [0, 0, 0, 1, 2, 3, 4]
}

test "a weaker group doesn't make its paper look harder" {
  weak = group(6, [(1, 0, 70), (3, 1, 20), (5, 2, 10)])
  strong = group(6, [(1, 0, 5), (3, 1, 15), (5, 2, 30)])
  expect convert(each(Method.all), weak, strong) == [0, 1, 2, 3, 4, 5, 6]
}

test "only the linear method stretches the spread" {
  narrow = group(6, [(2, 0, 5), (4, 2, 5)])
  wide = group(6, [(1, 0, 5), (5, 2, 5)])
  expect convert(:linear, wide, narrow) == [1.5, 2, 2.5, 3, 3.5, 4, 4.5]
  expect convert(:mean, wide, narrow) == [0, 1, 2, 3, 4, 5, 6]
}

test "the mean method allows for papers of different lengths" {
  short = group(2, [(0.5, 0, 5), (1.5, 1, 5)], step: 0.5)
  long = group(8, [(2, 0, 5), (6, 1, 5)])
  expect convert(:mean, short, long) == [0, 2, 4, 6, 8]
}

test "where shared scores don't vary, only the other questions are compared" {
  source = group(4, [(1, 0.1, 1), (2, 0.1, 1), (3, 0.1, 1)])
  expect convert(:mean, source, group(4, [(3, 0.6, 1)])) == [0.5, 1.5, 2.5, 3.5, 4]
}

test "a lone candidate with full marks keeps them on an equally hard paper" {
  large = group(10, [(0, 0, 500), (5, 1, 500), (10, 2, 500)])
  expect convert(:mean, group(10, [(10, 2, 1)]), large)[10] == 10
}

test "one lucky and one unlucky candidate don't make an equally hard paper look easy" {
  // Each shared mark goes with four in all. The two are five marks below that, and five above.
  large = group(40, [(8, 2, 5000), (32, 8, 5000)])
  expect 19.99 < convert(:mean, group(40, [(3, 2, 1), (17, 3, 1)]), large)[20] < 20.01
}

test "a score isn't cut off in the middle of a chain" {
  hard = group(4, [(1, 1, 1)])
  easy = group(4, [(3, 1, 1)])
  there = Link { method: :mean, source: hard, target: easy }
  back = Link { method: :mean, source: easy, target: hard }
  expect Equating.follow([there, back]) == [[2, 3, 4, 5, 6], [0, 1, 2, 3, 4]]
}

test "a score that overshoots a middle paper by millions of marks still comes back" {
  narrow = group(100, [(50, 0, 1), (51, 1, 1)])
  wide = group(100_000, [(0, 0, 1), (100_000, 1, 1)])
  there = Link { method: :linear, source: narrow, target: wide }
  stages = Equating.follow([there, Link { method: :linear, source: wide, target: narrow }])
  expect stages[0][1] == -1_000_000 and stages[0][99] == 1_000_000
  expect stages[1][1] == 1 and stages[1][99] == 99
}

test "a score isn't rounded in the middle of a chain, and each stage is in its paper's marks" {
  (long, short) = (group(3, [(0, 0, 1)]), group(1, [(0, 0, 1)]))
  there = Link { method: :mean, source: long, target: short }
  onward = Link { method: :mean, source: short, target: group(3000, [(0, 0, 1)]) }
  back = Link { method: :mean, source: onward.target, target: long }
  expect Equating.follow([there, onward, back])
    == [[0, 0.333333, 0.666667, 1], [0, 1000, 2000, 3000], [0, 1, 2, 3]]
}

test "each link of a chain has its own method" {
  narrow = group(4, [(1, 0, 1), (3, 1, 1)])
  wide = group(4, [(0, 0, 1), (4, 1, 1)])
  same = Link { method: each(Method.all), source: wide, target: wide }
  method = each(Method.all)
  expect Equating.follow([same, Link { method, source: wide, target: narrow }])[1]
    == convert(method, wide, narrow)
}

test "the evidence counts fractions of a mark" {
  fine = group(1, [(0.25, 0, 3), (0.75, 0, 1), (0.25, 0.01, 1), (0.75, 0.01, 3)], step: 0.25)
  expect Equating.correlation(fine) == 0.5
}

test "percentile ranks are matched as in a table worked by hand" {
  // The ranks on the source are 10, 35, 60, 80 and 95. The target has 10, 30, 50, 80 and 100
  // percent of its candidates at or below each score.
  source = group(4, [(0, 0, 2), (1, 0, 3), (2, 0, 2), (3, 0, 2), (4, 0, 1)])
  target = group(4, [(0, 0, 1), (1, 0, 2), (2, 0, 2), (3, 0, 3), (4, 0, 2)])
  expect convert(:percentile, source, target) == [0.5, 1.75, 2.833333, 3.5, 4]
}

test "a candidate whose shared score the other group lacks still counts" {
  // The last joins the pool at 1, so the source's ranks are 25, 62.5 and 87.5.
  source = group(4, [(1, 0, 2), (2, 1, 1), (3, 2, 1)])
  target = group(4, [(1, 0, 2), (3, 1, 2)])
  expect convert(:percentile, source, target) == [0, 1, 2.75, 3.25, 4]
}

test "a shared score that one group lacks joins the nearest that both have, or the lower of two" {
  cases: List<(Marks, Marks)> = [(0, 1), (1.9, 1), (2, 1), (2.1, 3), (4, 3)]
  (odd, pool) = cases[each(0..5)]
  full = group(8, [(3, 1, 4), (7, 3, 1)])
  uneven = group(8, [(2, 1, 2), (4, odd, 1), (6, 3, 2)])
  pooled = group(8, [(2, 1, 2), (4, pool, 1), (6, 3, 2)])
  expect convert(:percentile, uneven, full) == convert(:percentile, pooled, full)
  expect convert(:percentile, full, uneven) == convert(:percentile, full, pooled)
}

test "every method converts between papers with different steps" {
  halves = group(2, [(0, 0, 1), (0.5, 0, 4), (1, 1, 2), (1.5, 1, 5), (2, 1, 1)], step: 0.5)
  doubles = group(8, [(0, 0, 1), (2, 0, 4), (4, 1, 2), (6, 1, 5), (8, 1, 1)], step: 2)
  method = each(Method.all)
  expect convert(method, halves, doubles) == [0, 2, 4, 6, 8]
  expect convert(method, doubles, halves) == [0, 0.5, 1, 1.5, 2]
}

test "a score that nobody had isn't converted step for step to a longer paper" {
  short = group(10, [(4, 0, 1), (5, 1, 1), (6, 2, 1)])
  long = group(40, [(16, 0, 1), (20, 1, 1), (24, 2, 1)])
  expect convert(:percentile, short, long) == [0, 4, 8, 12, 16, 20, 24, 28, 32, 36, 40]
}

test "a score beyond a paper's range ranks first or last in the next link" {
  wide = group(4, [(0, 0, 1), (4, 1, 1)])
  stretch = Link { method: :linear, source: group(4, [(1, 0, 1), (3, 1, 1)]), target: wide }
  same = Link { method: :percentile, source: wide, target: wide }
  expect Equating.follow([stretch, same])[1] == [0, 0, 2, 4, 4]
}

// The rest compares Python with the textbook's definitions, worked out one candidate at a time.
type SharedMarks = Int where 0 <= it <= 2
type OtherMarks = Int where 0 <= it <= 6
data Person { shared: SharedMarks, other: OtherMarks }

fn Person.total(self) -> Int { @shared + @other }

// The definitions only apply where both groups have every shared score.
fn completed(people: [Person]) -> List<Person> {
  List.filled_by(3, shared => Person { shared, other: 3 }) + people
}

fn as_group(people: [Person]) -> Group {
  rows: List<(Marks, Marks, Size)> =
    people.map(p => (Hundredths(p.total()), Hundredths(p.shared), 1))
  group(8, rows)
}

fn average(people: [Person], value: fn(Person) -> F64) -> F64 {
  people.sum(person => value(person)) / F64(people.size)
}

fn model_rank(score: F64, own: [Person], everyone: [Person]) -> F64 {
  average(everyone, person => {
    alike = own.filter(other => other.shared == person.shared)
    average(alike, other => (score - F64(other.total()) + 0.5).clamp(0.0, 1.0))
  })
}

// Tucker's mean and spread, as the variance that the shared score explains plus what's left.
fn model_moments(own: [Person], everyone: [Person]) -> (F64, F64) {
  total = average(own, p => F64(p.total()))
  shared = average(own, p => F64(p.shared))
  slope = (average(own, p => F64(p.total() * p.shared)) - total * shared)
    / average(own, p => (F64(p.shared) - shared).powi(2))
  base = total - slope * shared
  mean = average(everyone, p => base + slope * F64(p.shared))
  explained = average(everyone, p => (base + slope * F64(p.shared) - mean).powi(2))
  left = average(own, p => (base + slope * F64(p.shared) - F64(p.total())).powi(2))
  (mean, (explained + left).sqrt())
}

test "a score and its equivalent have the same balanced rank" (a: List<Person>, b: List<Person>) {
  (source, target) = (completed(a), completed(b))
  everyone = source + target
  for raw, equivalent in convert(:percentile, as_group(source), as_group(target)) {
    wanted = model_rank(F64(raw), source, everyone)
      .clamp(model_rank(0.0, target, everyone), model_rank(8.0, target, everyone))
    expect (model_rank(F64(equivalent), target, everyone) - wanted).abs() < 0.000001
  }
}

test "means and spreads are matched by Tucker's method" (a: List<Person>, b: List<Person>) {
  (source, target) = (completed(a), completed(b))
  (source_mean, source_spread) = model_moments(source, source + target)
  (target_mean, target_spread) = model_moments(target, source + target)
  slope = target_spread / source_spread
  for raw, equivalent in convert(:linear, as_group(source), as_group(target)) {
    wanted = (target_mean + slope * (F64(raw) - source_mean)).clamp(0.0, 8.0)
    expect (F64(equivalent) - wanted).abs() < 0.000001
  }
}

// How much `value` varies with the shared score inside the groups, over all their people.
fn within_groups(groups: [List<Person>], value: fn(Person) -> Int) -> F64 {
  groups.sum(people => F64(scatter(people, p => p.shared, value)) / F64(people.size))
}

test "means alone are matched along one slope for both groups" (a: List<Person>, b: List<Person>) {
  (source, target) = (completed(a), completed(b))
  slope =
    within_groups([source, target], p => p.total()) / within_groups([source, target], p => p.shared)
  shift = average(target, p => F64(p.total()) - slope * F64(p.shared))
    - average(source, p => F64(p.total()) - slope * F64(p.shared))
  for raw, equivalent in convert(:mean, as_group(source), as_group(target)) {
    expect (F64(equivalent) - (F64(raw) + shift).clamp(0.0, 8.0)).abs() < 0.000001
  }
}

type Weight = Int where 1 <= it <= 1_000_000

// Each person stands for as many candidates as the weight of their shared score.
fn weighted(people: [Person], weights: [Weight; 3]) -> Group {
  rows: List<(Marks, Marks, Size)> =
    people.map(p => (Hundredths(p.total()), Hundredths(p.shared), weights[p.shared]))
  group(8, rows)
}

const unchanged: List<Equivalent> = [0, 1, 2, 3, 4, 5, 6, 7, 8]

test "on equally hard papers, no mix of candidates changes a score by rank" (
  drawn: List<Person>,
  a: [Weight; 3],
  b: [Weight; 3],
) {
  people = completed(drawn)
  expect convert(:percentile, weighted(people, a), weighted(people, b)) == unchanged
}

type Stretch = Int where 1 <= it <= 4

// The same people on a paper that gives `stretch` marks for each of the usual eight.
fn stretched(people: [Person], stretch: Stretch, step: PositiveMarks) -> Group {
  rows: List<(Marks, Marks, Size)> =
    people.map(p => (Hundredths(stretch * p.total()), Hundredths(p.shared), 1))
  group(Hundredths(8 * stretch), rows, step)
}

test "nor do the papers' lengths or steps, even where nobody scored" (
  drawn: List<Person>,
  from: Stretch,
  to: Stretch,
) {
  steps: List<PositiveMarks> = [1, 0.25]
  source = stretched(completed(drawn), from, steps[each(0..2)])
  target = stretched(completed(drawn), to, steps[each(0..2)])

  // A rank covers half a step on each side of its score, so it hides any finer scores there.
  for at, equivalent in convert(:percentile, source, target) {
    fair = F64(source.paper.score(at)) * F64(to) / F64(from)
    half_step = F64(target.paper.step) / 2.0
    is_hidden = target.tallies.any(tally => 0.0 < (F64(tally.total) - fair).abs() < half_step)
    expect (F64(equivalent) - fair).abs() < if is_hidden { half_step } else { 0.000001 }
  }
}

test "nor does it by means and spreads, if totals rise evenly with shared scores" (
  drawn: List<SharedMarks>,
  rise: SharedMarks,
  a: [Weight; 3],
  b: [Weight; 3],
) {
  var people = List<Person>()
  for luck in drawn + [0] {
    for shared in 0..=2 { people.push(Person { shared, other: luck + rise * shared }) }
  }

  for method in [Method.mean, Method.linear] {
    expect convert(method, weighted(people, a), weighted(people, b)) == unchanged
  }
}

type Luck = Int where -2 <= it <= 2
type Handful = List<(SharedMarks, Luck)> where 1 <= it.size < 100

test "beside a crowd, a handful moves its table only by its average luck" (
  handful: Handful,
  stretch: Stretch,
) {
  // Luck is a total's distance from what the crowd got with the same shared score. The handful's
  // paper gives `stretch` marks for each of the crowd's.
  crowd = group(10, [(2, 0, 1_000_000), (5, 1, 3_000_000), (8, 2, 2_000_000)])
  rows: List<(Marks, Marks, Size)> = handful.map(
    ((shared, luck)) => (Hundredths(stretch * (2 + 3 * shared + luck)), Hundredths(shared), 1)
  )
  few = group(Hundredths(10 * stretch), rows, step: Hundredths(stretch))
  shift = F64(handful.sum(((_, luck)) => luck)) / F64(handful.size)

  (there, back) = (convert(:mean, few, crowd), convert(:mean, crowd, few))
  for raw in 2..=8 {
    expect (F64(there[raw]) - (F64(raw) - shift)).abs() < 0.001
    expect (F64(back[raw]) / F64(stretch) - (F64(raw) + shift)).abs() < 0.001
  }
}

// This is a limit of any straight line, which README.md tells the staff.
test "if totals rise unevenly with shared scores, a straight line balances groups only roughly" {
  // The mean totals are 1.5, 4 and 5. The slope that fits both groups is 16/9.
  people = completed([Person { shared: 0, other: 0 }])
  (even, stronger) = (weighted(people, [1, 1, 1]), weighted(people, [1, 1, 2]))
  expect convert(:mean, even, stronger)[4] == 3.955556
  expect convert(:percentile, even, stronger) == unchanged
}

// This is a limit of the percentile method, which README.md tells the staff.
test "candidates who outscore the whole other group are ranked with its best" {
  rows: List<(Marks, Marks, Size)> = [(0, 0, 400), (5, 1, 400), (10, 2, 400)]
  ahead: List<(Marks, Marks, Size)> = [(20, 4, 60)]
  expect convert(:percentile, group(20, rows + ahead), group(20, rows))[20] == 10.434783
}

// The covariance, times twice the square of the number of people. Over pairs, it needs no division.
fn scatter(people: [Person], x: fn(Person) -> Int, y: fn(Person) -> Int) -> Int {
  people.sum(a => people.sum(b => (x(a) - x(b)) * (y(a) - y(b))))
}

// Keeps the order of numbers, so that square roots can be compared exactly.
fn signed_square(n: Int) -> i128 { i128(n) * i128(n.abs()) }

test "a correlation is the exact one, rounded down" (drawn: List<Person>) {
  people = completed(drawn)
  together = scatter(people, p => p.total(), p => p.shared)
  apart = i128(scatter(people, p => p.total(), p => p.total()))
    * i128(scatter(people, p => p.shared, p => p.shared))
  found = Equating.correlation(as_group(people)).units
  expect signed_square(found) * apart <= signed_square(100 * together)
  expect signed_square(100 * together) < signed_square(found + 1) * apart
}

test "a gap is the distance between the means, rounded up, and has its sign" (
  a: List<Person>,
  b: List<Person>,
) {
  (first, second) = (completed(a), completed(b))
  distance = average(first, p => F64(p.shared)) - average(second, p => F64(p.shared))
  middle = average(first + second, p => F64(p.shared))
  spread = average(first + second, p => (F64(p.shared) - middle).powi(2)).sqrt()
  found = F64(Equating.gap(as_group(first), as_group(second)))
  excess = found.abs() - distance.abs() / spread
  expect -0.000000001 < excess < 0.009999999 and found * distance >= 0.0
}
