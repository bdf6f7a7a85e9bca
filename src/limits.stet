// The balance limits, and how far an answer key is from them.
import ./letters { OptionCount, Place, alphabet_size }

pub type RunLength = Int where it >= 1, "must be at least 1"
pub type Tolerance = Int where it >= 0, "can't be negative"
pub data Limits { max_run: RunLength, tolerance: Tolerance }

// Every possible number of options divides this, so shares of an answer add up exactly.
const whole_answer = 26_771_144_400

// How many answers a letter would get from a perfectly even key, rounded down and up.
pub data Share { low: Int, high: Int } where 0 <= low <= high

spec data Fraction { top: Int, bottom: Int }

// A question with four options gives a quarter of an answer to each of A to D, and none to E. This
// adds those up as one would on paper, so it doesn't depend on `whole_answer`.
spec fn exact_share(option_counts: [OptionCount], place: Int) -> Fraction {
  claim result.bottom > 0

  count = option_counts.last() else return Fraction { top: 0, bottom: 1 }
  rest = exact_share(option_counts[..option_counts.size - 1], place)
  if place >= count { return rest }
  Fraction { top: rest.top * count + rest.bottom, bottom: rest.bottom * count }
}

fn parts_from(count: OptionCount, place: Place) -> Int {
  claim result * count == if place < count { whole_answer } else { 0 } by { cases count }

  if place < count { whole_answer / count } else { 0 }
}

proof fn parts_are_exact(option_counts: [OptionCount], place: Place) {
  spec exact = exact_share(option_counts, place)
  claim option_counts.sum(count => parts_from(count, place)) * exact.bottom
    == exact.top * whole_answer

  if option_counts.size > 0 {
    parts_are_exact(option_counts[..option_counts.size - 1], place)
  }
}

pub fn fair_share(option_counts: [OptionCount], place: Place) -> Share {
  spec exact = exact_share(option_counts, place)
  claim result.low == exact.top / exact.bottom
  claim result.high == exact.top.ceil_div(exact.bottom)

  proof parts_are_exact(option_counts, place)
  parts = option_counts.sum(count => parts_from(count, place))
  Share { low: parts / whole_answer, high: parts.ceil_div(whole_answer) }
}

// In the usual paper, whose questions all have as many options, the answers are split evenly among
// the letters that are offered, and no other letter is ever owed one.
pub proof fn like_questions_share_evenly(
  option_counts: [OptionCount],
  count: OptionCount,
  place: Place,
) {
  require every each in option_counts { each == count }

  spec share = fair_share(option_counts, place)
  claim share.low == if place < count { option_counts.size / count } else { 0 }
  claim share.high == if place < count { option_counts.size.ceil_div(count) } else { 0 }

  prove option_counts.sum(each => parts_from(each, place))
    == option_counts.size * parts_from(count, place)
  prove share.high == if place < count { option_counts.size.ceil_div(count) } else { 0 } by {
    cases count
  }
}

spec fn is_near(count: Int, share: Share, tolerance: Int) -> Bool {
  share.low - tolerance <= count <= share.high + tolerance
}

spec fn distance_outside(count: Int, share: Share, tolerance: Int) -> Int {
  max(share.low - tolerance - count, 0) + max(count - share.high - tolerance, 0)
}

spec fn ends_long_run(key: [Place], at: Int, max_run: Int) -> Bool {
  0 < max_run <= at < key.size and every i in at - max_run..at { key[i] == key[at] }
}

// Returns how many answers too many or too few a letter has.
pub fn Share.miss(self, count: Int, tolerance: Tolerance) -> Int {
  claim result == distance_outside(count, self, tolerance)
  claim (result == 0) == is_near(count, self, tolerance)

  distance = max(@low - count, count - @high)
  if distance > tolerance { distance - tolerance } else { 0 }
}

// Returns whether this answer has the same letter as all of the `max_run` before it.
pub fn overruns(key: [Place], at: Size, max_run: RunLength) -> Bool {
  require at < key.size
  claim result == ends_long_run(key, at, max_run)

  at >= max_run and key[at - max_run..at].all(place => place == key[at])
}

// Two keys are compared by their runs first, since those are what students notice.
pub data Imbalance { overruns: Int, misses: Int }

pub Imbalance is Ordered

pub fn Imbalance.is_zero(self) -> Bool { @overruns == 0 and @misses == 0 }

pub fn imbalance(key: [Place], option_counts: [OptionCount], limits: Limits) -> Imbalance {
  claim result.is_zero()
    == ((every at in 0..key.size { not ends_long_run(key, at, limits.max_run) })
      and every place in 0..alphabet_size {
        is_near(
          key.count(answer => answer == place),
          fair_share(option_counts, place),
          limits.tolerance,
        )
      })

  claim result.overruns
    == range_list(0, key.size).count(at => ends_long_run(key, at, limits.max_run))
  claim result.misses == range_list(0, alphabet_size).sum(place => {
    distance_outside(
      key.count(answer => answer == place),
      fair_share(option_counts, place),
      limits.tolerance,
    )
  })

  var overrun_count = 0, misses = 0
  for at in 0..key.size {
    invariant overrun_count
      == range_list(0, at).count(done => ends_long_run(key, done, limits.max_run))
    invariant (overrun_count == 0)
      == every done in 0..at { not ends_long_run(key, done, limits.max_run) }

    if overruns(key, at, limits.max_run) { overrun_count += 1 }
  }

  for place in 0..alphabet_size {
    invariant misses >= 0
    invariant misses == range_list(0, place).sum(done => {
      distance_outside(
        key.count(answer => answer == done),
        fair_share(option_counts, done),
        limits.tolerance,
      )
    })

    invariant (misses == 0) == every done in 0..place {
      is_near(
        key.count(answer => answer == done),
        fair_share(option_counts, done),
        limits.tolerance,
      )
    }

    count = key.count(answer => answer == place)
    misses += fair_share(option_counts, place).miss(count, limits.tolerance)
  }

  Imbalance { overruns: overrun_count, misses }
}
