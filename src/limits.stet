// The balance limits, and how far an answer key is from them.
import ./letters { OptionCount, Place, alphabet_size }

pub type RunLength = Int where it >= 1, "must be at least 1"
pub type Tolerance = Int where it >= 0, "can't be negative"
pub data Limits { max_run: RunLength, tolerance: Tolerance }

// Every possible number of options divides this, so shares of an answer add up exactly.
const whole_answer = 26_771_144_400

// How many answers a letter would get from a perfectly even key, rounded down and up.
pub data Share { low: Int, high: Int } where 0 <= low <= high

// A question with four options gives a quarter of an answer to each of A to D, and none to E.
pub fn fair_share(option_counts: [OptionCount], place: Place) -> Share {
  parts = option_counts.sum(count => if place < count { whole_answer / count } else { 0 })
  Share { low: parts / whole_answer, high: parts.ceil_div(whole_answer) }
}

spec fn is_near(count: Int, share: Share, tolerance: Int) -> Bool {
  share.low - tolerance <= count <= share.high + tolerance
}

spec fn ends_long_run(key: [Place], at: Int, max_run: Int) -> Bool {
  0 < max_run <= at < key.size and every i in at - max_run..at { key[i] == key[at] }
}

// Returns how many answers too many or too few a letter has.
pub fn Share.miss(self, count: Int, tolerance: Tolerance) -> Int {
  claim result >= 0
  claim (result == 0) == is_near(count, self, tolerance)

  distance = max(@low - count, count - @high)
  if distance > tolerance { distance - tolerance } else { 0 }
}

// Returns whether this answer has the same letter as all of the `max_run` before it.
pub fn overruns(key: [Place], at: Size, max_run: RunLength) -> Bool {
  require at < key.size
  claim result == ends_long_run(key, at, max_run)

  at >= max_run and key[at - max_run..at].all(place => place == key[at])
}

// Two keys are compared by their runs first, since those are what students notice.
pub data Imbalance { overruns: Int, misses: Int }

pub Imbalance is Ordered

pub fn Imbalance.is_zero(self) -> Bool { @overruns == 0 and @misses == 0 }

pub fn imbalance(key: [Place], option_counts: [OptionCount], limits: Limits) -> Imbalance {
  claim result.is_zero()
    == ((every at in 0..key.size { not ends_long_run(key, at, limits.max_run) })
      and every place in 0..alphabet_size {
        is_near(
          key.count(answer => answer == place),
          fair_share(option_counts, place),
          limits.tolerance,
        )
      })

  var overrun_count = 0, misses = 0
  for at in 0..key.size {
    invariant (overrun_count == 0)
      == every done in 0..at { not ends_long_run(key, done, limits.max_run) }

    if overruns(key, at, limits.max_run) { overrun_count += 1 }
  }

  for place in 0..alphabet_size {
    invariant misses >= 0
    invariant (misses == 0) == every done in 0..place {
      is_near(
        key.count(answer => answer == done),
        fair_share(option_counts, done),
        limits.tolerance,
      )
    }

    count = key.count(answer => answer == place)
    misses += fair_share(option_counts, place).miss(count, limits.tolerance)
  }

  Imbalance { overruns: overrun_count, misses }
}
