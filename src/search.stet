// Looks for an answer key that's within the limits, and that changes few answers.
import random
import ./letters { OptionCount, Place, alphabet_size }
import ./limits { Limits, Share, fair_share, imbalance }

// One change of answer can mend two misses, and this keeps it from starting a long run to do so.
const overrun_cost = 3

// Savings above this are all treated as equally good.
const largest_saving = 14

// These were tuned against the exhaustive and the planted tests.
const round_count = 24
const least_steps_per_round = 4000
const steps_per_move = 8

// Giving the question at position `at` this answer.
data Move { at: Size, place: Place }

// Each answer in `after` is the one in `before`, or was put there by one of the moves.
spec fn is_reached(after: [Place], before: [Place], moves: [Move]) -> Bool {
  after.size == before.size and every at in 0..after.size {
    after[at] == before[at] or any move in moves { move.at == at and move.place == after[at] }
  }
}

// A key that's being worked on. `counts` and `shares` have an item for each letter.
type Draft { key: List<Place>, counts: List<Int>, shares: List<Share>, limits: Limits }

fn Draft.new(key: [Place], option_counts: [OptionCount], limits: Limits) -> Draft {
  Draft {
    key: copy key,
    counts: List.filled_by(alphabet_size, place => key.count(answer => answer == place)),
    shares: List.filled_by(alphabet_size, place => fair_share(option_counts, Place(place))),
    limits,
  }
}

// Counts the overruns that this question would be part of, if it had this answer.
fn Draft.overruns_through(self, at: Size, place: Place) -> Int {
  reach = @limits.max_run
  if reach >= @key.size { return 0 }

  var before = 0, after = 0
  while before < reach and @key.get(at - before - 1) == place { before += 1 }
  while after < reach and @key.get(at + after + 1) == place { after += 1 }
  max(before + 1 + after - reach, 0)
}

fn Draft.added_misses(self, place: Place, change: Int) -> Int {
  share = @shares[place]
  count = @counts[place]
  share.miss(count + change, @limits.tolerance) - share.miss(count, @limits.tolerance)
}

// Returns how much worse a move would make the key, which is negative if it helps.
fn Draft.cost(self, move: Move) -> Int {
  from = @key[move.at]
  if from == move.place { return 0 }

  overruns = @overruns_through(move.at, move.place) - @overruns_through(move.at, from)
  overrun_cost * overruns + @added_misses(from, -1) + @added_misses(move.place, 1)
}

fn Draft.make(edit self, move: Move) {
  @counts[@key[move.at]] -= 1
  @counts[move.place] += 1
  @key[move.at] = move.place
}

// Makes every move that helps. The most helpful go first, so that fewer are needed.
fn Draft.descend(edit self, moves: [Move]) {
  claim is_reached(@key, old @key, moves)

  var saving = largest_saving
  while saving > 0 {
    var has_moved = false
    for move in moves {
      if @cost(move) <= -saving {
        @make(move)
        has_moved = true
      }
    }

    if not has_moved { saving -= 1 }
  }
}

// Gets out of a dead end by simulated annealing: it makes random moves, including harmful ones, but
// takes fewer of those as it goes.
fn Draft.wander(edit self, moves: [Move], edit rng: random.Rng) {
  claim is_reached(@key, old @key, moves)

  if moves.is_empty() { return }
  step_count = max(least_steps_per_round, steps_per_move * moves.size)
  for step in 0..step_count {
    move = moves[rng.below(moves.size)]
    cost = @cost(move)
    heat = 0.4 * F64(step_count - step) / F64(step_count)
    if cost <= 0 or rng.chance(heat.pow(F64(cost))) { @make(move) }
  }
}

// Takes back each change that the key is no worse without.
fn Draft.restore(edit self, original: [Place]) {
  require original.size == @key.size
  claim @key.size == original.size
  claim every at in 0..@key.size { @key[at] == (old @key)[at] or @key[at] == original[at] }

  var has_moved = true
  while has_moved {
    has_moved = false
    for at, place in original {
      move = Move { at, place }
      if @key[at] != place and @cost(move) <= 0 {
        @make(move)
        has_moved = true
      }
    }
  }
}

fn shuffled_moves(choices: [List<Place>], edit rng: random.Rng) -> List<Move> {
  claim every move in result { move.at < choices.size and choices[move.at].has(move.place) }

  var moves = List<Move>()
  for at, places in choices {
    for place in places { moves.push(Move { at, place }) }
  }

  rng.shuffle(edit moves)
  moves
}

// Returns the best key that it finds, in which each question has its old answer or one of its
// `choices`. The seed decides among equally good keys, so that they follow no pattern.
pub fn spread(
  key: [Place],
  choices: [List<Place>],
  option_counts: [OptionCount],
  limits: Limits,
  seed: Int,
) -> List<Place> {
  require choices.size == key.size
  claim result.size == key.size
  claim every at in 0..key.size { result[at] == key[at] or choices[at].has(result[at]) }
  claim if imbalance(key, option_counts, limits).is_zero() { result == key }
  claim imbalance(result, option_counts, limits) <= imbalance(key, option_counts, limits)

  var rng = random.new(seed)
  var best = copy key, least = imbalance(key, option_counts, limits)
  for round in 0..round_count {
    if least.is_zero() { break }

    var draft = Draft(best, option_counts, limits)
    moves = shuffled_moves(choices, edit rng)
    if round > 0 { draft.wander(moves, edit rng) }
    draft.descend(moves)
    draft.restore(key)
    found = imbalance(draft.key, option_counts, limits)
    if found < least {
      best = draft.key
      least = found
    }
  }

  best
}
