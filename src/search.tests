import ./limits { Imbalance }

const usual = Limits { max_run: 3, tolerance: 1 }

fn four_each(size: Size) -> List<OptionCount> { List.filled(size, OptionCount(4)) }

fn spread_freely(key: [Place], seed: Int) -> List<Place> {
  any_letter: List<Place> = [0, 1, 2, 3]
  spread(key, List.filled(key.size, any_letter), four_each(key.size), usual, seed)
}

// Tries every key that starts with `start`.
fn least_possible(edit start: List<Place>, choices: [List<Place>], limits: Limits) -> Imbalance {
  places = choices.get(start.size) else return imbalance(start, four_each(start.size), limits)
  var found = List<Imbalance>()
  for place in places {
    start.push(place)
    found.push(least_possible(edit start, choices, limits))
    _ = start.pop()
  }

  found.min() else panic("a question has no choices")
}

// Returns these places, and each of the other three with a chance of one in three.
fn some_choices(places: [Place], edit rng: random.Rng) -> List<Place> {
  var choices = List<Place>()
  for place in 0..4 {
    if places.has(place) or rng.below(3) == 0 { choices.push(place) }
  }

  choices
}

test "a key of one letter is balanced with as few changes as possible" {
  key = spread_freely(List.filled(40, Place(2)), each(0..10))
  expect imbalance(key, four_each(40), usual).is_zero()
  expect key.count(place => place == 2) == 11
}

test "one change breaks a run of seven" {
  before: List<Place> = [0, 0, 0, 1, 1, 1, 2, 2, 2, 2, 2, 2, 2, 3, 3, 3, 0, 0, 1, 1, 3, 3, 0, 1]
  after = spread_freely(before, each(0..10))
  expect after[..9] == before[..9] and after[9] != 2 and after[10..] == before[10..]
}

test "the seed decides the key" {
  key = List.filled(40, Place(2))
  expect spread_freely(key, 1) == spread_freely(key, 1)
  expect spread_freely(key, 1) != spread_freely(key, 2)
}

test "on a short paper it does as well as trying every key" {
  set_time_limit(120s)
  var rng = random.new(7)
  for seed in 0..300 {
    size = rng.below(10)
    key = List.filled_by(size, _ => Place(if rng.chance(0.6) { 2 } else { rng.below(4) }))
    choices = key.map(place => some_choices([place], edit rng))
    limits = Limits { max_run: 1 + rng.below(3), tolerance: rng.below(2) }
    found = spread(key, choices, four_each(size), limits, seed)
    var start = List<Place>()
    expect imbalance(found, four_each(size), limits) == least_possible(edit start, choices, limits)
  }
}

test "on a long paper with few choices it finds a balanced key that was planted" {
  set_time_limit(120s)
  var rng = random.new(8)
  for seed in 0..100 {
    // No block repeats a letter, so no run is longer than two.
    var planted = List<Place>()
    for _ in 0..1 + rng.below(50) {
      var block: List<Place> = [0, 1, 2, 3]
      rng.shuffle(edit block)
      planted.extend(block)
    }

    key = planted.map(place => if rng.chance(0.6) { Place(2) } else { place })
    choices = List.filled_by(key.size, at => some_choices([key[at], planted[at]], edit rng))
    limits = Limits { max_run: 2, tolerance: 0 }
    found = spread(key, choices, four_each(key.size), limits, seed)
    expect imbalance(found, four_each(key.size), limits).is_zero()
  }
}
