// Balances all the questions of a paper.
import ./letters { OptionCount, Place }
import ./limits { Imbalance, Limits }
import ./question { Question, is_same_in_substance, keeps_order }
import ./search

pub fn key_of(questions: [Question]) -> List<Place> { questions.map(each => each.answer) }

pub fn option_counts(questions: [Question]) -> List<OptionCount> {
  questions.map(each => OptionCount(each.options.size))
}

pub fn imbalance_of(questions: [Question], within: Limits) -> Imbalance {
  limits.imbalance(key_of(questions), option_counts(questions), within)
}

// Fixing or setting a question doesn't change how far the paper is from the limits.
pub proof fn depends_on_key(one: [Question], other: [Question], within: Limits) {
  require key_of(one) == key_of(other), option_counts(one) == option_counts(other)
  claim if imbalance_of(one, within) returns first {
    imbalance_of(other, within) returns _ and imbalance_of(other, within) == first
  }
}

// The places for the answer that leave an option such as "both A and B" below those it mentions.
fn tidy_answers(asked: Question) -> List<Place> {
  claim every place in result { asked.can_move_answer(place) }

  var places = List<Place>()
  for place in asked.possible_answers() {
    if asked.looks_ahead() or not asked.with_answer_at(place).looks_ahead() { places.push(place) }
  }

  places
}

// Why the letters that were set for some questions can't be given to them.
pub type Clash = held(Place) | already_within | further_from_limits

pub data Unsettable { questions: List<Question>, clash: Clash }

// The search starts with each set question at its letter, and is given no other place for it.
fn choose_key(questions: [Question], within: Limits, seed: Int) -> List<Place> {
  proved require every asked in questions { asked.can_move_answer(asked.set_to else asked.answer) }
  claim result.size == questions.size
  claim every at, asked in questions { asked.can_move_answer(result[at]) }
  claim every at, asked in questions {
    if asked.set_to is some(place) { result[at] == place }
  }

  claim if are_as_set(questions) and imbalance_of(questions, within).is_zero() {
    result == key_of(questions)
  }

  claim if are_as_set(questions) {
    limits.imbalance(result, option_counts(questions), within) <= imbalance_of(questions, within)
  }

  counts = option_counts(questions)
  start = questions.map(each => each.set_to else each.answer)
  tidy_places = questions.map(each => if each.set_to is none { tidy_answers(each) } else { [] })
  places = questions.map(each => if each.set_to is none { each.possible_answers() } else { [] })

  // The second search does nothing if the tidy moves were enough.
  tidy = search.spread(start, tidy_places, counts, within, seed)
  search.spread(tidy, places, counts, within, seed)
}

// Each question that's set has that letter.
pub spec fn are_as_set(questions: [Question]) -> Bool {
  every asked in questions { asked.set_to is none or asked.set_to == asked.answer }
}

pub spec fn is_fair_move(before: Question, after: Question) -> Bool {
  is_same_in_substance(before, after)
    and keeps_order(before, after)
    and (if before.is_fixed or after.answer == before.answer { after == before })
    and if before.set_to is some(place) { after.answer == place }
}

fn rearranged(questions: [Question], within: Limits, seed: Int) -> List<Question> {
  proved require every asked in questions { asked.can_move_answer(asked.set_to else asked.answer) }
  claim result.size == questions.size
  claim every at, before in questions { is_fair_move(before, result[at]) }
  claim if are_as_set(questions) and imbalance_of(questions, within).is_zero() {
    result == questions
  }

  claim if are_as_set(questions) {
    imbalance_of(result, within) <= imbalance_of(questions, within)
  }

  key = choose_key(questions, within, seed)
  var balanced = List<Question>()
  for at, before in questions {
    invariant balanced.size == at
    invariant every done, after in balanced {
      after.answer == key[done] and is_fair_move(questions[done], after)
    }

    balanced.push(if key[at] == before.answer { before } else { before.with_answer_at(key[at]) })
  }

  // These steps make the proof of the last claim much quicker.
  prove key_of(balanced) == key
  prove option_counts(balanced) == option_counts(questions)
  balanced
}

// A setting never outranks the other rules, so it fails if one of them is in the way.
pub fn balance(questions: [Question], within: Limits, seed: Int) -> List<Question> {
  claim if are_as_set(questions) { succeeds }
  claim if succeeds {
    result.size == questions.size
      and every at, before in questions { is_fair_move(before, result[at]) }
  }

  claim if succeeds and imbalance_of(questions, within).is_zero() { result == questions }
  claim if succeeds {
    imbalance_of(result, within) <= imbalance_of(questions, within)
  }

  for asked in questions {
    if asked.set_to is some(place) and not asked.can_move_answer(place) {
      fail Unsettable { questions: [asked], clash: :held(place) }
    }
  }

  balanced = rearranged(questions, within, seed)
  was = imbalance_of(questions, within)
  now = imbalance_of(balanced, within)
  moving = questions.filter(asked => asked.is_set_elsewhere())
  if moving.is_empty() { return balanced }
  if was.is_zero() {
    fail Unsettable { questions: moving, clash: :already_within }
  }

  if now > was {
    fail Unsettable { questions: moving, clash: :further_from_limits }
  }

  balanced
}
