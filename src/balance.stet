// Balances all the questions of a paper.
import ./letters { OptionCount, Place }
import ./limits { Imbalance, Limits }
import ./question { Question, is_same_in_substance, keeps_order }
import ./search

pub fn key_of(questions: [Question]) -> List<Place> { questions.map(each => each.answer) }

pub fn option_counts(questions: [Question]) -> List<OptionCount> {
  questions.map(each => OptionCount(each.options.size))
}

pub fn imbalance_of(questions: [Question], within: Limits) -> Imbalance {
  limits.imbalance(key_of(questions), option_counts(questions), within)
}

// The places for the answer that leave an option such as "both A and B" below those it mentions.
fn tidy_answers(asked: Question) -> List<Place> {
  claim every place in result { asked.can_move_answer(place) }

  var places = List<Place>()
  for place in asked.possible_answers() {
    if asked.looks_ahead() or not asked.with_answer_at(place).looks_ahead() { places.push(place) }
  }

  places
}

fn choose_key(questions: [Question], within: Limits, seed: Int) -> List<Place> {
  claim result.size == questions.size
  claim every at, asked in questions { asked.can_move_answer(result[at]) }
  claim if imbalance_of(questions, within).is_zero() { result == key_of(questions) }
  claim limits.imbalance(result, option_counts(questions), within)
    <= imbalance_of(questions, within)

  // The second search does nothing if the tidy moves were enough.
  counts = option_counts(questions)
  tidy = search.spread(key_of(questions), questions.map(tidy_answers), counts, within, seed)
  search.spread(tidy, questions.map(each => each.possible_answers()), counts, within, seed)
}

pub fn balance(questions: [Question], within: Limits, seed: Int) -> List<Question> {
  claim result.size == questions.size
  claim every at, before in questions { is_same_in_substance(before, result[at]) }
  claim every at, before in questions { keeps_order(before, result[at]) }
  claim every at, before in questions {
    if before.is_fixed { result[at] == before }
  }

  claim if imbalance_of(questions, within).is_zero() { result == questions }
  claim imbalance_of(result, within) <= imbalance_of(questions, within)

  key = choose_key(questions, within, seed)
  var balanced = List<Question>()
  for at, before in questions {
    balanced.push(if key[at] == before.answer { before } else { before.with_answer_at(key[at]) })
  }

  // These steps make the proof of the last claim much quicker.
  prove key_of(balanced) == key
  prove option_counts(balanced) == option_counts(questions)
  balanced
}
