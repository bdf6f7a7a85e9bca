import ./question { Mention, Option, Span }

const even = Limits { max_run: 3, tolerance: 0 }

fn answered_c() -> Question {
  options = List.filled_by(4, id => Option { text: Span { start: id, end: id } })
  Question { number: 1, options, answer: 2 }
}

// Its last option is "both A and C".
fn with_both() -> Question {
  var asked = answered_c()
  asked.options[3].mentions = [Mention { at: 0, place: 0 }, Mention { at: 1, place: 2 }]
  asked
}

test "fixed questions count, and the others make up for them" {
  var questions = List.filled(4, answered_c())
  questions[1].is_fixed = true
  key = key_of(balance(questions, even, each(0..10)))
  expect key[1] == 2 and key.sorted() == [0, 1, 2, 3]
}

test "an option stays below those it mentions when the limits allow" {
  questions = [with_both(), with_both(), with_both(), answered_c()]
  balanced = balance(questions, even, each(0..10))
  expect imbalance_of(balanced, even).is_zero()
  expect not balanced.any(asked => asked.looks_ahead())
}

test "an option moves above those it mentions when nothing else balances the paper" {
  balanced = balance(List.filled(4, with_both()), even, each(0..10))
  expect imbalance_of(balanced, even).is_zero()
  expect balanced.count(asked => asked.looks_ahead()) == 1
}

test "a paper that can't be helped is left as it is" {
  questions = List.filled(6, Question { ..answered_c(), is_fixed: true })
  expect balance(questions, even, 0) == questions
}

fn set_to(place: Place, asked: Question = answered_c()) -> Question {
  Question { ..asked, set_to: place }
}

test "a set question gets its letter, and the others are balanced around it" {
  place = Place(each(0..4))
  questions = [answered_c(), set_to(place), answered_c(), answered_c()]
  key = key_of(balance(questions, even, each(0..10)))
  expect key[1] == place and key.sorted() == [0, 1, 2, 3]
}

test "a set question keeps its letter even if another would help" {
  expect key_of(balance([set_to(0), set_to(0), set_to(2), set_to(2)], even, 0)) == [0, 0, 2, 2]
}

test "a set answer may put an option above those that it mentions" {
  balanced = balance([set_to(3, with_both()), answered_c()], even, 0)
  expect balanced[0].answer == 3 and balanced[0].looks_ahead()
}

test "a setting can't make a move that the balancing couldn't" {
  fixed = Question { ..answered_c(), is_fixed: true }
  expect balance([set_to(0, fixed), answered_c()], even, 0) fails Unsettable { clash: :held(0), .. }
  expect balance([set_to(4), answered_c()], even, 0) fails Unsettable { clash: :held(4), .. }
  expect balance([set_to(2, fixed), answered_c()], even, 0)[0].answer == 2
}

test "a setting can't change questions that are within the limits" {
  expect balance([set_to(0)], even, 0) fails Unsettable { clash: :already_within, .. }
  expect balance([set_to(2)], even, 0) == [set_to(2)]
}

test "a setting can't leave a key further from the limits, unless the others make up for it" {
  at_a = Question { ..answered_c(), answer: 0 }
  expect balance([set_to(2), set_to(2), set_to(2, at_a)], even, 0) fails Unsettable {
    clash: :further_from_limits,
    ..,
  }

  expect key_of(balance([answered_c(), answered_c(), set_to(2, at_a)], even, 0))
      .count(place => place == 2)
    == 1
}
