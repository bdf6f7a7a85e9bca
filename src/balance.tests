import ./question { Mention, Option, Span }

const even = Limits { max_run: 3, tolerance: 0 }

fn answered_c() -> Question {
  options = List.filled_by(4, id => Option { text: Span { start: id, end: id } })
  Question { number: 1, options, answer: 2 }
}

// Its last option is "both A and C".
fn with_both() -> Question {
  var asked = answered_c()
  asked.options[3].mentions = [Mention { at: 0, place: 0 }, Mention { at: 1, place: 2 }]
  asked
}

test "fixed questions count, and the others make up for them" {
  var questions = List.filled(4, answered_c())
  questions[1].is_fixed = true
  key = key_of(balance(questions, even, each(0..10)))
  expect key[1] == 2 and key.sorted() == [0, 1, 2, 3]
}

test "an option stays below those it mentions when the limits allow" {
  questions = [with_both(), with_both(), with_both(), answered_c()]
  balanced = balance(questions, even, each(0..10))
  expect imbalance_of(balanced, even).is_zero()
  expect not balanced.any(asked => asked.looks_ahead())
}

test "it moves above them when nothing else balances the paper" {
  balanced = balance(List.filled(4, with_both()), even, each(0..10))
  expect imbalance_of(balanced, even).is_zero()
  expect balanced.count(asked => asked.looks_ahead()) == 1
}

test "a paper that can't be helped is left as it is" {
  questions = List.filled(6, Question { ..answered_c(), is_fixed: true })
  expect balance(questions, even, 0) == questions
}
