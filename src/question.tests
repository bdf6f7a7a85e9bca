fn plain(id: Size) -> Option { Option { text: Span { start: id, end: id } } }

fn four_options(answer: Place) -> Question {
  Question { number: 1, options: List.filled_by(4, id => plain(id)), answer }
}

test "the answer trades places with one other option" {
  moved = four_options(2).with_answer_at(0)
  expect moved.options.map(option => option.text.start) == [2, 1, 0, 3]
  expect moved.answer == 0
}

test "mentions follow the options that they name" {
  var question = four_options(2)
  question.options[3].mentions = [Mention { at: 7, place: 0 }, Mention { at: 9, place: 2 }]
  question.solution_mentions = [Mention { at: 20, place: 1 }]
  moved = question.with_answer_at(1)
  expect moved.options[3].mentions == [Mention { at: 7, place: 0 }, Mention { at: 9, place: 1 }]
  expect moved.solution_mentions == [Mention { at: 20, place: 2 }]
  expect not moved.looks_ahead()
  expect question.with_answer_at(3).looks_ahead()
}

test "only an alphabetical list is put back in order" {
  var question = four_options(2)
  question.options[3].mentions = [Mention { at: 7, place: 1 }, Mention { at: 9, place: 2 }]
  expect question.with_answer_at(0).options[3].mentions
    == [Mention { at: 7, place: 1 }, Mention { at: 9, place: 0 }]
  question.options[3].is_alphabetical = true
  expect question.with_answer_at(0).options[3].mentions
    == [Mention { at: 7, place: 0 }, Mention { at: 9, place: 1 }]
}

test "an ordinary answer can go anywhere, and a fixed one nowhere" {
  expect four_options(2).possible_answers() == [0, 1, 2, 3]
  expect Question { ..four_options(2), is_fixed: true }.possible_answers() == [2]
}

test "a pinned option neither moves nor makes room" {
  var question = four_options(2)
  question.options[1].pin = :unclear_letter(1)
  expect question.possible_answers() == [0, 2, 3]
  question.options[2].pin = :ascending_numbers
  expect question.possible_answers() == [2]
}

test "nothing passes a catch-all" {
  var question = four_options(0)
  question.options[2].is_catch_all = true
  expect question.possible_answers() == [0, 1]
  expect Question { ..question, answer: 2 }.possible_answers() == [2]
  expect Question { ..question, answer: 3 }.possible_answers() == [3]
}
