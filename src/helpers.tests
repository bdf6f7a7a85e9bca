import ./letters { Place, letter }
import ./reader
import ./writer

// Rewrites a paper of one question so that its answer is at this place.
pub fn moved(paper: Str, to: Place) -> Text {
  before = reader.read_paper(paper).questions
  expect before.size == 1
  if not before[0].can_move_answer(to) { return "it can't move" }
  writer.rewrite(paper, before, [before[0].with_answer_at(to)])
}

// Returns the letters that the first question's answer may have.
pub fn possible(paper: Str) -> Text {
  asked = reader.read_paper(paper).questions[0]
  asked.possible_answers().map(place => "{letter(place)}").join("")
}
