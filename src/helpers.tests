// Helpers that the tests of several modules share. None of this is used by the program.
import ./excerpt { Problem }
import ./letters { Place, letter }
import ./question { Question }
import ./reader
import ./writer

// Rewrites a paper of one question so that its answer is at this place.
pub fn moved(paper: Str, to: Place) -> Text {
  before = reader.read_paper(paper).questions
  expect before.size == 1
  if not before[0].can_move_answer(to) { return "it can't move" }
  writer.rewrite(paper, before, [before[0].with_answer_at(to)])
}

// Returns the letters that the question's answer may have, such as "ACD".
pub fn possible_for(asked: Question) -> Text {
  asked.possible_answers().map(place => "{letter(place)}").join("")
}

// Returns those letters for the paper's first question.
pub fn possible(paper: Str) -> Text { possible_for(reader.read_paper(paper).questions[0]) }

// Returns them for each counted question.
pub fn possible_in_each(paper: Str) -> List<Text> {
  reader.read_paper(paper).questions.map(possible_for)
}

// Returns them for a question that's answered C, and has this as its option D.
pub fn with_last(option: Str, solution: Str = "") -> Text {
  possible("1. Why?\n(A) Red\n(B) Green\n(C) Blue\n(D) {option}\nAnswer: C\n{solution}")
}

// Returns the reason why the paper is refused. The test fails if it's accepted.
pub fn problem_in(paper: Str) -> Problem {
  _ = reader.read_paper(paper) catch Problem(problem) { return problem }
  panic("the paper was accepted")
}

// The paper is `above` and then `rest`, and has to be refused at the line where `rest` starts.
pub fn expect_refused_under(above: Str, rest: Str) {
  paper = above + rest
  expect excerpt.line_number(paper, problem_in(paper).at) == above.count("\n") + 1
}

pub type Case = capital | small

pub fn Case.of(self, text: Str) -> Text {
  if self is :small { text.lower_ascii() } else { text.upper_ascii() }
}

pub fn Case.letter(self, place: Int) -> Text { @of("{letter(Place(place))}") }

// Returns a word that English doesn't have, so that it's on none of the reader's lists.
pub fn invented_word(letters: [u8]) -> Text {
  "zq" + letters.first_items(6).map(byte => "{Char(97 + byte % 26)}").join("")
}
