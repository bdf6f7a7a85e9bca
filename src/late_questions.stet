// A question after the start of the key would be read as part of a solution. Its labels, and any
// key of its own, would then be rewritten for another question's move. So the paper is refused.
import ./answers
import ./english
import ./excerpt { Excerpt, Problem }
import ./labels
import ./outline { Entry }
import ./parts

fn refusal(question: Excerpt) -> Problem {
  message = "this is a question with options, after the start of the key. "
    + "Put all the questions before the key, or indent this line if it's working"
  Problem { at: question.start, message }
}

// Returns the text from each line that's a start, up to the next one.
fn pieces(lines: [Excerpt], is_start: fn(Excerpt) -> Bool) -> List<Excerpt> {
  from lines

  var found = List<Excerpt>()
  for line in lines {
    if is_start(line) { found.push(line) }
    if edit found.last() is some(last) { last.end = line.end }
  }

  found
}

// Recognizes any way of numbering a line, such as "(7)", "Q-7" and "7 -".
fn is_numbered(line: Excerpt) -> Bool {
  line.words().first_where(word => not word.is_one_of("q que ques question no")) is some(word)
    and answers.question_number(word) is not none
}

// Returns whether the first line has a question mark, and options come right after it.
fn asks(text: Excerpt) -> Bool {
  mark = text.lines()[0].text().find_last('?') else return false
  labels.opens_with_options(text.from(text.start + mark + 1))
}

// Recognizes "(A) is wrong".
fn judges_option(line: Excerpt) -> Bool {
  tokens = line.tokens()
  labels.opens_with_label(line)
    and tokens.find_where(token => token.is_word) is some(letter)
    and english.gives_verdict(tokens, letter + 2)
}

// A verdict shows that the list is a solution's, in whatever order a move leaves its letters.
fn has_options(text: Excerpt) -> Bool {
  own = parts.divide(text, :question).parts[0].text
  labels.find_options(own) is not none and not own.lines().any(judges_option)
}

// Most keys have no such line, and needn't be read twice.
fn may_have_options(line: Excerpt) -> Bool { labels.opens_with_label(line) or line.text().has('?') }

// `lines` are those under one entry. If a higher one follows, the `key_goes_on`, and a numbered
// line in the entry's own paragraph is a step. `margin` is the indent of the paper's first
// question.
fn check_under_entry(lines: [Excerpt], key_goes_on: Bool, margin: Int) {
  if not lines.any(may_have_options) { return }

  step_count = if key_goes_on {
    lines.find_where(line => line.is_blank()) else lines.size
  } else {
    0
  }

  rest = lines[step_count..]

  // One that starts like "Q7" may have a numbered list of its own.
  prefixed = pieces(rest, line => outline.opening(line, :questions)?.has_prefix == true)
  plain = pieces(rest, line => {
    line.indent() <= max(margin, 1) and outline.opening(line, :questions) is not none
  })

  found = (prefixed + plain).filter(has_options) + pieces(lines, is_numbered).filter(asks)
  if found.min_by(text => text.start) is some(first) { fail refusal(first) }
}

// Returns the last number on a line that gives answers. "1. Which is a metal?" also reads as an
// entry, so each answer has to be plainly one.
fn answered_number(line: Excerpt) -> Int? {
  if answers.read_explained_entry(line) is some(explained) { return explained.entry.number }
  listed = answers.read_key_line(line) catch _ { [] }
  last = try listed.last()
  is_plain = line.words().all(word => {
    word.text.size == 1
      or word.lower.trim_prefix("q").to_float() is not none
      or word.is_one_of("question option ans answer and or bonus dropped cancelled")
  })

  if is_plain and not line.text().has('?') { last.number } else { none }
}

// `lines` are those under one heading such as "Answer Key".
pub fn check_key(lines: [Excerpt], margin: Int) {
  if not lines.any(may_have_options) { return }

  var start = 0, above: Int? = none
  for at, line in lines {
    number = answered_number(line) else continue
    check_under_entry(lines[start..at], above is some(last) and last < number, margin)
    start = at + 1
    above = number
  }

  check_under_entry(lines[start..], false, margin)
}

// A solution is numbered like a question, and may go through the options or repeat the `original`.
fn is_question(solution: Excerpt, original: Excerpt?) -> Bool {
  own = original else return has_options(solution)
  line = solution.lines()[0].trim()
  line.text().has('?')
    and line.tokens().last()?.text == "?"
    and answers.opening_letter(line) is none
    and not own.lines()[0].text().contains(line.text())
    and (asks(solution) or has_options(solution))
}

// `lead` has the lines above the first solution, and `questions` the text of each one by number.
pub fn check_solutions(
  lead: [Excerpt],
  solutions: [Entry],
  questions: Map<Int, Excerpt>,
  margin: Int,
) {
  check_under_entry(lead, false, margin)
  for at, entry in solutions {
    if is_question(entry.text, questions.get(entry.number)) { fail refusal(entry.text) }
    check_under_entry(entry.text.lines()[1..], at + 1 < solutions.size, margin)
  }
}
