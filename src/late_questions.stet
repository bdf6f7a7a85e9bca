// A question after the start of the key would be read as part of a solution. Its labels, and any
// key of its own, would then be rewritten for another question's move. So the paper is refused.
import ./answers
import ./english
import ./excerpt { Excerpt, Problem }
import ./labels
import ./outline { Entry }
import ./parts

// The questions before the key: each one's text by series and number, and the first one's indent.
pub data Earlier { texts: List<Map<Int, Excerpt>>, margin: Int }

fn refusal(question: Excerpt) -> Problem {
  message = "this is a question with options, after the start of the key. "
    + "Put all the questions before the key, or indent this line if it's working"
  Problem { at: question.start, message }
}

// Returns the text from each line that's a start, up to the next one.
fn pieces(lines: [Excerpt], is_start: fn(Excerpt) -> Bool) -> List<Excerpt> {
  from lines

  var found = List<Excerpt>()
  for line in lines {
    if is_start(line) { found.push(line) }
    if edit found.last() is some(last) { last.end = line.end }
  }

  found
}

// Recognizes any way of numbering a line, such as "(7)", "Q-7" and "7 -".
fn is_numbered(line: Excerpt) -> Bool {
  line.words().first_where(word => not word.is_one_of("q que ques question no")) is some(word)
    and answers.question_number(word) is not none
}

// Returns whether the first line has a question mark, and options come right after it.
fn asks(text: Excerpt) -> Bool {
  mark = text.lines()[0].text().find_last('?') else return false
  labels.opens_with_options(text.from(text.start + mark + 1))
}

// Recognizes "(A) is wrong".
fn judges_option(line: Excerpt) -> Bool {
  tokens = line.tokens()
  labels.opens_with_label(line)
    and tokens.find_where(token => token.is_word) is some(letter)
    and english.gives_verdict(tokens, letter + 2)
}

fn own_text(text: Excerpt) -> Excerpt { parts.divide(text, :question).parts[0].text }

// A verdict shows that the list is a solution's, in whatever order a move leaves its letters.
fn has_options(text: Excerpt) -> Bool {
  own = own_text(text)
  labels.find_options(own) is not none and not own.lines().any(judges_option)
}

fn option_words(text: Excerpt) -> List<List<Text>> {
  layout = labels.find_options(own_text(text)) else return []
  layout.options.map(option => option.words().map(word => word.lower))
}

// Returns whether each item in the text's list repeats that option of the question and says more,
// as "(A) Wood doesn't" does.
fn goes_through(text: Excerpt, question: Excerpt) -> Bool {
  (items, options) = (option_words(text), option_words(question))
  for place, item in items {
    option = options.get(place) else return false
    if item.size <= option.size or item[..option.size] != option { return false }
  }

  not items.is_empty()
}

fn Earlier.is_solution(self, text: Excerpt, number: Int?) -> Bool {
  own = number else return false
  @texts.any(series => series.get(own) is some(question) and goes_through(text, question))
}

// Most keys have no such line, and needn't be read twice.
fn may_have_options(line: Excerpt) -> Bool { labels.opens_with_label(line) or line.text().has('?') }

// `lines` are those under the entry for question `number`. If a higher one follows, the
// `key_goes_on`, and a numbered line in the entry's own paragraph is a step.
fn Earlier.check_under_entry(self, lines: [Excerpt], number: Int?, key_goes_on: Bool) {
  if not lines.any(may_have_options) { return }

  step_count = if key_goes_on {
    lines.find_where(line => line.is_blank()) else lines.size
  } else {
    0
  }

  rest = lines[step_count..]

  // One that starts like "Q7" may have a numbered list of its own.
  prefixed = pieces(rest, line => outline.opening(line, :questions)?.has_prefix == true)
  plain = pieces(rest, line => {
    line.indent() <= max(@margin, 1) and outline.opening(line, :questions) is not none
  })

  listed = (prefixed + plain).filter(text => has_options(text) and not @is_solution(text, number))
  found = listed + pieces(lines, is_numbered).filter(asks)
  if found.min_by(text => text.start) is some(first) { fail refusal(first) }
}

const entry_words = "question option ans answer and or {answers.void_answers}"

// Returns the last number on a line that gives answers. "1. Which is a metal?" and "= 3 m/s" also
// read as entries, so each answer has to be plainly one.
fn answered_number(line: Excerpt) -> Int? {
  if answers.read_explained_entry(line) is some(explained) { return explained.entry.number }
  listed = answers.entries_on(line)
  last = try listed.last()
  if line.text().trim_start().starts_with("=") or line.text().has('?') { return none }
  is_plain = line.words().all(word => {
    word.text.size == 1
      or word.lower.trim_prefix("q").to_float() is not none
      or word.is_one_of(entry_words)
  })

  if is_plain { last.number } else { none }
}

// `lines` are those under one heading such as "Answer Key".
pub fn Earlier.check_key(self, lines: [Excerpt]) {
  if not lines.any(may_have_options) { return }

  var start = 0, above: Int? = none
  for at, line in lines {
    number = answered_number(line) else continue
    @check_under_entry(lines[start..at], above, above is some(last) and last < number)
    start = at + 1
    above = number
  }

  @check_under_entry(lines[start..], above, key_goes_on: false)
}

// A solution is numbered like a question, and may go through the options or repeat the `original`.
fn is_question(solution: Excerpt, original: Excerpt?) -> Bool {
  own = original else return has_options(solution)
  line = solution.lines()[0].trim()
  line.text().has('?')
    and line.tokens().last()?.text == "?"
    and answers.opening_letter(line) is none
    and not own.lines()[0].text().contains(line.text())
    and (asks(solution) or has_options(solution))
    and not goes_through(solution, own)
}

// `lead` has the lines above the first of the series' solutions.
pub fn Earlier.check_solutions(self, lead: [Excerpt], solutions: [Entry], series: Size) {
  @check_under_entry(lead, none, key_goes_on: false)
  for at, entry in solutions {
    if is_question(entry.text, @texts[series].get(entry.number)) { fail refusal(entry.text) }
    @check_under_entry(entry.text.lines()[1..], entry.number, at + 1 < solutions.size)
  }
}
