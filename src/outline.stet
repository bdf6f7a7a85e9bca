// Divides a paper into its numbered questions, its answer key and its numbered solutions.
import ./answers { Answer }
import ./answer_sections { Stretch }
import ./excerpt { Excerpt, Problem }
import ./labels
import ./late_questions { Earlier }
import ./letters { place_of }
import ./parts
import ./sections { Heading, Section }
import ./sheet_examples

// A numbered question or solution. Its text starts after the number, and runs to the next one.
pub data Entry { number: Int, text: Excerpt }

// An entry among the solutions. Its `explanation` is its text, after any `answer` such as "C - ".
pub data Solution { entry: Entry, answer: Answer?, explanation: Excerpt }

// A question's entry. The first in each section has that section's heading, which is above it.
pub data Asked { number: Int, text: Excerpt, heading: Heading? }

// What follows the questions, for one series of them.
pub data Sheet {
  keys: List<Stretch> = [],  // These are its lines under each heading that opens a key.
  solutions: List<Solution> = [],
}

pub data Outline {
  preamble: Excerpt,  // This is all that comes before the first question.
  questions: List<Asked>,
  sections: List<Section>,
  starts_again: Bool,  // Some section's numbers do, so each section is a series of its own.
  is_sectioned: Bool,  // Otherwise its sections' headings are read like any others.
  sheets: List<Sheet>,
  headings: List<Excerpt>,  // These open the key or the solutions, or come before the first one.
}

pub fn Outline.section_labels(self) -> Set<Text> { Set.of(@sections.map(each => each.label())) }

pub fn no_such_question(at: Size, number: Int, is_section: Bool) -> Problem {
  Problem {
    at,
    message: "{if is_section { "this section" } else { "the paper" }} has no question {number}",
  }
}

pub table Division | noun: Str  | prefixes: Str {
  questions        | "question" | "question ques que q"
  key              | "answer"   | ""
  solutions        | "solution" | "question ques que q solution soln sol answer ans"
}

const decoration = ascii_set(" \t#*_")
const digits = ascii_set("0123456789")
const full_stop_or_space = ascii_set(". ")

const heading_words = """
  answer answers key keys solution solutions explanation explanations hint hints and with worked
  detailed
  """

// Recognizes headings such as "## Hints and Solutions" and "Answer Key for Test 4".
fn division_opened_by(line: Excerpt) -> Division? {
  tokens = line.tokens().filter(token => not token.is_one_of("# & / , = ["))
  start = try tokens.find_where(token => token.is_word)
  end = tokens[start..].find_where(token => not token.is_one_of(heading_words))
    else tokens.size - start
  words = tokens[start..start + end]
  rest = tokens[start + end..]

  // A line that ends with a full stop is the end of a wrapped sentence.
  if tokens[tokens.size - 1].text == "." { return none }
  has_title = rest.any(token => token.is_word)
  is_title = rest.size <= 8 and tokens[start].text != tokens[start].lower
  if has_title and not (is_title and rest[0].is_one_of("to for - – — : (")) { return none }

  // Under a question, "Hints: use energy" and "Answers: A, C" are about that question alone.
  is_inline = has_title and rest[0].text != "to" and rest[0].text != "for" and words.size == 1
  if words.any(word => word.is_one_of("solutions")) { return :solutions }
  if is_inline { return none }
  if words.any(word => word.is_one_of("explanations hints")) { return :solutions }
  if words.any(word => word.is_one_of("answers key keys")) { :key } else { none }
}

// The start of an entry. It has a prefix if it's written like "Q7" and not like "7.".
pub data Opening { entry: Entry, has_prefix: Bool, line: Excerpt }

pub fn opening(line: Excerpt, division: Division) -> Opening? {
  var text = line.text().trim_start_chars(decoration)
  prefix = division.prefixes.words().first_where(word => text.lower_ascii().starts_with(word))
  if prefix is some(word) {
    text = text[word.size..].trim_start_chars(full_stop_or_space)
  }

  after_number = text.trim_start_chars(digits)
  number = try text[..text.size - after_number.size].to_int()

  rest = after_number.trim_start_chars(decoration)
  if rest.get(0) is some('.' | ')' | ':') and after_number.get(0) != ' ' {
    if rest.get(1) is some('0'..='9') { return none }  // It's a decimal or a ratio.
    entry = Entry { number, text: line.tail(rest[1..]) }
    return Opening { entry, has_prefix: prefix is not none, line }
  }

  // "Q1 = 2 C" and "Question 1 is similar" start nothing.
  if prefix is none or rest.get(0) is not none | some('A'..='Z' | '(' | '[') { return none }
  Opening { entry: Entry { number, text: line.tail(rest) }, has_prefix: true, line }
}

// Numbered lists inside an entry are told apart by its prefix, or else by being indented.
fn openings(lines: [Excerpt], division: Division) -> List<Opening> {
  found = lines.filter_map(line => opening(line, division))
  if found.any(each => each.has_prefix) { return found.filter(each => each.has_prefix) }
  margin = found.first()?.line.indent() else return []
  found.filter(each => each.line.indent() <= max(margin, 1))
}

// Each entry's text runs to the next one.
fn entries(lines: [Excerpt], division: Division) -> List<Opening> {
  var found = openings(lines, division)
  for at in 0..found.size {
    found[at].entry.text.end = found.get(at + 1)?.line.start else lines[lines.size - 1].end
  }

  found
}

fn out_of_order(start: Opening, previous: Int, division: Division) -> Problem {
  message = "{division.noun} {start.entry.number} comes after {division.noun} {previous}. "
    + "Numbers have to rise through the paper or the section, so indent any other numbered list"
  Problem { at: start.line.start, message }
}

fn solutions_in(lines: [Excerpt]) -> List<Entry> {
  var found = List<Entry>()
  for start in entries(lines, :solutions) {
    if found.last() is some(previous) and start.entry.number <= previous.number {
      fail out_of_order(start, previous.number, :solutions)
    }

    found.push(start.entry)
  }

  found
}

// Of several headings in a row, only the last has a question of its own.
fn last_heading(lines: [Excerpt]) -> Heading? { lines.filter_map(sections.heading_on).last() }

// Returns a question's last option, even if a line like a heading cuts its list in two.
fn last_option(text: Excerpt) -> Excerpt? {
  divided = parts.divide(text, :question).parts
  end = divided.first_where(part => part.role is :solution | :directions)?.text.start else text.end
  layout = try labels.find_options(text.until(end))
  if labels.find_options(divided[0].text) is some(own) and own.stem.end != layout.stem.end {
    return own.options.last()  // The list under the heading is another one.
  }

  layout.options.last()
}

// Returns the heading at the end of a question's text, for the section that follows it. An indented
// line may carry on the last option, unless the numbers start again after it.
fn heading_below(text: Excerpt, starts_again: Bool) -> Heading? {
  heading = try last_heading(text.lines()[1..])
  option = last_option(text) else return heading
  if heading.line.start < if starts_again { option.start } else { option.end } {
    none
  } else {
    heading
  }
}

// A numbered list that has no options, and ends with a blank line or a heading, isn't the
// questions.
fn are_instructions(list: [Asked], next: Heading?) -> Bool {
  last_lines = list[list.size - 1].text.lines()
  is_set_off =
    next is not none or last_lines.size > 2 and last_lines[last_lines.size - 2].is_blank()
  is_set_off and list.all(entry => {
    sheet_examples.labels_outside(sheet_examples.find(entry.text), entry.text).is_empty()
  })
}

// Returns whether a list with no options is a section all the same, like the `next` one. It isn't
// under "Part A: Instructions", or under a list of contents, whose headings come again. `last_uses`
// has the last byte at which each one does.
fn is_section(list: [Asked], next: Heading?, last_uses: Map<Text, Size>) -> Bool {
  list[0].heading is some(heading)
    and next?.section.word == heading.section.word
    and last_uses[heading.section.label()] == heading.line.start
    and not heading.line.words().any(word => word.is_one_of("instructions directions"))
}

// Returns where the end of `found` turns out to be numbered instructions, now that `number` follows
// it under this `heading`. The last section so far opens at `section_start`.
fn instructions_start(
  found: [Asked],
  section_start: Size,
  number: Int,
  heading: Heading?,
  last_uses: Map<Text, Size>,
) -> Size? {
  previous = found[found.size - 1].number
  falls = number <= previous
  section_heading = if section_start > 0 { found[section_start].heading } else { none }

  // The paper's own instructions are all that comes before its first question.
  if falls
      and not is_section(found, heading else section_heading, last_uses)
      and are_instructions(found, heading) {
    return 0
  }

  // A section's are under its heading, and may interrupt the numbers, as in "45, 1, 2, 46".
  if heading is not none or section_heading is none { return none }
  resumes = found[section_start - 1].number == number - 1 and previous != number - 1
  if (falls or resumes) and are_instructions(found[section_start..], none) { return section_start }

  none
}

// Takes back the entries from `start` on, and returns their last heading. Their text, which runs to
// the byte at `end`, goes to the question above them, if there is one.
fn drop_instructions(edit found: List<Asked>, start: Size, end: Size) -> Heading? {
  heading = found[start..].filter_map(each => each.heading).last()
  found.truncate(start)
  if edit found.last() is some(above) { above.text.end = end }
  heading
}

fn questions_in(lines: [Excerpt]) -> List<Asked> {
  last_uses =
    Map.of(lines.filter_map(sections.heading_on), each => (each.section.label(), each.line.start))
  var found = List<Asked>(), section_start = 0
  for start in entries(lines, :questions) {
    Entry { number, text } = start.entry
    if found.is_empty() {
      found.push(Asked { number, text, heading: last_heading(lines[..lead_size(lines, text)]) })
      continue
    }

    previous = found[found.size - 1].number
    var heading = heading_below(found[found.size - 1].text, starts_again: number <= previous)
    if instructions_start(found, section_start, number, heading, last_uses) is some(first) {
      above_them = drop_instructions(edit found, first, start.line.start)
      heading = heading else above_them
      section_start = first
    } else if heading is none and number <= previous {
      fail out_of_order(start, previous, :questions)
    }

    if heading is not none { section_start = found.size }
    found.push(Asked { number, text, heading })
  }

  found
}

fn has_restart(questions: [Asked]) -> Bool {
  for at in 1..questions.size {
    if questions[at].number <= questions[at - 1].number { return true }
  }

  false
}

fn check_is_in_section(first: Asked) {
  if first.heading is none {
    message = "question {first.number} is above the first section. Give it a heading"
    fail Problem { at: first.text.start, message }
  }
}

// When the numbers start again, it takes a section's name to say which question is meant.
fn check_names(questions: [Asked]) {
  var names = Set<Text>()
  for heading in questions.filter_map(each => each.heading) {
    if names.has(heading.section.name) {
      message = "two sections are named {heading.section.name}, and the numbers start again"
      fail Problem { at: heading.line.start, message }
    }

    names.add(heading.section.name)
  }
}

fn has_lone_letter(line: Excerpt) -> Bool {
  words = line.words()
  is_heading = words.first() is some(first) and first.is_one_of("section part")
  not is_heading and words.any(word => place_of(word.text) is not none)
}

// Counts the lines that come before the first entry.
fn lead_size(lines: [Excerpt], first_text: Excerpt?) -> Size {
  first = first_text else return lines.size
  lines.count(line => line.end < first.start)
}

// Solutions that weren't recognized would keep their old letters, so they're refused.
fn check_for_letters(lead: [Excerpt]) {
  if lead.first_where(has_lone_letter) is some(line) {
    message = "this isn't part of any solution. Start each one like \"7.\" or \"Q7.\", all alike"
    fail Problem { at: line.start, message }
  }
}

// `series` has the sections that are each a series, and is empty if the whole paper is one.
fn stretches_of(
  lines: [Excerpt],
  series: [Section],
  is_entry: fn(Excerpt) -> Bool,
) -> List<Stretch> {
  from lines

  if series.is_empty() { return [Stretch { section: 0, lines }] }
  answer_sections.divide(lines, series, is_entry)
}

// Returns each question's text, by its series and then by its number.
fn texts_by_series(questions: [Asked], starts_again: Bool) -> List<Map<Int, Excerpt>> {
  from questions

  var all = [Map<Int, Excerpt>()].list()
  for at, asked in questions {
    if starts_again and at > 0 and asked.heading is not none { all.push(Map()) }
    all[all.size - 1][asked.number] = asked.text
  }

  all
}

data SolutionList { heading: Excerpt, lines: List<Excerpt> }

// Under a heading such as "Answers and Explanations", "2. C - Iron" gives an answer as it does in
// the key. Under a plain "Solutions", it may be a formula.
fn SolutionList.read(self, found: [Entry]) -> List<Solution> {
  from found

  gives_answers = @heading.words().any(word => word.is_one_of("answer answers key keys"))
  found.map(entry => {
    if gives_answers and answers.hyphened_answer(entry.text) is some((answer, explanation)) {
      Solution { entry, answer, explanation }
    } else {
      Solution { entry, answer: none, explanation: entry.text }
    }
  })
}

// The paper's lines, sorted by the `headings` that open a key or solutions.
data Divided {
  questions: List<Excerpt> = [],
  keys: List<List<Excerpt>> = [],
  solutions: List<SolutionList> = [],
  headings: List<Excerpt> = [],
}

fn divide(paper: Str) -> Divided {
  var divided = Divided {}, division = Division.questions, has_seen_options = false
  for line in excerpt.whole(paper).lines() {
    // Before the first question, "Solutions" is the name of a chapter in chemistry.
    if has_seen_options and division_opened_by(line) is some(next) {
      if next is :key { divided.keys.push([]) }
      if next is :solutions {
        divided.solutions.push(SolutionList { heading: line, lines: [] })
      }

      divided.headings.push(line)
      division = next
      continue
    }

    if labels.opens_with_label(line) { has_seen_options = true }
    match division {
      :questions => divided.questions.push(line)
      :key => divided.keys[divided.keys.size - 1].push(line)
      :solutions => divided.solutions[divided.solutions.size - 1].lines.push(line)
    }
  }

  divided
}

// Returns a sheet for each series, and the lines that come before the first solution in each list.
fn Divided.sheets(self, series: [Section], earlier: Earlier) -> (List<Sheet>, List<Excerpt>) {
  from self

  var sheets = List.filled(max(series.size, 1), Sheet {}), leads = List<Excerpt>()
  for list in @solutions {
    for stretch in stretches_of(list.lines, series, line => opening(line, :solutions) is not none) {
      found = solutions_in(stretch.lines)
      lead = stretch.lines[..lead_size(stretch.lines, found.first()?.text)]
      earlier.check_solutions(lead, found, stretch.section)
      check_for_letters(lead)
      leads.extend(lead)
      sheets[stretch.section].solutions.append(list.read(found))
    }
  }

  // The keys come last, since one may be for questions that are among the solutions.
  for lines in @keys {
    for stretch in stretches_of(lines, series, answers.is_key_entry) {
      sheets[stretch.section].keys.push(stretch)
    }
  }

  (sheets, leads)
}

pub fn outline(paper: Str, by_section: Bool = false) -> Outline {
  divided = divide(paper)
  questions = questions_in(divided.questions)
  first_line = divided.questions.get(lead_size(divided.questions, questions.first()?.text))
  all = questions.filter_map(each => each.heading?.section)
  starts_again = has_restart(questions)
  is_sectioned = starts_again or by_section and not all.is_empty()

  texts = texts_by_series(questions, starts_again)
  earlier = Earlier { texts, margin: first_line?.indent() else 0 }
  for lines in divided.keys { earlier.check_key(lines) }
  if is_sectioned { check_is_in_section(questions[0]) }
  if starts_again { check_names(questions) }

  (sheets, leads) = divided.sheets(if starts_again { all } else { [] }, earlier)
  Outline {
    preamble: excerpt.whole(paper).until(first_line?.start else paper.size),
    questions,
    sections: all,
    starts_again,
    is_sectioned,
    sheets,
    headings: divided.headings + leads,
  }
}
