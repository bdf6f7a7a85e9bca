// Divides a paper into its numbered questions, its answer key and its numbered solutions.
import ./excerpt { Excerpt, Problem }
import ./labels
import ./letters { place_of }
import ./sheet_examples

// A numbered question or solution. Its text starts after the number, and runs to the next one.
pub data Entry { number: Int, text: Excerpt }

pub data Outline {
  preamble: Excerpt,  // This is all that comes before the first question.
  questions: List<Entry>,
  keys: List<List<Excerpt>>,  // These are the lines under each heading that opens a key.
  solutions: List<Entry>,
  headings: List<Excerpt>,  // These open the key or the solutions, or come before the first one.
}

pub fn no_such_question(at: Size, number: Int) -> Problem {
  Problem { at, message: "the paper has no question {number}" }
}

table Section | noun: Str  | prefixes: Str {
  questions   | "question" | "question ques que q"
  key         | "answer"   | ""
  solutions   | "solution" | "question ques que q solution soln sol answer ans"
}

const decoration = ascii_set(" \t#*_")
const digits = ascii_set("0123456789")
const full_stop_or_space = ascii_set(". ")

const heading_words = """
  answer answers key keys solution solutions explanation explanations hint hints and with worked
  detailed
  """

// Recognizes headings such as "## Hints and Solutions" and "Answer Key for Test 4".
fn section_opened_by(line: Excerpt) -> Section? {
  tokens = line.tokens().filter(token => not token.is_one_of("# & / , = ["))
  start = try tokens.find_where(token => token.is_word)
  end = tokens[start..].find_where(token => not token.is_one_of(heading_words))
    else tokens.size - start
  words = tokens[start..start + end]
  rest = tokens[start + end..]

  // A line that ends with a full stop is the end of a wrapped sentence.
  if tokens[tokens.size - 1].text == "." { return none }
  has_title = rest.any(token => token.is_word)
  is_title = rest.size <= 8 and tokens[start].text != tokens[start].lower
  if has_title and not (is_title and rest[0].is_one_of("to for - – — : (")) { return none }

  // Under a question, "Hints: use energy" and "Answers: A, C" are about that question alone.
  is_inline = has_title and rest[0].text != "to" and rest[0].text != "for" and words.size == 1
  if words.any(word => word.is_one_of("solutions")) { return :solutions }
  if is_inline { return none }
  if words.any(word => word.is_one_of("explanations hints")) { return :solutions }
  if words.any(word => word.is_one_of("answers key keys")) { :key } else { none }
}

// The start of an entry. It has a prefix if it's written like "Q7" and not like "7.".
data Opening { entry: Entry, has_prefix: Bool, line: Excerpt }

fn opening(line: Excerpt, section: Section) -> Opening? {
  var text = line.text().trim_start_chars(decoration)
  prefix = section.prefixes.words().first_where(word => text.lower_ascii().starts_with(word))
  if prefix is some(word) {
    text = text[word.size..].trim_start_chars(full_stop_or_space)
  }

  after_number = text.trim_start_chars(digits)
  number = try text[..text.size - after_number.size].to_int()

  rest = after_number.trim_start_chars(decoration)
  if rest.get(0) is some('.' | ')' | ':') and after_number.get(0) != ' ' {
    if rest.get(1) is some('0'..='9') { return none }  // It's a decimal or a ratio.
    entry = Entry { number, text: line.tail(rest[1..]) }
    return Opening { entry, has_prefix: prefix is not none, line }
  }

  // "Q1 = 2 C" and "Question 1 is similar" start nothing.
  if prefix is none or rest.get(0) is not none | some('A'..='Z' | '(' | '[') { return none }
  Opening { entry: Entry { number, text: line.tail(rest) }, has_prefix: true, line }
}

// Numbered lists inside an entry are told apart by its prefix, or else by being indented.
fn openings(lines: [Excerpt], section: Section) -> List<Opening> {
  found = lines.filter_map(line => opening(line, section))
  if found.any(each => each.has_prefix) { return found.filter(each => each.has_prefix) }
  margin = found.first()?.line.indent() else return []
  found.filter(each => each.line.indent() <= max(margin, 1))
}

fn entries(lines: [Excerpt], section: Section) -> List<Entry> {
  starts = openings(lines, section)
  var found = List<Entry>()
  for at, start in starts {
    entry = start.entry
    if found.last() is some(previous) and entry.number <= previous.number {
      if section == :questions and are_instructions(found) {
        found.clear()
      } else {
        message = "{section.noun} {entry.number} comes after {section.noun} {previous.number}. "
          + "Numbers have to rise through the paper, so indent any other numbered list"
        fail Problem { at: start.line.start, message }
      }
    }

    end = starts.get(at + 1)?.line.start else lines[lines.size - 1].end
    found.push(Entry { ..entry, text: entry.text.until(end) })
  }

  found
}

// A numbered list that has no options and ends with a blank line isn't the questions.
fn are_instructions(list: [Entry]) -> Bool {
  last_lines = list[list.size - 1].text.lines()
  last_lines.size > 2 and last_lines[last_lines.size - 2].is_blank() and list.all(entry => {
    sheet_examples.labels_outside(sheet_examples.find(entry.text), entry.text).is_empty()
  })
}

fn has_letter(line: Excerpt) -> Bool {
  words = line.words()
  is_heading = words.first() is some(first) and first.is_one_of("section part")
  not is_heading and words.any(word => place_of(word.text) is not none)
}

// Counts the lines that come before the first entry.
fn lead_size(lines: [Excerpt], found: [Entry]) -> Size {
  first = found.first() else return lines.size
  lines.count(line => line.end < first.text.start)
}

// Solutions that weren't recognized would keep their old letters, so they're refused.
fn check_for_letters(lead: [Excerpt]) {
  if lead.first_where(has_letter) is some(line) {
    message = "this isn't part of any solution. Start each one like \"7.\" or \"Q7.\", all alike"
    fail Problem { at: line.start, message }
  }
}

pub fn outline(paper: Str) -> Outline {
  var question_lines = List<Excerpt>(), headings = List<Excerpt>()
  var keys = List<List<Excerpt>>(), solution_lists = List<List<Excerpt>>()
  var section = Section.questions, has_seen_options = false
  for line in excerpt.whole(paper).lines() {
    // Before the first question, "Solutions" is the name of a chapter in chemistry.
    if has_seen_options and section_opened_by(line) is some(next) {
      if next is :key { keys.push([]) }
      if next is :solutions { solution_lists.push([]) }
      headings.push(line)
      section = next
      continue
    }

    if labels.opens_with_label(line) { has_seen_options = true }
    match section {
      :questions => question_lines.push(line)
      :key => keys[keys.size - 1].push(line)
      :solutions => solution_lists[solution_lists.size - 1].push(line)
    }
  }

  var solutions = List<Entry>()
  for lines in solution_lists {
    found = entries(lines, :solutions)
    lead = lines[..lead_size(lines, found)]
    check_for_letters(lead)
    headings.extend(lead)
    solutions.extend(found)
  }

  questions = entries(question_lines, :questions)
  first_line = question_lines.get(lead_size(question_lines, questions))
  preamble = excerpt.whole(paper).until(first_line?.start else paper.size)
  Outline { preamble, questions, keys, solutions, headings }
}
