// Reads the answer key, with the solutions that are written in it.
import ./answer_sections { Stretch }
import ./answers { ExplainedEntry, KeyEntry }
import ./citations
import ./excerpt { Excerpt, Problem }
import ./letters { Place }
import ./outline { Entry }
import ./parts
import ./sections { title_words }
import ./sightings

pub data Key {
  entries: List<KeyEntry> = [],
  solutions: List<Entry> = [],  // Each entry that's alone on its line has one, which may be blank.
  remarks: List<Excerpt> = [],  // These are the other lines, such as headings.
  // These questions have a solution that may run into another's entry, so it can't be rewritten.
  doubtful: Set<Int> = Set(),
  // Each is like the "5 A" in a solution, which may be a current or question 5's answer.
  held: List<(Int, Place)> = [],
  // These are the ends of the lines that read like entries, but are only working.
  working_ends: Set<Size> = Set(),
}

// Recognizes "Section B: Physics" and "CHEMISTRY (SET A)", but not "Set C has no members".
fn is_title(line: Excerpt) -> Bool {
  tokens = line.tokens()
  at = tokens.find_where(token => token.is_one_of(title_words)) else return false
  opening = tokens.first_items(at + 3).filter(token => token.text != "answers")
  tokens[tokens.size - 1].text != "."
    and not opening.any(token => token.text[0] is 'a'..='z' | '=')
    and not citations.cites_clause(tokens)
}

// "### Explanation" belongs to the entry above it.
fn ends_solution(line: Excerpt) -> Bool {
  (parts.is_markdown_heading(line) or is_title(line))
    and answers.after_solution_marker(line) is none
}

// How a line sets its first number. "Q.7) C" has the lead "q." and the mark ")".
data Numbering { lead: Text, mark: Text, is_before_letter: Bool }

fn numbering(text: Excerpt) -> Numbering? {
  tokens = text.tokens().filter(token => not token.is_one_of(", ; |"))
  at = try tokens.find_where(token => answers.question_number(token) is not none)
  prefix = if tokens[at].lower.starts_with("q") { "q" } else { "" }
  next = try tokens[at + 1..].first_where(token => not token.is_one_of("( ["))
  Numbering {
    lead: tokens[..at].map(token => token.lower).join("") + prefix,
    mark: if next.is_word { "" } else { next.text },
    is_before_letter: answers.mention_of(next) is not none,
  }
}

fn is_indented(text: Excerpt, above: Excerpt) -> Bool { text.indent() > max(above.indent(), 1) }

// Returns whether the entry's number is set off as in "7. C" or "7 (C)", unlike that in "7 N".
fn is_marked(text: Excerpt, entry: KeyEntry) -> Bool {
  text.from(entry.at).tokens().get(1) is some(mark) and mark.is_one_of(". : - – — ( ) [ ] |")
}

// A line of the key, in each way that it can be read.
data Line {
  text: Excerpt,
  listed: List<KeyEntry>,  // This is empty if the line isn't a list of entries.
  explained: ExplainedEntry?,
}

fn Line.new(text: Excerpt) -> Line {
  listed = answers.entries_on(text)
  explained = if listed.size == 1 { none } else { answers.read_explained_entry(text) }
  Line { text, listed, explained }
}

fn Line.first_entry(self) -> KeyEntry? { @explained?.entry else @listed.first() }

// A bare number isn't enough, unless a letter follows it or the line reads as entries.
fn Line.is_numbered_like(self, above: Line) -> Bool {
  (some(own), some(other)) = (numbering(@text), numbering(above.text)) else return false
  own.lead == other.lead
    and own.mark == other.mark
    and (not own.mark.is_empty() or own.is_before_letter or @first_entry() is not none)
}

fn Line.comes_before(self, entry: KeyEntry) -> Bool {
  @first_entry() is some(own) and own.number < entry.number
}

// What the whole key seems to say. It tells an entry from working that only reads like one, such as
// "5 N" or "3 moles react". An answer that isn't a letter is none.
data Survey { questions: Map<Int, Int>, is_section: Bool, answers: Map<Int, List<Place?>> }

fn Survey.new(lines: [Line], questions: Map<Int, Int>, is_section: Bool) -> Survey {
  var survey = Survey { questions, is_section, answers: Map() }
  for line in lines {
    entries = if line.listed.is_empty() and line.explained is some(explained) {
      [explained.entry]
    } else {
      line.listed
    }

    for entry in entries {
      place = if entry.answer is :letter(mention) { some(mention.place) } else { none }
      survey.answers.get_or_insert(entry.number, []).push(place)
    }
  }

  survey
}

fn Survey.has_questions(self, entries: [KeyEntry]) -> Bool {
  entries.all(entry => @questions.has(entry.number))
}

// Returns whether the line lists a letter that's an answer, and not a unit as in "5 N".
fn Survey.lists_answer(self, line: Line, above: Line) -> Bool {
  lettered = line.listed.filter(entry => entry.answer is :letter(_))
  first = lettered.first() else return false
  lettered.any(entry => is_marked(line.text, entry))
    or above.comes_before(first) and line.is_numbered_like(above)
    or @has_questions(lettered) and (lettered.size > 1 or @answers[first.number].size == 1)
}

// Returns whether the line is like "7 A, C", for questions that have no other entry.
fn Survey.lists_several_letters(self, line: Line) -> Bool {
  not line.listed.is_empty()
    and @has_questions(line.listed)
    and line.listed.all(entry => @answers[entry.number].size == 1)
    and line.text.words().all(word => {
      answers.question_number(word) is not none or answers.mention_of(word) is not none
    })
}

// Returns whether text that follows the entry `above` starts another, and isn't its solution. One
// that can't be read is then refused, since its answer would be left behind.
fn Survey.starts_entry(self, line: Line, above: Line) -> Bool {
  if @lists_answer(line, above) or @lists_several_letters(line) { return true }
  if is_indented(line.text, above.text) { return false }
  first = line.first_entry() else return line.is_numbered_like(above)

  // A step such as "1. Find the mass" reads like an entry, but is out of order or answered already.
  is_working = match first.answer {
    :letter(_) => line.explained is none
    :other => not above.comes_before(first)
      or @answers.get(first.number) is some(given) and given.any(place => place is not none)
  }

  not is_working
    and (line.is_numbered_like(above)
      or above.comes_before(first) and is_marked(line.text, first) and @questions.has(first.number))
}

fn Key.add_entries(edit self, entries: [KeyEntry], survey: Survey) {
  if entries.first_where(entry => not survey.questions.has(entry.number)) is some(entry) {
    fail outline.no_such_question(entry.at, entry.number, survey.is_section)
  }

  @entries.extend(entries)
}

// A line in the solution to question `owner` that also reads as entries.
data Lookalike { owner: Int, text: Excerpt, listed: List<KeyEntry> }

// Adds text to the last solution.
fn Key.add_working(edit self, line: Line, survey: Survey, edit lookalikes: List<Lookalike>) {
  from line

  edit solution = @solutions[@solutions.size - 1]
  solution.text.end = line.text.end
  if line.listed.is_empty() or not survey.has_questions(line.listed) { return }
  lookalikes.push(Lookalike { owner: solution.number, text: line.text, listed: copy line.listed })
}

// Returns whether the entry at this position has an option's letter in it. "20 m/s" has none.
fn Lookalike.has_letter(self, at: Size, option_count: Int) -> Bool {
  end = @listed.get(at + 1)?.at else @text.end
  not sightings.sightings(@text.from(@listed[at].at).until(end), option_count).is_empty()
}

// One with no letter in it is only working, if the key gives that question a letter. For the
// others, both readings have to stay true.
fn Key.settle(edit self, lookalikes: [Lookalike], survey: Survey) {
  lettered = Set.of(@entries.filter(entry => entry.answer is :letter(_)).map(entry => entry.number))
  var dismissed = Map<Int, Int>()
  for line in lookalikes {
    if line.listed.any(entry => entry.answer is :letter(_)) { continue }
    var is_working = true
    for at, entry in line.listed {
      if lettered.has(entry.number) and not line.has_letter(at, survey.questions[entry.number]) {
        dismissed.increment(entry.number)
      } else {
        @entries.push(entry)
        is_working = false
      }
    }

    if is_working { @working_ends.add(line.text.trim().end) } else { @doubtful.add(line.owner) }
  }

  for line in lookalikes {
    for entry in line.listed {
      :letter(mention) = entry.answer else continue
      given = survey.answers[entry.number]
      may_be_answer = given.count(place => place == mention.place) > 1
      has_other = given.count(place => place is none) > (dismissed.get(entry.number) else 0)
      if may_be_answer { @held.push((entry.number, mention.place)) }
      if may_be_answer or has_other { @doubtful.add(line.owner) }
    }
  }
}

// Returns the text after the line's first entry, if that's its solution and not more entries.
fn Survey.own_solution(self, line: Line) -> Line? {
  explained = try line.explained
  if line.listed.first() is some(first)
      and first != explained.entry
      and @has_questions(line.listed) {
    return none  // Its answer runs on, as in "1. (A) (C) 2. B".
  }

  listed = line.listed.filter(entry => entry.at >= explained.solution.start)
  rest = Line { ..Line(explained.solution.trim()), listed }
  if @starts_entry(rest, line) { none } else { rest }
}

// Adds a line that's no part of the solution above it. Returns whether it starts one.
fn Key.add_line(edit self, line: Line, survey: Survey, edit lookalikes: List<Lookalike>) -> Bool {
  from line, survey

  if line.explained is some(explained) and survey.own_solution(line) is some(rest) {
    @add_entries([explained.entry], survey)
    @solutions.push(Entry { number: explained.entry.number, text: explained.solution })
    @add_working(rest, survey, edit lookalikes)
    return true
  }

  // Reading it again gives the reason if it has to be refused.
  listed = if line.listed.is_empty() { answers.read_key_line(line.text) } else { line.listed }
  @add_entries(listed, survey)
  if listed.is_empty() { @remarks.push(line.text) }
  [entry] = listed else return false
  @solutions.push(Entry { number: entry.number, text: line.text.from(line.text.end) })
  true
}

// A second entry for a question may be the next section's, if that has no heading in the key.
fn check_for_repeats(entries: [KeyEntry]) {
  var seen = Set<Int>()
  for entry in entries {
    if seen.has(entry.number) {
      message = "question {entry.number} is answered twice under one heading. Is the next section's heading missing?"
      fail Problem { at: entry.at, message }
    }

    seen.add(entry.number)
  }
}

// `keys` has the lines under each heading such as "Answer Key". `questions` has the number of
// options that each question has, in one section or in the whole paper.
pub fn read(keys: [Stretch], questions: Map<Int, Int>, is_section: Bool) -> Key {
  all_lines = keys.map(stretch => stretch.lines.map(text => Line(text)))
  survey = Survey(all_lines.flatten(), questions, is_section)
  var key = Key {}, lookalikes = List<Lookalike>()
  for index, lines in all_lines {
    first_entry = key.entries.size
    var above: Size? = none
    for at, line in lines {
      if above is some(entry)
          and not survey.starts_entry(line, lines[entry])
          and not ends_solution(line.text) {
        key.add_working(line, survey, edit lookalikes)
      } else {
        above = if key.add_line(line, survey, edit lookalikes) { at } else { none }
      }
    }

    if keys[index].is_before_gap { check_for_repeats(key.entries[first_entry..]) }
  }

  key.settle(lookalikes, survey)
  key
}
