// Reads the answer key, with the solutions that are written in it.
import ./answers { ExplainedEntry, KeyEntry }
import ./excerpt { Excerpt }
import ./outline { Entry }
import ./parts

pub data Key {
  entries: List<KeyEntry> = [],
  solutions: List<Entry> = [],  // Each entry that's alone on its line has one, which may be blank.
  remarks: List<Excerpt> = [],  // These are the other lines, such as headings.
}

// Recognizes "Section B: Physics" and "CHEMISTRY (SET A)", but not "Set C has no members".
fn is_title(line: Excerpt) -> Bool {
  tokens = line.tokens()
  at = tokens.find_where(token => token.is_one_of("section part set batch code")) else return false
  tokens[tokens.size - 1].text != "."
    and not tokens.first_items(at + 3).any(token => token.text[0] is 'a'..='z' | '=')
}

// "### Explanation" belongs to the entry above it.
fn is_heading(line: Excerpt) -> Bool {
  (parts.is_markdown_heading(line) or is_title(line))
    and answers.after_solution_marker(line) is none
}

// Returns how the text sets its first number, such as "q#." for "Q7. C" and "#" for "7 C".
fn numbering(text: Excerpt) -> Text? {
  tokens = text.tokens().filter(token => not token.is_one_of(", ; |"))
  at = try tokens.find_where(token => answers.question_number(token) is not none)
  lead = tokens[..at].map(token => token.lower).join("")
  prefix = if tokens[at].lower.starts_with("q") { "q" } else { "" }
  next = try tokens.get(at + 1)
  if next.is_word and answers.mention_of(next) is none { return none }
  "{lead}{prefix}#{if next.is_word { "" } else { next.text }}"
}

// A line of the key, in each way that it can be read.
data Line {
  text: Excerpt,
  listed: List<KeyEntry>,  // This is empty if the line isn't a list of entries.
  explained: ExplainedEntry?,
}

fn Line.new(text: Excerpt) -> Line {
  listed = answers.read_key_line(text) catch _ { [] }
  explained = if listed.is_empty() { answers.read_explained_entry(text) } else { none }
  Line { text, listed, explained }
}

// Text that's numbered like the entry `above` is an entry even if it can't be read, unless it's
// indented. It's refused, since its answer would be left behind.
fn is_numbered_like(text: Excerpt, above: Excerpt) -> Bool {
  text.indent() <= max(above.indent(), 1)
    and numbering(text) is some(style)
    and style == numbering(above)
}

// Returns whether the entry's number is set off as in "7. C" or "7 (C)", unlike that in "7 N".
fn is_marked(text: Excerpt, entry: KeyEntry) -> Bool {
  text.from(entry.at).tokens().get(1) is some(mark) and mark.is_one_of(". : - – — ( ) [ ] |")
}

fn Line.has_entry(self, above: Excerpt) -> Bool {
  not @listed.is_empty()
    or is_numbered_like(@text, above)
    or @explained is some(explained) and is_marked(@text, explained.entry)
}

fn Key.add_entries(edit self, entries: [KeyEntry], questions: Set<Int>) {
  if entries.first_where(entry => not questions.has(entry.number)) is some(entry) {
    fail outline.no_such_question(entry.at, entry.number)
  }

  @entries.extend(entries)
}

// Adds a line that's no part of the solution above it. Returns whether it starts one.
fn Key.add_line(edit self, line: Line, questions: Set<Int>) -> Bool {
  from line

  if line.explained is some(explained)
      and not is_numbered_like(explained.solution.trim(), line.text) {
    @add_entries([explained.entry], questions)
    @solutions.push(Entry { number: explained.entry.number, text: explained.solution })
    return true
  }

  // Reading it again gives the reason if it has to be refused.
  listed = if line.listed.is_empty() { answers.read_key_line(line.text) } else { line.listed }
  @add_entries(listed, questions)
  if listed.is_empty() { @remarks.push(line.text) }
  [entry] = listed else return false
  @solutions.push(Entry { number: entry.number, text: line.text.from(line.text.end) })
  true
}

// `keys` has the lines under each heading such as "Answer Key".
pub fn read(keys: [List<Excerpt>], questions: Set<Int>) -> Key {
  var key = Key {}
  for lines in keys.map(texts => texts.map(text => Line(text))) {
    var above: Excerpt? = none
    for line in lines {
      if above is some(entry_line)
          and not line.has_entry(entry_line)
          and not is_heading(line.text) {
        key.solutions[key.solutions.size - 1].text.end = line.text.end
      } else {
        above = if key.add_line(line, questions) { line.text } else { none }
      }
    }
  }

  key
}
