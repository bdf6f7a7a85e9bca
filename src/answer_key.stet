// Reads the answer key, with the solutions that are written in it.
import ./answers { KeyEntry }
import ./excerpt { Excerpt }
import ./outline { Entry }
import ./parts

pub data Key {
  entries: List<KeyEntry> = [],
  solutions: List<Entry> = [],  // Each entry that's alone on its line has one, which may be blank.
  remarks: List<Excerpt> = [],  // These are the other lines, such as headings.
}

// Recognizes "Section B: Physics" and "CHEMISTRY (SET A)", but not "Set C has no members".
fn is_title(line: Excerpt) -> Bool {
  tokens = line.tokens()
  at = tokens.find_where(token => token.is_one_of("section part set batch code")) else return false
  tokens[tokens.size - 1].text != "."
    and not tokens.first_items(at + 3).any(token => token.text[0] is 'a'..='z' | '=')
}

// "### Explanation" belongs to the entry above it.
fn is_heading(line: Excerpt) -> Bool {
  (parts.is_markdown_heading(line) or is_title(line))
    and answers.after_solution_marker(line) is none
}

// Returns how the text sets its first number, such as "q#." for "Q7. C" and "#" for "7 C".
fn numbering(text: Excerpt) -> Text? {
  tokens = text.tokens().filter(token => not token.is_one_of(", ; |"))
  at = try tokens.find_where(token => answers.question_number(token) is not none)
  lead = tokens[..at].map(token => token.lower).join("")
  prefix = if tokens[at].lower.starts_with("q") { "q" } else { "" }
  next = try tokens.get(at + 1)
  if next.is_word and answers.mention_of(next) is none { return none }
  "{lead}{prefix}#{if next.is_word { "" } else { next.text }}"
}

// A line that's numbered like the entry `above` is an entry even if it can't be read, unless it's
// indented. It's refused, since its answer would be left behind.
fn is_entry(line: Excerpt, above: Excerpt) -> Bool {
  listed = answers.read_key_line(line) catch _ { [] }
  not listed.is_empty()
    or line.indent() <= max(above.indent(), 1)
      and numbering(line) is some(style)
      and style == numbering(above)
}

// `keys` has the lines under each heading such as "Answer Key".
pub fn read(keys: [List<Excerpt>], questions: Set<Int>) -> Key {
  var key = Key {}
  for lines in keys {
    var above: Excerpt? = none
    for line in lines {
      if above is some(entry_line) and not is_entry(line, entry_line) and not is_heading(line) {
        key.solutions[key.solutions.size - 1].text.end = line.end
        continue
      }

      listed = answers.read_key_line(line)
      if listed.first_where(entry => not questions.has(entry.number)) is some(entry) {
        fail outline.no_such_question(entry.at, entry.number)
      }

      above = if listed.size == 1 { line } else { none }
      if listed is [entry] {
        key.solutions.push(Entry { number: entry.number, text: line.from(line.end) })
      }

      if listed.is_empty() { key.remarks.push(line) }
      key.entries.extend(listed)
    }
  }

  key
}
