// Recognizes the headings of a paper's sections, such as "Section B: Physics" and "## PART-II".
import ./excerpt { Excerpt }
import ./letters { place_of }
import ./numbers

// `word` is "Section" or "Part", and `name` is in capitals.
pub data Section { word: Text, name: Text }

pub fn Section.label(self) -> Text { "{@word} {@name}" }

pub data Heading { section: Section, line: Excerpt, name_end: Size }

const markdown_marks = "# > = + | ~ ` \\"
const dashes = "- – —"

fn is_name(word: Str) -> Bool {
  place_of(word) is not none
    or word.bytes.all(byte => byte.is_digit())
    or numbers.roman_value(word) is not none
}

// Reads a line that's worded like a heading. Whether it is one depends on where it stands.
pub fn heading_on(line: Excerpt) -> Heading? {
  lower = line.text().lower_ascii()
  if not lower.contains("section") and not lower.contains("part") { return none }  // It's quicker.

  tokens = line.tokens().filter(token => not token.is_one_of(markdown_marks))
  at = try tokens.find_where(token => not token.is_one_of(dashes))
  word = match tokens[at].lower {
    "section" => "Section"
    "part" => "Part"
    else => return none
  }

  has_hyphen = (try tokens.get(at + 1)).is_one_of(dashes)
  [name, ..] = tokens[at + if has_hyphen { 2 } else { 1 }..] else return none
  if not (has_hyphen or name.is_spaced) or not is_name(name.lower) { return none }
  if tokens.first_where(token => token.at > name.at) is some(next)
      and not next.is_one_of(dashes)
      and not next.is_one_of(": ( [") {
    return none
  }

  Heading { section: Section { word, name: name.text.upper_ascii() }, line, name_end: name.end() }
}
