// Recognizes the headings of a paper's sections, such as "Section B: Physics" and "## PART-II".
import ./excerpt { Excerpt, Token }
import ./letters { place_of }
import ./numbers
import ./question { Mention }

// `word` is "Section" or "Part", and `name` is in capitals. `subject` is the first word of its
// title, in small letters.
pub data Section { word: Text, name: Text, subject: Text? }

pub fn Section.label(self) -> Text { "{@word} {@name}" }

pub data Heading { section: Section, line: Excerpt, name_end: Size }

// Returns its name as a letter of the paper, if it's one.
pub fn Heading.letter(self) -> Mention? {
  Mention { at: @name_end - 1, place: try place_of(@section.name) }
}

// A title among the answers may name more than a section, as "Set B" does.
pub const title_words = "section part set batch code"

const markdown_marks = "# > = + | ~ ` \\"
const dashes = "- – —"

fn is_name(word: Str) -> Bool {
  place_of(word) is not none
    or word.bytes.all(byte => byte.is_digit())
    or numbers.roman_value(word) is not none
}

fn is_subject(token: Token) -> Bool {
  token.text.size > 2
    and token.text.bytes.all(byte => byte.is_letter())
    and not token.is_one_of("the question questions")
}

// Reads a line that's worded like a heading. Whether it is one depends on where it stands.
pub fn heading_on(line: Excerpt) -> Heading? {
  lower = line.text().lower_ascii()
  if not lower.contains("section") and not lower.contains("part") { return none }  // It's quicker.

  tokens = line.tokens().filter(token => not token.is_one_of(markdown_marks))
  at = try tokens.find_where(token => not token.is_one_of(dashes))
  word = match tokens[at].lower {
    "section" => "Section"
    "part" => "Part"
    else => return none
  }

  has_hyphen = (try tokens.get(at + 1)).is_one_of(dashes)
  [name, ..] = tokens[at + if has_hyphen { 2 } else { 1 }..] else return none
  if not (has_hyphen or name.is_spaced) or not is_name(name.lower) { return none }
  if tokens.first_where(token => token.at > name.at) is some(next)
      and not next.is_one_of(dashes)
      and not next.is_one_of(": ( [") {
    return none
  }

  subject = tokens.first_where(token => token.at > name.at and is_subject(token))?.lower
  Heading {
    section: Section { word, name: name.text.upper_ascii(), subject },
    line,
    name_end: name.end(),
  }
}

// Returns the headings with one of these labels, below the text's first line.
pub fn headings_below(text: Excerpt, labels: Set<Text>) -> List<Heading> {
  from text

  if labels.is_empty() { return [] }
  text.lines()[1..].filter_map(heading_on).filter(each => labels.has(each.section.label()))
}

const pointing_words = """
  previous preceding last above earlier next following later other another each every all both first
  second third fourth fifth
  """

// Returns the names at the start of "B", "(B)" or "A and B", in capitals.
fn leading_names(tokens: [Token]) -> List<Text> {
  var names = List<Text>()
  for token in tokens {
    if is_name(token.lower) {
      names.push(token.text.upper_ascii())
    } else if not token.is_one_of("- – — : . , ( ) [ ] \" ' “ ” ‘ ’ & / and or to") {
      break
    }
  }

  names
}

// Returns whether the text names one of `all` besides its `own`, as "Sections A and B", "the next
// part" and "in Physics" may.
pub fn names_another(text: Excerpt, own: Section, all: [Section]) -> Bool {
  tokens = text.tokens()
  var names = Set<Text>(), subjects = Set<Text>()
  for at, token in tokens {
    if token.text != token.lower and token.lower != own.subject { subjects.add(token.lower) }
    if not token.is_one_of("section sections sec part parts") { continue }
    if tokens.get(at - 1) is some(before) and before.is_one_of(pointing_words) { return true }
    is_step = token.is_one_of("part parts")  // It's like "part (b)".
      and tokens[at + 1..] is [opener, name, ..]
      and opener.text == "("
      and name.text == name.lower
    if is_step { continue }
    names.extend(leading_names(tokens[at + 1..]))
  }

  all.any(other => {
    other.name != own.name
      and (names.has(other.name) or other.subject is some(subject) and subjects.has(subject))
  })
}
