// Finds the sentences that only show how to fill in the answer sheet, as "For example, if your
// answer is (C), darken circle C" does. Their letters stand for no option in particular.
import ./excerpt { Excerpt, Token }
import ./labels
import ./letters { place_of }

// Returns whether the line that starts at `at` carries on the sentence above it. When in doubt it
// doesn't, since an example that ends too soon only keeps an option in place.
fn is_wrapped(text: Excerpt, tokens: [Token], at: Size) -> Bool {
  (previous, token) = (tokens[at - 1], tokens[at])
  if text.from(previous.at).until(token.at).text().count("\n") > 1 { return false }

  is_label = labels.opens_with_label(text.from(token.at)) or tokens.get(at + 1)?.text == ")"
  is_letter = is_label or place_of(token.text) is not none
  token.text[0] is 'a'..='z' and not is_label
    or previous.is_one_of(", the an your is if")
    or previous.is_one_of("circle bubble option darken shade") and is_letter
    or previous.text == ":" and tokens.get(at - 2)?.lower == "example"
}

// It's stricter than `english.may_start_sentence`, since an example may be wrapped over lines, and
// have a colon or a letter in brackets in it.
fn is_sentence_break(text: Excerpt, tokens: [Token], at: Size) -> Bool {
  is_in_number = tokens.get(at - 2) is some(word)
    and word.is_one_of("q no")
    and (tokens[at].text[0].is_digit() or tokens[at].lower == "no")  // It's like "Q. No. 5".
  tokens[at - 1].is_one_of(". ? !") and not is_in_number
    or tokens[at].starts_line and not is_wrapped(text, tokens, at)
}

// Returns whether these tokens only lead up to a sentence, as "-", "(b)" and "Note:" do.
fn is_lead_in(lead: [Token]) -> Bool {
  last = lead.last() else return true
  last.text == ":" or lead.count(token => token.is_word) <= if last.text == ")" { 1 } else { 0 }
}

fn speaks_of_sheet(token: Token) -> Bool {
  ["darken", "shade", "omr"].any(word => token.lower.starts_with(word))
}

// Returns the byte at which the sentence starts to be such an example.
fn example_start(sentence: [Token]) -> Size? {
  word = try sentence.find_where(token => token.lower == "example")
  start = if sentence.get(word - 1)?.lower == "for" { word - 1 } else { word }
  is_example = is_lead_in(sentence[..start]) and sentence[start..].any(speaks_of_sheet)
  if is_example { sentence[start].at } else { none }
}

// A passage has none, whatever it says of shade.
fn is_passage(text: Excerpt) -> Bool {
  words = text.trim().lines()[0].words()
  opening = if words.first()?.lower == "read" { words[..] } else { words.first_items(1) }
  opening.any(word => word.is_one_of("passage comprehension paragraph"))
}

pub fn find(text: Excerpt) -> List<Excerpt> {
  if is_passage(text) { return [] }

  tokens = text.tokens()
  var found = List<Excerpt>(), first = 0
  for end in 1..=tokens.size {
    if end < tokens.size and not is_sentence_break(text, tokens, end) { continue }
    if example_start(tokens[first..end]) is some(start) {
      found.push(text.from(start).until(tokens[end - 1].end()))
    }

    first = end
  }

  found
}

pub fn cover(examples: [Excerpt], byte: Size) -> Bool {
  examples.any(example => example.start <= byte < example.end)
}

// Returns where the text's lines open with a label. A wrapped line of an example only seems to.
pub fn labels_outside(examples: [Excerpt], text: Excerpt) -> List<Size> {
  text.lines()
    .filter(labels.opens_with_label)
    .map(line => line.words()[0].at)
    .filter(at => not cover(examples, at))
}
