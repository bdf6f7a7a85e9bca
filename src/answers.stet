// Finds where a paper gives its answers: in the key, or on a line such as "Answer: C".
import ./english
import ./excerpt { Excerpt, Problem, Token }
import ./letters { place_of }
import ./question { Mention }

// A number, a word or several letters are `other`, and can't be moved.
pub type Answer = letter(Mention) | other

pub data KeyEntry { number: Int, at: Size, answer: Answer }

// A key may have one of these in place of an answer.
pub const void_answers = "bonus dropped cancelled"

pub fn mention_of(token: Token) -> Mention? {
  Mention { at: token.at, place: try place_of(token.text) }
}

pub fn question_number(word: Token) -> Int? { word.lower.trim_prefix("q").to_int() }

fn unreadable_key(at: Size) -> Problem {
  Problem { at, message: "this line of the answer key isn't like \"7. C\" or \"7-C, 8-A\"" }
}

// `words` are those between a question's number and the next number.
fn key_answer(words: [Token]) -> Answer {
  if mention_of(words[0]) is none { return :other }
  rest = words[1..].filter(word => not word.is_one_of("and or"))
  if not rest.all(word => mention_of(word) is not none) { fail unreadable_key(words[0].at) }
  if rest.is_empty() and mention_of(words[0]) is some(mention) { :letter(mention) } else { :other }
}

fn key_words(line: Excerpt) -> List<Token> {
  line.words().filter(word => not word.is_one_of("q question option ans answer"))
}

pub fn read_key_line(line: Excerpt) -> List<KeyEntry> {
  words = key_words(line)
  var entries = List<KeyEntry>(), at = 0
  is_heading = words.first() is some(first)
    and (first.is_one_of("section part")
      or first.text.size > 1
        and not words.any(word => word.text.bytes.any(byte => byte.is_digit())))
  if is_heading { return entries }

  while at < words.size {
    number = question_number(words[at]) else fail unreadable_key(line.start)
    if at + 1 == words.size { fail unreadable_key(line.start) }

    // An answer has at least one word, which may itself be a number.
    var end = at + 2
    while end < words.size and question_number(words[end]) is none { end += 1 }
    entries.push(KeyEntry { number, at: words[at].at, answer: key_answer(words[at + 1..end]) })
    at = end
  }

  entries
}

// Returns the line's entries, or none of them if it can't be read. That's for lines that may well
// be something else, such as working.
pub fn entries_on(line: Excerpt) -> List<KeyEntry> {
  read_key_line(line) catch _ { [] }
}

// Divides "C - Iron conducts" into the text on each side of its first hyphen with spaces around it.
fn cut_at_hyphen(line: Excerpt) -> (Excerpt, Excerpt)? {
  (head, some(rest)) = line.text().cut_text(" - ") else return none
  (line.until(line.start + head.size), line.tail(rest))
}

pub data ExplainedEntry { entry: KeyEntry, solution: Excerpt }

// Reads a line of the key such as "2. (C) Iron conducts" or "2. C - Iron conducts".
pub fn read_explained_entry(line: Excerpt) -> ExplainedEntry? {
  [first, answer, ..] = key_words(line) else return none
  number = try question_number(first)
  tokens = line.tokens()
  at = tokens.partition_point(token => token.at < answer.at)
  if tokens[at - 1..] is [opener, _, closer, ..]
      and opener.is_one_of("( [")
      and closer.is_one_of(") ]")
      and leading_answer(line.from(opener.at)) is some(given) {
    entry = KeyEntry { number, at: first.at, answer: given }
    return ExplainedEntry { entry, solution: line.from(closer.end()) }
  }

  (given, solution) = try cut_at_hyphen(line.from(answer.at))
  [entry] = entries_on(line.until(given.end)) else return none
  ExplainedEntry { entry, solution }
}

// Reads the answer in a numbered solution such as "C - Iron conducts", and returns the rest of it.
// The key takes any answer before the hyphen, but here it has to be letters, since a solution may
// open with "Iron - a metal". The "(C)" in "(C) - Iron conducts" is left to `opening_letter`.
pub fn hyphened_answer(solution: Excerpt) -> (Answer, Excerpt)? {
  line = solution.lines()[0]
  (given, rest) = try cut_at_hyphen(line)
  is_just_letters = given.tokens().all(token => {
    mention_of(token) is not none or token.is_one_of("option ans answer and or , & / ( ) [ ] . :")
  })

  if not is_just_letters or opening_letter(line) is not none { return none }
  words = key_words(given)
  if mention_of(try words.first()) is none { return none }
  (key_answer(words), solution.from(rest.start))
}

pub fn is_key_entry(line: Excerpt) -> Bool {
  not entries_on(line).is_empty() or read_explained_entry(line) is not none
}

// Returns what follows the marker, if the line starts with one such as "Answer:" or "Sol.".
fn after_marker(line: Excerpt, markers: Str) -> Excerpt? {
  tokens = line.tokens().filter(token => token.text != "#")
  first = try tokens.first()
  at = if first.is_one_of("correct right final worked") { 1 } else { 0 }
  marker = try tokens.get(at)
  is_marker = marker.is_one_of(markers) or at == 1 and marker.is_one_of("option")
  if not is_marker { return none }

  next = tokens.get(at + 1) else return line.from(line.end)
  if next.text == ":" { return line.from(next.end()) }
  if first.text == first.lower and marker.text.size > 3 { return none }  // It's a wrapped sentence.
  if next.is_one_of(". - – — =") { return line.from(next.end()) }
  rest = line.from(next.at)
  is_bare = marker.lower == "ans" or marker.lower == "answer" and opening_letter(rest) is not none
  if is_bare { rest } else { none }
}

pub fn after_answer_marker(line: Excerpt) -> Excerpt? { after_marker(line, "ans answer") }

pub fn states_answer(line: Excerpt) -> Bool { after_answer_marker(line) is not none }

pub fn after_solution_marker(line: Excerpt) -> Excerpt? {
  if line.words().first()?.lower is some("correct" | "right") { return none }
  after_marker(line, "sol soln solution explanation hint")
}

// Reads the answer that the text starts with, as in "(C) Paris", "option C" or "A and C".
// Returns none if it starts with anything else, such as "A ball", "D.C." or "B = 5 T".
pub fn leading_answer(text: Excerpt) -> Answer? {
  tokens = text.tokens()
  at = try tokens.find_where(token => not token.is_one_of("( [ - option"))
  mention = try mention_of(tokens[at])
  if english.is_initial(tokens, at) { return none }
  if tokens[..at].any(token => token.text == "-" and token.end() == mention.at) { return none }

  rest = tokens[at + 1..].filter(token => not token.is_one_of("( ) [ ] option"))
  joiners = rest.find_where(token => not token.is_one_of(", & / and or")) else 0
  if joiners > 0 and mention_of(rest[joiners]) is not none {
    if not english.is_article(rest, joiners) { return :other }
  }

  next = tokens.get(at + 1) else return :letter(mention)
  is_alone = next.is_one_of(") ] . , : ; – —")
    or next.is_spaced and next.is_one_of("( [ - is as because since")
  if is_alone { :letter(mention) } else { none }
}

// Reads the letter that opens a numbered solution such as "7. (C) Ice floats", but not the one in
// "7. (A) is wrong" or "7. C lies on the line".
pub fn opening_letter(line: Excerpt) -> Mention? {
  :letter(mention) = try leading_answer(line) else return none
  after = line.from(mention.at + 1).tokens()
  next = after.first() else return mention
  if not next.is_one_of(") ] . :") { return none }
  if after.get(1) is some(word) and english.is_verb_like(word) { none } else { mention }
}
