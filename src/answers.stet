// Finds where a paper gives its answers: in the key, or on a line such as "Answer: C".
import ./english
import ./excerpt { Excerpt, Problem, Token }
import ./letters { place_of }
import ./question { Mention }

// A number, a word or several letters are `other`, and can't be moved.
pub type Answer = letter(Mention) | other

pub data KeyEntry { number: Int, at: Size, answer: Answer }

pub fn mention_of(token: Token) -> Mention? {
  Mention { at: token.at, place: try place_of(token.text) }
}

pub fn question_number(word: Token) -> Int? { word.lower.trim_prefix("q").to_int() }

fn unreadable_key(at: Size) -> Problem {
  Problem { at, message: "this line of the answer key isn't like \"7. C\" or \"7-C, 8-A\"" }
}

// `words` are those between a question's number and the next number.
fn key_answer(words: [Token]) -> Answer {
  if mention_of(words[0]) is none { return :other }
  rest = words[1..].filter(word => not word.is_one_of("and or"))
  if not rest.all(word => mention_of(word) is not none) { fail unreadable_key(words[0].at) }
  if rest.is_empty() and mention_of(words[0]) is some(mention) { :letter(mention) } else { :other }
}

fn key_words(line: Excerpt) -> List<Token> {
  line.words().filter(word => not word.is_one_of("q question option ans answer"))
}

pub fn read_key_line(line: Excerpt) -> List<KeyEntry> {
  words = key_words(line)
  var entries = List<KeyEntry>(), at = 0
  is_heading = words.first() is some(first)
    and (first.is_one_of("section part")
      or first.text.size > 1
        and not words.any(word => word.text.bytes.any(byte => byte.is_digit())))
  if is_heading { return entries }

  while at < words.size {
    number = question_number(words[at]) else fail unreadable_key(line.start)
    if at + 1 == words.size { fail unreadable_key(line.start) }

    // An answer has at least one word, which may itself be a number.
    var end = at + 2
    while end < words.size and question_number(words[end]) is none { end += 1 }
    entries.push(KeyEntry { number, at: words[at].at, answer: key_answer(words[at + 1..end]) })
    at = end
  }

  entries
}

pub data ExplainedEntry { entry: KeyEntry, solution: Excerpt }

// Reads a line such as "2. (C) Iron conducts" or "2. C - Iron conducts".
pub fn read_explained_entry(line: Excerpt) -> ExplainedEntry? {
  [first, answer, ..] = key_words(line) else return none
  number = try question_number(first)
  tokens = line.tokens()
  at = tokens.partition_point(token => token.at < answer.at)
  if tokens[at - 1..] is [opener, _, closer, ..]
      and opener.is_one_of("( [")
      and closer.is_one_of(") ]")
      and leading_answer(line.from(opener.at)) is some(given) {
    entry = KeyEntry { number, at: first.at, answer: given }
    return ExplainedEntry { entry, solution: line.from(closer.end()) }
  }

  (head, rest) = line.from(answer.at).text().cut_text(" - ")
  solution = line.tail(try rest)
  entries = read_key_line(line.until(answer.at + head.size)) catch _ { [] }
  if entries is [entry] { ExplainedEntry { entry, solution } } else { none }
}

// Divides text such as "C - Iron conducts", which follows a number, into its answer and its
// solution.
pub fn split_at_hyphen(text: Excerpt) -> (Answer, Excerpt)? {
  line = text.lines()[0]
  (head, some(rest)) = line.text().cut_text(" - ") else return none
  given = line.until(line.start + head.size)
  is_just_letters = given.tokens().all(token => {
    mention_of(token) is not none or token.is_one_of("option ans answer and or , & / ( ) [ ] . :")
  })

  words = key_words(given)
  if not is_just_letters or mention_of(try words.first()) is none { return none }
  (key_answer(words), text.from(line.tail(rest).start))
}

pub fn is_key_entry(line: Excerpt) -> Bool {
  listed = read_key_line(line) catch _ { [] }
  not listed.is_empty() or read_explained_entry(line) is not none
}

// Returns what follows the marker, if the line starts with one such as "Answer:" or "Sol.".
fn after_marker(line: Excerpt, markers: Str) -> Excerpt? {
  tokens = line.tokens().filter(token => token.text != "#")
  first = try tokens.first()
  at = if first.is_one_of("correct right final worked") { 1 } else { 0 }
  marker = try tokens.get(at)
  is_marker = marker.is_one_of(markers) or at == 1 and marker.is_one_of("option")
  if not is_marker { return none }

  next = tokens.get(at + 1) else return line.from(line.end)
  if next.text == ":" { return line.from(next.end()) }
  if first.text == first.lower and marker.text.size > 3 { return none }  // It's a wrapped sentence.
  if next.is_one_of(". - – — =") { return line.from(next.end()) }
  rest = line.from(next.at)
  is_bare = marker.lower == "ans" or marker.lower == "answer" and opening_letter(rest) is not none
  if is_bare { rest } else { none }
}

pub fn after_answer_marker(line: Excerpt) -> Excerpt? { after_marker(line, "ans answer") }

pub fn after_solution_marker(line: Excerpt) -> Excerpt? {
  if line.words().first()?.lower is some("correct" | "right") { return none }
  after_marker(line, "sol soln solution explanation hint")
}

// Reads the answer that the text starts with, as in "(C) Paris", "option C" or "A and C".
// Returns none if it starts with anything else, such as "A ball", "D.C." or "B = 5 T".
pub fn leading_answer(text: Excerpt) -> Answer? {
  tokens = text.tokens()
  at = try tokens.find_where(token => not token.is_one_of("( [ - option"))
  mention = try mention_of(tokens[at])
  if english.is_initial(tokens, at) { return none }
  if tokens[..at].any(token => token.text == "-" and token.end() == mention.at) { return none }

  rest = tokens[at + 1..].filter(token => not token.is_one_of("( ) [ ] option"))
  joiners = rest.find_where(token => not token.is_one_of(", & / and or")) else 0
  if joiners > 0 and mention_of(rest[joiners]) is not none {
    if not english.is_article(rest, joiners) { return :other }
  }

  next = tokens.get(at + 1) else return :letter(mention)
  is_alone = next.is_one_of(") ] . , : ; – —")
    or next.is_spaced and next.is_one_of("( [ - is as because since")
  if is_alone { :letter(mention) } else { none }
}

// Reads the letter that opens a numbered solution such as "7. (C) Ice floats", but not the one in
// "7. (A) is wrong" or "7. C lies on the line".
pub fn opening_letter(line: Excerpt) -> Mention? {
  :letter(mention) = try leading_answer(line) else return none
  after = line.from(mention.at + 1).tokens()
  next = after.first() else return mention
  if not next.is_one_of(") ] . :") { return none }
  if after.get(1) is some(word) and english.is_verb_like(word) { none } else { mention }
}
