// Finds a key whose letters don't each have a number, such as "1-3: C C C" or "Answer Key: CCC". It
// can't be rewritten, and would go on showing the old letters, so the paper is refused.
import ./answers
import ./excerpt { Excerpt, Problem, Token }
import ./letters { Place, place_of }
import ./question { Question }
import ./sections { title_words }

const digits = ascii_set("0123456789")

// What the paper was found to say, which tells a key from a title or some working.
pub data Known {
  questions: [Question],
  last_number: Int,      // No question has a higher one.
  key_lines: Set<Size>,  // These are where the lines under a key's heading start.
  titles: Set<Size>,     // So are these, for the headings and remarks among the answers.
  has_empty_key: Bool,   // There's a heading for a key, but no entry.
}

// Returns whether the answers are these letters, from the question at some position on.
fn Known.has_answers(self, places: [Place], is_first: fn(Size) -> Bool) -> Bool {
  for at in 0..=@questions.size - places.size {
    if is_first(at) and @questions[at..at + places.size].map(asked => asked.answer) == places {
      return true
    }
  }

  false
}

// Returns the answers in a word such as "C" or "CABD". Other letters are more likely to spell one.
fn letters_in(word: Token) -> List<Place> {
  is_one_case = word.text == word.lower or word.text == word.text.upper_ascii()
  if not is_one_case or not word.lower.bytes.all(byte => byte is 'a'..='e') { return [] }
  word.lower.chars.filter_map(char => place_of("{char}"))
}

fn has_letters(word: Token) -> Bool { not letters_in(word).is_empty() }

fn may_number_question(word: Token) -> Bool {
  word.text[0].is_digit() or answers.question_number(word) is not none
}

// `rest` is what follows the numbers.
data NumberRange { first: Int, last: Int, rest: [Token] }

// Reads "1-3" or "Q.1 to Q.3".
fn range_at(tokens: [Token]) -> NumberRange? {
  first = try answers.question_number(tokens[0])
  if not (try tokens.get(1)).is_one_of("- – — ‑ to") { return none }
  at = 2 + try tokens[2..].find_where(token => not token.is_one_of("q ."))
  last = try answers.question_number(tokens[at])
  if last > first { NumberRange { first, last, rest: tokens[at + 1..] } } else { none }
}

// Reads "1, 2, 3:". Later in a line, as in "1: 5, 7: C", the first number may be an answer.
fn opening_list(line: [Token]) -> NumberRange? {
  colon = try line.find_where(token => token.text == ":")
  words = line[..colon].filter(token => not token.is_one_of(", & and"))
  numbers = words.filter_map(answers.question_number)
  if numbers.size < max(words.size, 2) { return none }
  NumberRange { first: numbers[0], last: numbers[numbers.size - 1], rest: line[colon..] }
}

// What follows a range, as far as it could be answers, and up to the next range.
data Listing {
  leading: List<Place>,  // These letters come before any number.
  letter_count: Int,
  has_colon: Bool,
  is_whole: Bool,  // No other words follow, unless a dash sets them off.
}

const listing_marks = ": . , ; | / ( ) [ ] - – — → q to {answers.void_answers}"

fn may_be_listed(token: Token) -> Bool {
  has_letters(token) or may_number_question(token) or token.is_one_of(listing_marks)
}

fn Listing.new(tokens: [Token]) -> Listing {
  var end = 0
  while end < tokens.size and may_be_listed(tokens[end]) and range_at(tokens[end..]) is none {
    end += 1
  }

  listed = tokens[..end]
  Listing {
    leading: listed[..listed.find_where(may_number_question) else end].flat_map(letters_in),
    letter_count: listed.sum(token => letters_in(token).size),
    has_colon: listed.first_where(token => not token.is_one_of(") ]"))?.text == ":",
    is_whole: end == tokens.size
      or may_be_listed(tokens[end])
      or listed.last() is some(last) and last.is_one_of("- – — ("),
  }
}

// Among the answers, its shape is enough. But "4-5 A" may be question 4's answer, in amperes.
fn Known.looks_like_key(self, range: NumberRange, listing: Listing) -> Bool {
  has_one_each = listing.leading.size - 1 == range.last - range.first
  if listing.has_colon {
    return has_one_each
      or listing.is_whole and (listing.letter_count >= 2 or listing.leading.size == 1)
  }

  listing.is_whole and range.last <= @last_number and (has_one_each or listing.leading.size >= 3)
}

// `below` has the next line's tokens, since the letters may be there.
fn Known.has_range(self, tokens: [Token], below: [Token], is_among_answers: Bool) -> Bool {
  var may_be_entry = is_among_answers, at = 0
  while tokens.get(at) is some(token) {
    range = range_at(tokens[at..]) else (if at == 0 { opening_list(tokens) } else { none }) else {
      is_lead = has_letters(token)
        or may_number_question(token)
        or token.is_one_of("q question questions no answer answers key section part")
      if token.is_word and not is_lead { may_be_entry = false }
      at += 1
      continue
    }

    at = tokens.size - range.rest.size
    is_last = not range.rest.any(next => next.is_word)
    listing = if is_last { Listing(range.rest + below) } else { Listing(range.rest) }
    if may_be_entry and @looks_like_key(range, listing) { return true }
    if listing.leading.size >= 3
        and listing.leading.size - 1 == range.last - range.first
        and @has_answers(listing.leading, start => @questions[start].number == range.first) {
      return true
    }
  }

  false
}

// Returns whether these are the first answers of the paper or of a section. Two could be chance.
fn Known.opens_with(self, places: [Place]) -> Bool {
  places.size >= min(3, @questions.size) and @has_answers(places, start => {
    start == 0 or @questions[start - 1].section != @questions[start].section
  })
}

fn is_key_title(words: [Token]) -> Bool {
  words is [first, second] and first.lower == "answer" and second.lower == "key"
}

// Returns whether the line ends in a key with no numbers. `above` has the last line's words.
fn Known.has_bare_letters(self, words: [Token], above: [Token], is_title: Bool) -> Bool {
  var start = (words.find_last_where(word => not has_letters(word)) else -1) + 1
  if start < words.size and words.get(start - 1) is some(word) and word.is_one_of(title_words) {
    start += 1  // That's its name.
  }

  (lead, places) = (words[..start], words[start..].flat_map(letters_in))
  if places.size < 2 { return false }
  if is_title or is_key_title(if lead.is_empty() { above } else { lead }) {
    // A short title, such as "BCA", may have just such letters.
    is_long = places.size >= 5 and words[start].text != words[start].lower
    return is_long or @has_empty_key or @opens_with(places)
  }

  // "Answers: ABD" may be one question's.
  lead is [word]
    and word.is_one_of("answers key")
    and places.size >= min(5, @questions.size)
    and @opens_with(places)
}

// Most lines have neither two numbers nor a word for the key, and needn't be split into words.
fn has_two_numbers(line: Excerpt) -> Bool {
  bytes = line.text().bytes
  first = bytes.find_in(digits) else return false
  bytes[bytes.skip(first, digits)..].find_in(digits) is not none
}

fn may_name_key(line: Excerpt) -> Bool {
  lower = line.text().lower_ascii()
  lower.contains("key") or lower.contains("answers")
}

// `lines` are the paper's, without the blank ones.
fn Known.is_key_line(self, lines: [Excerpt], at: Size) -> Bool {
  (line, above) = (lines[at], lines.get(at - 1))
  is_title = @titles.has(line.start)
  if has_two_numbers(line) {
    below = lines.get(at + 1)?.tokens() else []
    if @has_range(line.tokens(), below, is_title or @key_lines.has(line.start)) { return true }
  }

  // A remark may follow the letters, as in "Answer Key: CCC (Physics)".
  before_remark = line.until(line.start + (line.text().find_in(ascii_set("([")) else 0))
  (is_title or may_name_key(line) or above is some(other) and may_name_key(other))
    and [line, before_remark].any(
      text => @has_bare_letters(text.words(), above?.words() else [], is_title)
    )
}

pub fn check(paper: Str, known: Known) {
  lines = excerpt.whole(paper).lines().filter(line => not line.is_blank())
  for at, line in lines {
    if known.is_key_line(lines, at) {
      message = "this looks like a key in blocks. Give each answer its own number, as in \"7. C\""
      fail Problem { at: line.start, message }
    }
  }
}
