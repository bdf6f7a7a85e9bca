// Decides whether a question's options are numbers in ascending order.
import unicode
import ./excerpt { Excerpt, Token, whole }

// An option's first number, and the wording on each side of it.
data Quantity { before: Text, value: F64?, after: Text }

const number_words = "zero one two three four five six seven eight nine ten eleven twelve"
const other_number_words = """
  thirteen fourteen fifteen sixteen seventeen eighteen nineteen twenty thirty forty fifty sixty
  seventy eighty ninety hundred thousand infinite infinity half lakh crore million billion nil once
  twice thrice single double triple quadruple halved doubled tripled quadrupled twofold threefold
  fourfold
  """
const digits = ascii_set("0123456789")
const digits_and_point = ascii_set("0123456789.")

// Returns whether the token at `at` is digits inside a chemical's name, as in "But-2-ene".
fn is_locant(tokens: [Token], at: Int) -> Bool {
  if at < 2 { return false }
  [before, left, middle, right, after, ..] = tokens[at - 2..] else return false
  [left, right].all(mark => mark.is_one_of("- ‐ ‑"))
    and not [left, middle, right, after].any(token => token.is_spaced)
    and middle.text.bytes.all(byte => byte.is_digit())
    and ends_with_letter(before.text)
    and unicode.is_letter(after.text.char_list()[0])
}

// The digits in "CO₂" and "H2O" aren't numbers, but those in "Rs5" are.
fn number_start(tokens: [Token], at: Size) -> Size? {
  token = tokens[at]
  if token.is_address { return none }
  for currency in ["rs", "inr", "usd"] {
    if token.lower.strip_prefix(currency)?.get(0) is some('0'..='9') {
      return token.at + currency.size
    }
  }

  if not token.is_spaced and tokens[at - 1].is_word { return none }
  first = token.text.char_list()[0]
  is_numeric = unicode.category(first).label.starts_with("N") or first is 'π' | '∞'
  if is_numeric and not is_locant(tokens, at) { token.at } else { none }
}

// Splits "1,200.5 kg" or "3/4 kg" into its value and the rest. Commas may be in the Indian style.
fn split_value(text: Str) -> (F64?, Str) {
  var rest = text.trim_start_chars(digits_and_point)
  while rest.strip_prefix(",") is some(group) {
    size = group.bytes.skip(0, digits)
    if size != 3 and not (size == 2 and group.get(2) == ',') { break }
    rest = group.trim_start_chars(digits_and_point)
  }

  value = text[..text.size - rest.size].replace(",", "").trim_suffix(".").to_float()
  if value is some(top) and rest.strip_prefix("/") is some(below) {
    after = below.trim_start_chars(digits)
    if below[..below.size - after.size].to_float() is some(bottom) { return (top / bottom, after) }
  }

  (value, rest)
}

fn is_number_word(token: Token) -> Bool {
  token.is_one_of(number_words) or token.is_one_of(other_number_words)
}

// The "one" in "Butan-2-one" isn't a number either.
fn first_number_word(tokens: [Token]) -> read Token? {
  for at, token in tokens {
    if is_number_word(token) and not is_locant(tokens, at - 2) { return token }
  }

  none
}

fn spelled_quantity(option: Excerpt, word: Token) -> Quantity {
  Quantity {
    before: option.until(word.at).text().trim(),
    value: number_words.words().list().find(word.lower).map(number => F64(number)),
    after: option.from(word.end()).text().trim(),
  }
}

fn ends_with_letter(text: Str) -> Bool {
  text.char_list().last() is some(last) and unicode.is_letter(last)
}

fn with_plain_dashes(text: Str) -> Text {
  var plain = copy text
  for dash in ["−", "–", "—", "‐", "‑", "‒", "－"] { plain = plain.replace(dash, "-") }
  plain
}

// A number in words only counts if it comes first, or if the option has none in digits.
fn quantity(option: Excerpt) -> Quantity? {
  tokens = option.tokens()
  first = try tokens.first()
  if is_number_word(first) { return spelled_quantity(option, first) }

  var start = List
      .filled_by(tokens.size, at => number_start(tokens, at))
      .filter_map(at => at)
      .first()
    else return spelled_quantity(option, try first_number_word(tokens))

  // The stop in ".5" is a decimal point, but the one in "No.5" isn't.
  lead = option.until(start).text()
  if lead.strip_suffix(".") is some(word) and not ends_with_letter(word) { start -= 1 }

  (size, after) = split_value(option.from(start).text())
  wording = with_plain_dashes(option.until(start).text())

  // A dash after a letter is a minus in "x-3" but not in "Carbon-12", so it stays in the wording.
  is_hyphen = wording.strip_suffix("-") is some(word) and ends_with_letter(word)
  before = wording.trim().trim_suffix("+")
  is_negative = before.ends_with("-") and not is_hyphen
  Quantity {
    before: if is_negative { before.trim_suffix("-").trim() } else { before.trim() },
    value: size.map(number => if is_negative { -number } else { number }),
    after: with_plain_dashes(after.trim()),
  }
}

const reversing_words = """
  bc bce ago minus negative below cos cot am pm loss deficit decrease decreases decreased less fall
  falls drop drops lower behind
  """

// Returns whether a larger number may mean less, as it does in "π/4", "-√3", "2-" and "300 BC", or
// may come first, as in "12:30" and "26/1/1950".
fn Quantity.may_count_down(self) -> Bool {
  words = whole("{@before} {@after}".replace(".", "")).words()
  digits_after_mark = if @after.is_empty() { 0 } else { @after.bytes.skip(1, digits) - 1 }
  ["/", "÷", "-", "frac"].any(sign => @before.contains(sign))
    or @after == "-"
    or @after.starts_with(":") and digits_after_mark == 2
    or @after.starts_with("/") and digits_after_mark > 0
    or @after.replace(".", "").starts_with("BC")
    or words.any(word => word.is_one_of(reversing_words))
}

// Only numbers with the same wording are compared.
fn Quantity.is_surely_above(self, other: Quantity) -> Bool {
  is_larger = @value is some(mine) and other.value is some(theirs) and mine > theirs
  is_larger and @before == other.before and @after == other.after and not @may_count_down()
}

pub fn has_quantity(option: Excerpt) -> Bool { quantity(option) is not none }

// Numbers that can't be compared, such as "500 g" and "1 kg", are taken to be ascending, since
// leaving them does less harm than shuffling them. At least half the options have to be numbers.
pub fn are_ascending(options: [Excerpt]) -> Bool {
  quantities = options.filter_map(quantity)
  if quantities.size < 2 or 2 * quantities.size < options.size { return false }
  for at, later in quantities {
    if quantities[..at].any(earlier => earlier.is_surely_above(later)) { return false }
  }

  true
}

const roman_parts: List<(Text, Int)> = [
  ("m", 1000),
  ("cm", 900),
  ("d", 500),
  ("cd", 400),
  ("c", 100),
  ("xc", 90),
  ("l", 50),
  ("xl", 40),
  ("x", 10),
  ("ix", 9),
  ("v", 5),
  ("iv", 4),
  ("i", 1),
]

const ordinal_numerals = """
  zero first second third fourth fifth sixth seventh eighth ninth tenth eleventh twelfth thirteenth
  fourteenth fifteenth sixteenth seventeenth eighteenth nineteenth twentieth
  """

pub fn roman_value(word: Str) -> Int? {
  var rest = word, value = 0
  for (part, worth) in roman_parts {
    while rest.strip_prefix(part) is some(shorter) {
      rest = shorter
      value += worth
    }
  }

  if rest.is_empty() { value } else { none }
}

// `stem` has the letters that digits are joined to, as in "pH3".
data Numeral { stem: Text = "", value: F64 }

fn numeral(word: Str) -> Numeral? {
  value = if word == "zeroth" {
    0
  } else {
    roman_value(word) else ordinal_numerals.words().list().find(word)
  }

  if value is some(number) { return Numeral { value: F64(number) } }

  stem = word.trim_end_chars(digits_and_point)
  if stem.is_empty() { return none }
  Numeral { stem, value: try word[stem.size..].to_float() }
}

// Leaves out case and punctuation, so that "First-order." is worded like "Second order". Signs
// stay, since "+I" and "-I" differ.
fn wording_of(option: Excerpt) -> List<Text> {
  option.tokens()
    .filter(token => not token.is_one_of(". , ;") and (token.text != "-" or token.is_spaced))
    .filter(token => not token.is_address)
    .map(token => token.lower)
}

fn only_difference(words: [Text], others: [Text]) -> Size? {
  if words.size != others.size { return none }
  var found: Size? = none
  for at, word in words {
    if others[at] == word { continue }
    if found is not none { return none }
    found = at
  }

  found
}

// Returns where these words have a numeral that another wording varies, or else their first one.
fn varied_numerals(words: [Text], wordings: [List<Text>]) -> List<Size> {
  varied = wordings
    .filter_map(others => only_difference(words, others))
    .filter(at => numeral(words[at]) is not none)
  if varied.is_empty() and words.find_where(word => numeral(word) is not none) is some(first) {
    return [first]
  }

  varied
}

// Returns the value of the numeral at `at` in `others`, if they're otherwise the same as `words`.
fn value_in_same_wording(words: [Text], at: Size, others: [Text]) -> F64? {
  if others != words and only_difference(words, others) != at { return none }
  found = try numeral(others[at])
  if found.stem == numeral(words[at])?.stem { found.value } else { none }
}

// Returns the positions of the options that are worded alike around a numeral that never falls, as
// "Class I" and "Class II" are, or "pH3" and "pH5". At least `min_count` have to share a wording.
pub fn ascending_numerals(options: [Excerpt], min_count: Int) -> Set<Size> {
  wordings = options.map(wording_of)
  var ascending = Set<Size>()
  for start, words in wordings {
    if wordings.size - start < min_count { break }
    for at in Set.of(varied_numerals(words, wordings)) {
      values = wordings.map(others => value_in_same_wording(words, at, others))
      series = values.filter_map(value => value)
      if series.size < min_count or not series.is_sorted_by(value => value) { continue }
      for position, value in values {
        if value is not none { ascending.add(position) }
      }
    }
  }

  ascending
}
