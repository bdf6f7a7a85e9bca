// Finds wording that depends on where options stand, without naming their letters.
import ./english { conclusions, ends_clause, gives_verdict, is_verb_like, option_nouns, pair_words }
import ./excerpt { Excerpt, Token }
import ./letters { place_of }

const quantifiers = "none all both neither either any more nota"
const others = "above below these those them foregoing preceding following aforementioned"
const catch_all_words = """
  of the than one two three four is are option options choice choices answer answers statement
  statements given mentioned listed correct incorrect true false right wrong
  """

// These speak of no option, but by custom they come after the real answers.
const give_ups: List<Text> = [
  "be determined",
  "be said",
  "t say",
  "not say",
  "data in",
  "data is in",
  "insufficient data",
  "insufficient information",
  "not enough information",
  "not attempted",
  "no error",
  "no improvement",
  "no correction",
  "t be calculated",
  "t be decided",
  "t be found",
  "t be predicted",
  "impossible to tell",
  "is insufficient",
  "not sufficient",
  "more information",
  "not applicable",
  "not available",
  "some other",
  "something else",
]

const summary_nouns = "{option_nouns} answer answers statement statements"

// Returns whether an option is like "None of the options provided" or "No answer is correct". The
// noun has to be among its first five words, and "so-called" counts as one.
fn is_summary(tokens: [Token]) -> Bool {
  var word_count = 0, is_after_space = false
  for token in tokens {
    if token.is_spaced { is_after_space = true }
    if not token.is_word { continue }
    if word_count == 0 and not token.is_one_of("none all no") { return false }
    if is_after_space { word_count += 1 }
    if word_count > 5 { return false }
    if token.is_one_of(summary_nouns) { return true }
    is_after_space = false
  }

  false
}

// Recognizes "No change required". "No change" alone may be what an experiment shows.
fn needs_no_change(words: [Token]) -> Bool {
  words is [first, noun, .., last]
    and first.lower == "no"
    and noun.is_one_of("change changes substitution replacement")
    and last.is_one_of("required needed necessary")
}

// Returns whether the words are like "None of the above", "All of these" or "Neither".
fn is_stock_phrase(words: [Token]) -> Bool {
  first = words.first() else return false
  is_whole_phrase = first.is_one_of(quantifiers)
    and words[1..].all(word => word.is_one_of(others) or word.is_one_of(catch_all_words))
  if is_whole_phrase { return true }

  for at, word in words {
    rest = words[at + 1..].first_items(4).first_where(next => not next.is_one_of("of the than one"))
    if word.is_one_of(quantifiers) and rest is some(next) and next.is_one_of(others) { return true }
  }

  text = words.map(word => word.lower).join(" ")
  if text is "other" | "others" | "n o t a" | "n a" | "every option" | "don t know" | "not sure" {
    return true
  }

  if words.size == 1 and first.text == "NA" { return true }
  if needs_no_change(words) { return true }
  words.size <= 8 and give_ups.any(phrase => text.contains(phrase))
}

const wide_quantifiers =
  "none all both neither either any each every no not nothing nobody nowhere other"

const listing_words = "listed given named shown stated mentioned provided"

// Returns whether the word at `at` points at the list of options. "Above" does in "the gases above
// burn", but not in "above the axis" or "above 5 V".
fn points_at_list(words: [Token], at: Size) -> Bool {
  word = words[at]
  is_last = at + 1 == words.size or words[at + 1].is_one_of("above here is are")
  is_after_the = words[at - 1].is_one_of("the those")
  has_object = words.get(at + 1) is some(next)
    and (next.is_one_of("the a an its their zero") or next.text[0].is_digit())
  if word.lower == "above" { return is_after_the or not has_object }

  word.is_one_of("these aforesaid abovementioned aforementioned foregoing")
    or word.is_one_of(listing_words) and (is_last or is_after_the)
    or word.is_one_of("previous preceding earlier") and is_after_the
    or word.is_one_of("this those them others rest") and is_last
}

// Returns whether the words are like "None of the compounds above". This goes by their shape, so
// the noun may be any word.
fn quantifies_list(words: [Token]) -> Bool {
  start = words.find_where(word => word.is_one_of(wide_quantifiers)) else return false
  for at in start + 1..words.size {
    if points_at_list(words, at) { return true }
  }

  false
}

// Returns whether "none" or "all" can only be about the options, as in "None is a metal", "All 3"
// and "None of the compounds", but not in "All metals" or "None of the heat is lost".
fn leaves_list_unsaid(words: [Token]) -> Bool {
  [first, second, ..] = words else return false
  if first.lower == "neither" { return second.is_one_of("is are has can") }
  if not first.is_one_of("none all") { return false }
  if first.lower == "none" and second.lower != "of" { return true }
  if second.is_one_of("are have apply can") { return true }

  rest = words[1..].filter(word => not word.is_one_of("of the two three four 2 3 4"))
  noun = rest.first() else return true
  noun.lower.ends_with("s")
    and words.any(word => word.lower == "the")
    and (rest.size == 1 or first.lower == "none" and rest[1].is_one_of("is are"))
}

// Returns whether the option is to be treated as "None of the above" is.
pub fn is_catch_all(option: Excerpt) -> Bool {
  tokens = option.plain_tokens()
  words = tokens.filter(token => token.is_word)
  is_summary(tokens)
    or is_stock_phrase(words)
    or quantifies_list(words)
    or leaves_list_unsaid(words)
}

fn has_pair(words: [Token], firsts: Str, seconds: Str) -> Bool {
  for at in 1..words.size {
    if words[at - 1].is_one_of(firsts) and words[at].is_one_of(seconds) { return true }
  }

  false
}

const position_words = "first second third fourth fifth last 1st 2nd 3rd 4th 5th"
const numerals = "1 2 3 4 5 i ii iii iv v"
const before_an_answer = "{conclusions} ans answer"
const words_for_two = "{pair_words} two"

// Returns whether the words have a phrase like "the options before C" or "options B onwards".
fn bounds_options_by_letter(words: [Token]) -> Bool {
  for at, word in words {
    rest = words[at + 1..].first_items(4)
    if word.is_one_of(option_nouns)
        and rest.first() is some(next)
        and next.is_one_of("before after above below from up")
        and rest[1..].first_where(other => not other.is_one_of("to option choice")) is some(bound)
        and place_of(bound.text) is not none {
      return true
    }

    if word.is_one_of(option_nouns)
        and rest is [first, link, ..]
        and place_of(first.text) is not none
        and (link.is_one_of("till until thru upto up onward onwards")
          or link.lower == "and" and rest.get(2)?.lower is some("later" | "beyond" | "after")) {
      return true
    }
  }

  false
}

// The letter in "OptionC" isn't a word, so it would be neither rewritten nor kept in place.
fn is_joined_to_letter(word: Token) -> Bool {
  rest = word.lower.strip_prefix("option") else word.lower.strip_prefix("choice") else return false
  not word.is_address and rest != "s" and place_of(rest.trim_prefix("_")) is not none
}

// Nor are the letters in "options AB".
fn runs_letters_together(words: [Token]) -> Bool {
  for at in 1..words.size {
    letters = words[at].lower
    if words[at - 1].is_one_of(option_nouns)
        and letters.size > 1
        and letters != "be"
        and letters.bytes.all(byte => byte is 'a'..='e') {
      return true
    }
  }

  false
}

// Returns whether the tokens have "option three", and not just "the right option. Three balls".
fn spells_option_number(tokens: [Token]) -> Bool {
  for at, token in tokens {
    if not token.is_one_of(option_nouns) { continue }
    rest = tokens[at + 1..]
    has_prefix = rest.first() is some(next) and next.is_one_of("no number")
    number = if has_prefix { rest[1..].first_where(next => next.is_word) } else { rest.first() }
    if number is some(word) and word.is_one_of("one two three four five") { return true }
  }

  false
}

// Returns whether the text has words such as "the third option" or "option 3".
pub fn names_option_by_position(text: Excerpt) -> Bool {
  tokens = text.tokens()
  words =
    tokens.filter(token => token.is_word and not token.is_one_of("two three four five no number"))
  has_pair(words.filter(word => not word.is_one_of("of the one")), position_words, option_nouns)
    or has_pair(words, "final next previous preceding top bottom middle", option_nouns)
    or has_pair(words, option_nouns, numerals)
    or spells_option_number(tokens)
    or bounds_options_by_letter(words)
    or words.any(is_joined_to_letter)
    or runs_letters_together(words)
}

// Returns whether the token is used as in "the third gives 5" or "the third graph is wrong".
fn is_option_ordinal(tokens: [Token], at: Size) -> Bool {
  next = tokens.get(at + 1) else return false
  tokens[at].is_one_of(position_words)
    and tokens.get(at - 1)?.lower == "the"
    and (next.is_one_of("statement statements")
      or is_verb_like(next) and next.lower.ends_with("s")
      or gives_verdict(tokens, at + 2))
}

// Returns whether the token is used as in "statement 3", "Hence (3)." or "(3) is wrong".
fn is_option_number(tokens: [Token], at: Size) -> Bool {
  if at == 0 or not tokens[at].is_one_of(numerals) { return false }
  if tokens[at - 1].is_one_of("statement statements") { return true }
  if tokens[at - 1].text != "(" or tokens.get(at + 1)?.text != ")" { return false }
  lead = tokens[..at - 1].last_where(token => not token.is_one_of(". , : - is"))
  gives_verdict(tokens, at + 2)
    or lead is some(word) and word.is_one_of(before_an_answer) and ends_clause(tokens, at + 2)
}

// A solution may also leave out the noun, as in "the first one" or "the last is wrong". Vaguer
// wordings are taken to mean the stem's own list, if it numbers one.
pub fn solution_names_position(solution: Excerpt, stem: Excerpt) -> Bool {
  tokens = solution.tokens()
  if names_option_by_position(solution)
      or has_pair(
        tokens.filter(token => token.is_word),
        position_words,
        "one two three is are answer",
      ) {
    return true
  }

  for at in 0..tokens.size {
    if is_option_ordinal(tokens, at) or is_option_number(tokens, at) {
      return not has_numbered_list(stem)
    }
  }

  false
}

fn has_numbered_list(stem: Excerpt) -> Bool {
  openers = stem.lines().filter_map(line => {
    line.words().first_where(word => word.lower != "statement")?.lower
  })

  openers.has("1") and openers.has("2") or openers.has("i") and openers.has("ii")
}

const narrowing_words = """
  except but only both neither either one two three 1 2 3 4 5 i ii iii iv
  final next top bottom middle former latter
  """

// Returns whether the words are like "Only the first" or "All the gases above except the last".
fn picks_by_ordinal(words: [Token]) -> Bool {
  words.last() is some(last)
    and last.is_one_of(position_words)
    and has_pair(words, "only except but both either neither", "the")
}

// Returns whether the words are like "Both the gases above".
fn means_two_above(words: [Token]) -> Bool {
  quantifies_list(words)
    and words.any(word => word.is_one_of(words_for_two))
    and words.any(word => word.is_one_of("above preceding"))
}

// Returns whether the words are like "Opposite of above" or "Twice the previous value".
fn is_worked_from_neighbor(words: [Token]) -> Bool {
  not quantifies_list(words)
    and (has_pair(words.last_items(2), "of twice the", "above previous preceding")
      or has_pair(words, "previous preceding", "value result"))
}

// Returns whether the option at this place points at particular ones, as "Same as above" does.
pub fn points_at_neighbors(option: Excerpt, place: Int) -> Bool {
  tokens = option.tokens()
  words = tokens.filter(token => token.is_word)

  // "None of the previous options" covers them all, but "All options except the last one" doesn't.
  if is_summary(tokens)
      and not words.any(word => word.is_one_of(narrowing_words) or word.is_one_of(position_words)) {
    return false
  }

  if names_option_by_position(option) or picks_by_ordinal(words) { return true }
  if place != 2 and means_two_above(words) { return true }
  if is_stock_phrase(words) {
    // It's only safe if it covers every option above it.
    is_about_two = words.any(word => word.is_one_of(words_for_two))
    return is_about_two and place != 2 and words.any(word => word.is_one_of("above preceding"))
  }

  has_pair(words, "the as one two three", "above below former latter foregoing")
    or is_worked_from_neighbor(words)
    or has_pair(words, "first last previous preceding next above", "one two three")
}

// "Both 1 and 2" means the first two options, unless the stem numbers something.
pub fn numbers_options(option: Excerpt, stem: Excerpt) -> Bool {
  words = option.words()
  named = words.filter(word => word.is_one_of(numerals))
  words.first() is some(first)
    and first.is_one_of(pair_words)
    and named.size >= 2
    and not named.all(numeral => stem.words().any(word => word.lower == numeral.lower))
}
