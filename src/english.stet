// The little grammar that's needed to tell a letter from a word.
import ./excerpt { Token }
import ./letters { place_of }

// These lists are shared by the modules that judge letters and positions.
pub const conclusions = "so hence thus therefore"
pub const pair_words = "both either neither"
pub const option_nouns = "option options choice choices alternative alternatives"

const never_after_an_article = """
  and or nor but to too is was has are were does did can cannot could may might must shall should
  will would won isn doesn wasn also alone only just not never always still then here there itself
  the a an this that these it its if as at by for from in into of on with without than through
  because since {conclusions} while whereas which when where being both instead however
  correct right wrong incorrect true false best got gave took made forgot left lost had said went
  plus minus versus vs need rather option didn couldn wouldn shouldn hasn put kept drew threw chose
  wrote found thought knew held
  """

// Guesses whether the word could follow the letter A, as in "A gives" or "A wrongly", rather than
// the article. A false yes only keeps an option in place, so it leans that way.
pub fn could_follow_letter(word: Token) -> Bool {
  text = word.lower
  is_verb = text.ends_with("ed") and not text.ends_with("eed")
    or text.ends_with("s") and not ["ss", "us", "is", "gas", "lens"].any(end => text.ends_with(end))
  place_of(text) is not none
    or is_verb
    or text.ends_with("ly") and text != "body"
    or word.is_one_of(never_after_an_article)
}

// Returns whether the word carries on a sentence that a letter began, as in "(B) forgets".
pub fn is_verb_like(word: Token) -> Bool {
  word.is_word and word.text == word.lower and word.text.size > 1 and could_follow_letter(word)
}

// Returns whether a sentence could start with this token. Any line or mark that may end one counts.
pub fn may_start_sentence(tokens: [Token], at: Size) -> Bool {
  tokens[at].starts_line or tokens[at - 1].is_one_of(". ? ! : ; ) - – — • \" “")
}

// Returns whether this is the word "a", as in "A ball falls" or "it's a gas".
pub fn is_article(tokens: [Token], at: Size) -> Bool {
  next = tokens.get(at + 1) else return false
  if not next.is_word or not next.is_spaced or could_follow_letter(next) { return false }
  if tokens[at].text == "a" { return true }

  // It's a letter in "A cut the wire", and may be one in a table's row, as in "A  Copper sinks".
  has_object = tokens.get(at + 2) is some(word) and word.is_one_of("the its their an a")
  is_set_off = next.text[0] is 'A'..='Z' or next.is_set_off
  tokens[at].text == "A" and may_start_sentence(tokens, at) and not has_object and not is_set_off
}

// Returns whether this might be the article even if `is_article` isn't sure, as in "A charged
// ball", "[Easy] A ball", "A ____ is" or a stem that breaks off at "Iron is a:".
pub fn may_be_article(tokens: [Token], at: Size) -> Bool {
  token = tokens[at]
  if token.lower != "a" { return false }
  is_small = token.text == "a"
  next = tokens.get(at + 1)
  if next is some(mark) and not mark.is_spaced {
    return is_small and not token.starts_line and mark.is_one_of(": . … ? / ( - – —")
  }

  is_before_blank = next?.at != token.end() + 1
  if not is_before_blank and tokens[at + 1].is_one_of("is are was has and or of =") { return false }
  if is_small or token.starts_line or not tokens[at - 1].is_word { return true }

  // Only a title, such as "Which Is A Metal?", gives it a capital after another word.
  tokens[at - 1].text != tokens[at - 1].lower and next?.text != next?.lower
}

// Returns whether this letter is the first of some initials, as in "C. V. Raman" and "D.C.".
pub fn is_initial(tokens: [Token], at: Size) -> Bool {
  [_, stop, next, ..] = tokens[at..] else return false
  if stop.text != "." or next.starts_line or place_of(next.text) is none { return false }
  if not next.is_spaced { return true }

  // A name has to follow, which it doesn't in "Answer: D. B and C".
  has_stop = tokens.get(at + 3)?.text == "."
  name = tokens.get(at + if has_stop { 4 } else { 3 }) else return false
  next.text != next.lower and not name.starts_line and (has_stop or name.text[0] is 'A'..='Z')
}

// Returns whether this letter may be the start of a term, as in "C-14" and "C. tetani".
pub fn may_start_term(tokens: [Token], at: Size) -> Bool {
  if is_initial(tokens, at) { return true }
  [letter, mark, next, ..] = tokens[at..] else return false
  if mark.is_spaced or not next.is_word or next.starts_line { return false }
  is_species = letter.text != letter.lower and next.text.size > 1 and next.text[0] is 'a'..='z'
  mark.text == "-" and not next.is_spaced or mark.text == "." and is_species
}

// Returns whether no word carries the sentence on at this position, which may be past the end.
pub fn ends_clause(tokens: [Token], at: Size) -> Bool {
  next = tokens.get(at) else return true
  if next.lower == "while" { return tokens[at - 1].text != "a" }
  next.is_one_of(". , ; ! because since as but whereas here too")
    or next.starts_line and next.text != next.lower
}

// Returns whether the words from here on judge an option, as "is not the right answer" does.
pub fn gives_verdict(tokens: [Token], at: Size) -> Bool {
  if not (tokens.get(at) is some(verb) and verb.is_one_of("is are")) { return false }
  rest = tokens[at + 1..]
  word = rest.find_where(token => {
    not token.is_one_of("also not the both all only clearly therefore thus")
  }) else return false

  if rest[word].is_one_of("right true false best") {
    // "A is right of the lens" is no verdict.
    return ends_clause(rest, word + 1) or rest[word + 1].is_one_of("and answer option choice")
  }

  rest[word].is_one_of("correct incorrect wrong answer ruled")
}
