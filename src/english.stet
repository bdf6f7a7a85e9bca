// The little grammar that's needed to tell a letter from a word.
import ./excerpt { Token }

const never_after_an_article = """
  and or nor but to too is was has are were does did can cannot could may might must shall should
  will would won isn doesn wasn also alone only just not never always still then here there itself
  the a an this that these it its if as at by for from in into of on with without than through
  because since so hence thus therefore while whereas which when where being both instead however
  correct right wrong incorrect true false best got gave took made forgot left lost had said went
  """

// Guesses whether the word could follow the letter A, as in "A gives" or "A wrongly", rather than
// the article. A false yes only keeps an option in place, so it leans that way.
pub fn could_follow_letter(word: Token) -> Bool {
  text = word.lower
  is_verb = text.ends_with("ed") and not text.ends_with("eed")
    or text.ends_with("s") and not ["ss", "us", "is", "gas", "lens"].any(end => text.ends_with(end))
  text.size == 1
    or is_verb
    or text.ends_with("ly") and text != "body"
    or word.is_one_of(never_after_an_article)
}

// Returns whether a sentence or a line starts with this token.
pub fn starts_sentence(tokens: [Token], at: Size) -> Bool {
  tokens[at].starts_line or tokens[at - 1].is_one_of(". ? ! : ; - – — • \" “")
}

// Returns whether this is the word "a", as in "A ball falls" or "it's a gas".
pub fn is_article(tokens: [Token], at: Size) -> Bool {
  next = tokens.get(at + 1) else return false
  if not next.is_word or not next.is_spaced or could_follow_letter(next) { return false }
  tokens[at].text == "a" or tokens[at].text == "A" and starts_sentence(tokens, at)
}
