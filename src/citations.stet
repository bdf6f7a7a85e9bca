// Recognizes a letter that seems to open a sentence, but may cite a clause or a figure, as in
// "Article 19 (1) (a)" and "Fig. (a)", or stand for the copyright sign.
import ./english { conclusions, is_verb_like }
import ./excerpt { Token }
import ./letters { place_of }

const abbreviations = """
  fig figs eq eqs eqn eqns equ art arts sec secs sect cl cls para paras sch ch chap tab tbl diag ex
  exp expt illus ref refs app pt reg
  """

const cited_things = """
  figure figures equation equations article section subsection clause clauses paragraph schedule
  chapter table diagram graph example experiment exercise appendix rule
  """

// The "e" is that of "i.e.".
const answer_leads = "ans answer is {conclusions} e viz sol solution explanation"

// A copyright line's words are looked for this many tokens to each side.
const copyright_reach = 40

fn may_number_clause(token: Token) -> Bool {
  token.text[0].is_digit() or token.lower.bytes.all(byte => byte is 'i' | 'v' | 'x')
}

// Returns whether the tokens end like "(1)", or like "(1) (a)".
fn ends_with_bracketed_number(tokens: [Token], is_wrapped: Bool) -> Bool {
  var rest = tokens
  while rest is [.., opener, inner, closer]
      and opener.is_one_of("( [")
      and closer.is_one_of(") ]") {
    rest = rest[..rest.size - 3]

    // A line may also end with an equation's number, but a clause's follows its article's.
    if may_number_clause(inner) {
      return not is_wrapped or rest.last() is some(last) and may_number_clause(last)
    }

    if place_of(inner.text) is none { return false }
  }

  false
}

// Recognizes "Section 2 (1) (a)".
pub fn cites_clause(tokens: [Token]) -> Bool {
  for at, token in tokens {
    if token.text == "("
        and place_of(tokens.get(at + 1)?.text else "") is not none
        and ends_with_bracketed_number(tokens[..at], token.starts_line) {
      return true
    }
  }

  false
}

// Returns whether the tokens end like "Fig.", "Figure 2." or "Diagram:". "See the figure." doesn't.
fn ends_with_cited_thing(tokens: [Token]) -> Bool {
  at = tokens.find_last_where(
    token => not token.is_one_of(". : - – — no") and not may_number_clause(token)
  ) else return false
  is_sentence_end = tokens[at + 1..] is [stop] and stop.text == "."
  tokens[at].is_one_of(abbreviations) or tokens[at].is_one_of(cited_things) and not is_sentence_end
}

fn speaks_of_copyright(line: [Token]) -> Bool {
  line.any(token => token.is_one_of("© copyright copyrights copyrighted"))
    or line.any(token => token.lower == "rights") and line.any(token => token.lower == "reserved")
}

// Recognizes "2027 Apex Classes", but not "1947 is right".
fn starts_with_notice(tokens: [Token]) -> Bool {
  tokens.first()?.text.to_int() is some(year)
    and 1900 <= year <= 2099
    and not (tokens.get(1) is some(next) and is_verb_like(next) and next.text != "by")
}

// The letter's opening bracket is at `first`.
fn is_in_copyright_line(tokens: [Token], first: Size) -> Bool {
  earlier = tokens[..first + 1].last_items(copyright_reach)
  before = earlier[earlier.find_last_where(token => token.starts_line) else 0..earlier.size - 1]
  later = tokens[first + 3..].first_items(copyright_reach)
  after = later[..later.find_where(token => token.starts_line) else later.size]
  if before.last_where(token => token.is_word) is some(word) and word.is_one_of(answer_leads) {
    return false
  }

  speaks_of_copyright(before)
    or speaks_of_copyright(after)
    or tokens[first + 1].lower == "c"
      and before.last()?.is_word != true
      and starts_with_notice(after)
}

// The letter, or its opening bracket, is at `first`.
pub fn may_be_citation(tokens: [Token], first: Size) -> Bool {
  ends_with_cited_thing(tokens[..first])
    or tokens[first].text == "("
      and (ends_with_bracketed_number(tokens[..first], tokens[first].starts_line)
        or is_in_copyright_line(tokens, first))
}
