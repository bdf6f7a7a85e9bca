// Finds the single letters in some text, and judges from the words around each what it stands for.
import unicode
import ./citations { may_be_citation }
import ./english {
  conclusions, ends_clause, gives_verdict, is_article, is_verb_like, may_be_article,
  may_start_sentence, may_start_term, pair_words,
}
import ./excerpt { Excerpt, Token, emphasis_tags }
import ./letters { Place, place_of }
import ./question { Mention }

pub type Reading =
  | cited   // "option C" is certainly an option.
  | likely  // "C is wrong" is an option, unless the question names other things by letter.
  | unsure  // "C gives 5" could be either.
  | name    // "vitamin C" is something else. So is "point C", unless it `lacks_definition`.

pub type Form = capital | small | small_label

pub type Context =
  | prose
  | formula
  | term           // "C-14" and "C. tetani"
  | like_article   // "A charged ball"
  | beside_option  // "option a fails" and "b and a differ", where it only may be the article
  | list_item      // "(a) Find the mass", at the start of a line
  | symbol         // "the ampere, (A)."

pub data Sighting {
  mention: Mention,
  reading: Reading,
  form: Form,
  context: Context,
  is_cued: Bool,  // A word such as "option" or "choose" introduces it, though it may be unsure.
  is_in_title: Bool,
  follows_noun: Bool,
  may_be_article: Bool,
}

// "Statement C" may mean option C, unless the stem uses a C for something.
pub fn Sighting.lacks_definition(self, in_stem: [Sighting]) -> Bool {
  @follows_noun and not in_stem.any(used => {
    used.mention.place == @mention.place
      and (used.form is :capital) == (@form is :capital)
      and not used.is_cued
      and not used.may_be_article
  })
}

pub fn Sighting.is_name(self, in_stem: [Sighting]) -> Bool {
  @reading is :name and not @lacks_definition(in_stem)
}

// A letter, which with any brackets takes up the tokens from `first` to just before `end`.
data Letter { place: Place, token: Size, first: Size, end: Size }

fn Letter.is_bracketed(self) -> Bool { @first < @token }

// Letters that are read together, as in "A, B and D" or "(a) to (c)".
data LetterList { letters: List<Letter>, is_range: Bool }

fn LetterList.end(self) -> Size { @letters[@letters.size - 1].end }

// Returns whether the tokens start like the end of a file name whose kind isn't known, as ".xcf"
// is.
fn may_end_file_name(tokens: [Token]) -> Bool {
  [stop, ending, ..] = tokens else return false
  stop.text == "."
    and not stop.is_spaced
    and not ending.is_spaced
    and ending.text[0].is_letter()
    and ending.text.size <= 4
    and (is_small(ending) or ending.text == ending.text.upper_ascii())
}

fn LetterList.may_start_term(self, tokens: [Token]) -> Bool {
  may_start_term(tokens, @letters[@letters.size - 1].token) or may_end_file_name(tokens[@end()..])
}

// Only a plural vouches for a whole list. "Opt" is safe here, since a letter has to follow it.
const singular_option_nouns = "option choice alternative opt"
const plural_option_nouns = "options choices alternatives"
const connectives = "{conclusions} and but while whereas because since that then , ("
const before_a_bracket = """
  is are be or nor not out in for of than unlike like eliminate eliminates eliminating leaves leaving
  """
const choosing_verbs = "choose pick select mark tick"
const cues = "answer ans {choosing_verbs}"
const choosing_words = "{choosing_verbs} prefer eliminate reject only"
const before_a_list = "{pair_words} only"
const list_links = ", and or nor not & / vs versus as well"
const naming_words = "vitamin vitamins hepatitis let"
const nouns = """
  group type class point points vertex vertices angle triangle side line
  set sets matrix vector vectors event events statement statements assertion section part column list
  figure diagram table block blocks body bodies particle particles ball wire plate bulb compound
  compounds element elements substance gas tube beaker car train pipe pipes tank town station
  """

fn letter_at(tokens: [Token], first: Size) -> Letter? {
  opener = try tokens.get(first)
  if opener.is_address { return none }
  if opener.text == "(" and tokens.get(first + 2)?.text == ")" {
    return Letter {
      place: try place_of(tokens[first + 1].text),
      token: first + 1,
      first,
      end: first + 3,
    }
  }

  Letter { place: try place_of(opener.text), token: first, first, end: first + 1 }
}

fn is_small(token: Token) -> Bool { token.text == token.lower }

fn list_from(tokens: [Token], start: Letter, option_count: Int) -> LetterList {
  var list = LetterList { letters: [start], is_range: false }, last = start
  while tokens.get(last.end) is some(joiner) {
    is_range = joiner.is_one_of("to through - – — ‑ −")
    if not is_range and not joiner.is_one_of(", and or nor & /") { break }
    has_both =
      joiner.text == "," and tokens.get(last.end + 1) is some(word) and word.is_one_of("and or")
    next = letter_at(tokens, last.end + if has_both { 2 } else { 1 }) else break
    if is_small(tokens[next.token]) != is_small(tokens[last.token]) { break }
    if is_article(tokens, next.token) { break }
    if is_range and not last.place < next.place < option_count { break }
    list.letters.push(next)
    list.is_range = list.is_range or is_range
    last = next
  }

  list
}

// Returns the word that introduces a letter, as "answer" does in "the answer must be C".
fn introducer(tokens: [Token], first: Size) -> read Token? {
  tokens[..first].last_where(
    token => not token.is_one_of(": - – = $ ` \" “ ' ‘ is are be must should")
  )
}

fn follows_option_noun(tokens: [Token], first: Size) -> Bool {
  introducer(tokens, first) is some(cue)
    and (cue.is_one_of(singular_option_nouns) or cue.is_one_of(plural_option_nouns))
}

fn follows_answer(tokens: [Token], first: Size) -> Bool {
  introducer(tokens, first) is some(cue) and cue.lower is "answer" | "ans"
}

fn follows_cue(tokens: [Token], first: Size) -> Bool {
  follows_option_noun(tokens, first)
    or introducer(tokens, first) is some(cue) and cue.is_one_of(cues)
}

// A mark may come between the two, as in "Statement-C".
fn follows_noun(tokens: [Token], first: Size) -> Bool {
  tokens[..first].last_where(token => not token.is_one_of(": - – \" “ ' ‘")) is some(word)
    and word.is_one_of(nouns)
}

// Returns whether the letters are like those in "Section A" and "Batch-B (Physics)".
fn is_in_title(tokens: [Token], list: LetterList) -> Bool {
  word = tokens[..list.letters[0].first].last_where(token => not token.is_one_of("- – \" “ ' ‘"))
    else return false
  if word.is_one_of("section part set")
      or introducer(tokens, list.letters[0].first)?.lower == "code" {
    return not gives_verdict(tokens, list.end())
  }

  is_in_sentence = tokens.get(list.end()) is some(next)
    and (next.text == "." or next.is_word and next.text[0] is 'a'..='z')
  word.text.size > 1 and not is_small(word) and not is_in_sentence
}

fn opens_clause(tokens: [Token], first: Size) -> Bool {
  if first > 0 and tokens[first - 1].is_one_of(before_a_list) {
    return opens_clause_here(tokens, first - 1) or tokens[first - 2].is_one_of("is")
  }

  opens_clause_here(tokens, first)
}

fn opens_clause_here(tokens: [Token], at: Size) -> Bool {
  may_start_sentence(tokens, at) or tokens[at - 1].is_one_of(connectives)
}

// A "<" that touches the letters is more likely to open a tag.
fn precedes_operator(tokens: [Token], end: Size) -> Bool {
  tokens.get(end) is some(next)
    and (next.is_one_of("= + × ^ / > ²") or next.text == "<" and next.is_spaced)
}

// Returns whether a sign next to the letters makes them part of a formula.
fn is_in_formula(tokens: [Token], first: Size, end: Size) -> Bool {
  is_glued = not tokens[first].is_spaced and not tokens[first - 1].is_one_of("( :")
  is_glued or tokens.get(end) is some(next) and next.is_one_of("= + × ^ / < > ²")
}

// Returns whether `$` or a backtick is on each side of the letters.
fn is_in_math(tokens: [Token], list: LetterList) -> Bool {
  tokens.get(list.letters[0].first - 1) is some(before)
    and before.is_one_of("$ `")
    and tokens.get(list.end())?.text == before.text
}

// Returns whether letters in math are used as an option's would be, as in "$C$ is wrong".
fn is_judged_in_math(tokens: [Token], list: LetterList) -> Bool {
  if not is_in_math(tokens, list) { return false }
  (opener, end) = (list.letters[0].first - 1, list.end() + 1)
  gives_verdict(tokens, end) or ends_clause(tokens, end) and is_concluded(tokens[..opener], false)
}

// Returns whether the mark before the letters belongs to the prose or to its markup, as in
// "Hence,C", "Graph-C", "<b>C</b>" and "\boxed{C}".
fn follows_prose_mark(tokens: [Token], first: Size) -> Bool {
  if tokens[first - 1].is_one_of(", ; ∴ ⇒ →") { return true }
  word = tokens.get(first - 2) else return false
  match tokens[first - 1].text {
    "-" => word.text.size > 2
    "\{" => word.is_one_of("boxed text textbf mathbf mathrm")
    ">" => word.text == "=" or word.is_one_of(emphasis_tags)
    "(" => word.text == "\\"
    else => false
  }
}

// Returns whether the marks that touch these letters only frame them, as in "'c' fits", "i.e.(c)"
// and "[c] is right".
fn is_framed(tokens: [Token], list: LetterList) -> Bool {
  head = list.letters[0]
  before = tokens.get(head.first - 1) else return false
  after = tokens.get(list.end())
  is_quoted = before.is_one_of("\" “ ' ‘") and after is some(mark) and mark.is_one_of("\" ” ' ’")
  is_quoted
    or is_judged_in_math(tokens, list)
    or follows_prose_mark(tokens, head.first) and not precedes_operator(tokens, list.end())
    or head.is_bracketed() and not before.is_word
    or before.text == "[" and gives_verdict(tokens, list.end() + 1)
}

// Returns whether a small "a" stands where an option's letter would, after a word for an option or
// in a list of their letters. A move can put it there, and a later run mustn't overlook it.
fn is_beside_option(tokens: [Token], head: Letter, option_count: Int) -> Bool {
  if tokens[head.token].text != "a" or head.is_bracketed() { return false }
  if follows_option_noun(tokens, head.first) { return true }

  tokens[..head.first].last_where(token => not token.is_one_of(list_links)) is some(previous)
    and previous.at != tokens[head.first - 1].at
    and is_small(previous)
    and place_of(previous.text) is some(place)
    and place < option_count
}

// Returns whether letters after a word for an option can only be labels. They needn't be in "the
// best choice is B cells", "in this option c = 3" and "in this option a charged rod is used".
fn is_surely_label(tokens: [Token], list: LetterList) -> Bool {
  (head, end) = (list.letters[0], list.end())
  next = tokens.get(end) else return true
  if head.is_bracketed() { return true }
  if precedes_operator(tokens, end) { return false }
  if not next.is_spaced { return true }

  before = tokens[head.first - 1]
  if list.letters.size == 1 and may_be_article(tokens, head.token) {
    return before.is_one_of(singular_option_nouns)
      and not tokens[head.first].starts_line
      and opens_clause_here(tokens, head.first - 1)
  }

  is_predicate = before.is_one_of("is are be :")
  not is_predicate or not next.is_word or ends_clause(tokens, end) or gives_verdict(tokens, end)
}

// Returns whether the first letter is set off as in "the ampere, (A).", and isn't in a list or a
// conclusion. No list starts in "the ampere, (A), and B fails".
fn may_be_symbol(tokens: [Token], list: LetterList) -> Bool {
  head = list.letters[0]
  head.is_bracketed()
    and tokens.get(head.first - 1)?.text == ","
    and tokens.get(head.end)?.text is some("." | ",")
    and not list.letters[1..].any(letter => letter.is_bracketed())
    and not (tokens.get(head.first - 2) is some(word) and word.is_one_of(conclusions))
}

// Returns whether an "a" that reads like the article stands where an option's letter could. It may
// after a noun, since "In figure a light bends" reads just like "It gives the ball a push".
fn article_may_be_option(tokens: [Token], head: Letter, option_count: Int) -> Bool {
  first = head.first
  not tokens[first].starts_line
      and (tokens[first - 1].is_one_of(choosing_words) or tokens[first - 1].is_one_of(nouns))
    or follows_option_noun(tokens, first)
    or follows_answer(tokens, first)
    or is_beside_option(tokens, head, option_count)
}

// Recognizes "mark (C)". Without brackets, it may be like "Mark A and B on the line". "Tick" is a
// cue, which keeps an option in place, but isn't among the verbs that get a letter rewritten.
fn is_chosen(tokens: [Token], head: Letter) -> Bool {
  head.is_bracketed()
    and introducer(tokens, head.first) is some(cue)
    and cue.lower is "choose" | "mark" | "pick" | "select"
}

// Recognizes "5 A" and "20 °C".
fn is_unit(tokens: [Token], list: LetterList) -> Bool {
  [letter] = list.letters else return false
  before = tokens[letter.first - 1].text
  tokens[letter.first].text is "A" | "C" | "F"
    and (before == "°" or unicode.category(before.char_list()[0]).label.starts_with("N"))
}

// Recognizes "vitamin C", "point C", "$C$" and "P(A)".
fn is_given_as_name(tokens: [Token], list: LetterList) -> Bool {
  head = list.letters[0]
  (first, before) = (head.first, tokens[head.first - 1])
  if head.is_bracketed() {
    return not tokens[first].is_spaced and place_of(before.text) is not none
  }

  is_idiom = first >= 2 and tokens[first - 2].is_one_of("this that")  // "At this point B fails."
  (before.is_one_of(naming_words) or before.is_one_of(nouns)) and not is_idiom
    or is_in_math(tokens, list)
      and not is_judged_in_math(tokens, list)
      and not follows_answer(tokens, first)
}

// Returns whether these words lead up to an option, as "Hence," and "This rules out" do.
fn is_concluded(before: [Token], is_opener: Bool) -> Bool {
  words = before.last_items(3).filter(token => token.text != ",")
  last = words.last() else return false
  last.is_one_of(conclusions)
    or is_opener and last.is_one_of(pair_words)
    or last.lower == "out" and words.any(word => word.is_one_of("rule rules ruling"))
}

// Recognizes "The sign in (C) is off", "C is wrong" and "Hence C.". Brackets say the most, so they
// need the least from the words around them.
fn is_used_like_option(tokens: [Token], list: LetterList, has_verdict: Bool) -> Bool {
  first = list.letters[0].first
  is_opener = opens_clause(tokens, first)
  if list.letters[0].is_bracketed() {
    is_opener or follows_answer(tokens, first) or tokens[first - 1].is_one_of(before_a_bracket)
  } else if has_verdict {
    is_opener
  } else {
    ends_clause(tokens, list.end())
      and (follows_answer(tokens, first) or is_concluded(tokens[..first], is_opener))
  }
}

// Returns none for letters that are just words or units. The first rule that applies decides.
fn read_list(tokens: [Token], list: LetterList, option_count: Int) -> Reading? {
  head = list.letters[0]

  // The article comes first, so that no cue gets it rewritten in "The only choice is a pulley".
  if is_article(tokens, head.token) {
    return if article_may_be_option(tokens, head, option_count) { :unsure } else { none }
  }

  // A cue comes before the signs of a name, since "option $C$" is no variable.
  if follows_option_noun(tokens, head.first) {
    is_sure = is_surely_label(tokens, list) and not list.may_start_term(tokens)
    return if is_sure { :cited } else { :unsure }
  }

  if is_chosen(tokens, head) { return :cited }

  // The word before the letters may show that they're no option. That doesn't hold across a line
  // break, or against a verdict, as in "At step 2 C is wrong".
  has_verdict = gives_verdict(tokens, list.end())
  if not has_verdict and not tokens[head.first].starts_line {
    if is_unit(tokens, list) { return none }
    if is_given_as_name(tokens, list) { return :name }
  }

  // What's left is rewritten only if it's used like an option, and has no other likely meaning.
  is_likely = not list.may_start_term(tokens)
    and not is_in_formula(tokens, head.first, list.end())
    and not may_be_symbol(tokens, list)
    and is_used_like_option(tokens, list, has_verdict)
    and not may_be_citation(tokens, head.first)
  if is_likely { :likely } else { :unsure }
}

fn form_of(tokens: [Token], letter: Letter) -> Form {
  token = tokens[letter.token]
  if not is_small(token) { return :capital }
  is_label = letter.is_bracketed()
    or token.starts_line and tokens.get(letter.end) is some(next) and next.is_one_of(". )")
  if is_label { :small_label } else { :small }
}

fn context_of(tokens: [Token], list: LetterList, reading: Reading, option_count: Int) -> Context {
  head = list.letters[0]
  if is_article(tokens, head.token) and is_beside_option(tokens, head, option_count) {
    return :beside_option
  }

  if may_be_symbol(tokens, list) { return :symbol }
  if is_in_formula(tokens, head.first, list.end()) and not is_framed(tokens, list) {
    return :formula
  }

  if list.may_start_term(tokens) { return :term }
  next = tokens.get(head.end) else return :prose
  if list.letters.size > 1 { return :prose }

  first = tokens[head.first]
  if head.is_bracketed() and first.starts_line and not is_verb_like(next) { return :list_item }
  could_be_article =
    first.text == "a" or first.text == "A" and may_start_sentence(tokens, head.first)
  if could_be_article and next.is_word and reading is :unsure { :like_article } else { :prose }
}

// In "option C, B being the field", the word "option" only vouches for the first letter.
fn read_member(tokens: [Token], list: LetterList, at: Size, reading: Reading) -> Reading {
  if reading is :name {
    // A list of two has no comma, so a new clause starts in "vitamin C, and B fails".
    starts_clause = at == 1 and list.letters.size == 2 and tokens[list.letters[0].end].text == ","
    return if starts_clause { :unsure } else { :name }
  }

  if list.is_range { return :unsure }
  if at == 0 { return reading }

  head = list.letters[0]
  last = list.letters[list.letters.size - 1]
  if list.letters[at].is_bracketed() != head.is_bracketed() { return :unsure }
  if reading is not :cited { return reading }
  if introducer(tokens, head.first) is some(cue) and cue.is_one_of(plural_option_nouns) {
    return :cited
  }

  if tokens[last.first - 1].text == "," { :unsure } else { :likely }
}

// Returns the letters that could be those of a question with this many options. A range such as
// "A to C" also yields the letters that it spans, all as unsure.
pub fn sightings(text: Excerpt, option_count: Int) -> List<Sighting> {
  tokens = text.tokens()
  var found = List<Sighting>(), at = 0
  while at < tokens.size {
    head = letter_at(tokens, at) else {
      at += 1
      continue
    }

    list = list_from(tokens, head, option_count)
    at = list.end()
    var reading = read_list(tokens, list, option_count) else continue
    if reading is :likely and list.letters.any(letter => letter.place >= option_count) {
      reading = :unsure
    }

    is_cued =
      reading is :cited or follows_cue(tokens, head.first) and not is_article(tokens, head.token)
    for index, letter in list.letters {
      from = if list.is_range and index > 0 {
        list.letters[index - 1].place + 1
      } else {
        letter.place
      }

      for place in min(from, letter.place)..min(letter.place + 1, option_count) {
        found.push(Sighting {
          mention: Mention { at: tokens[letter.token].at, place },
          reading: read_member(tokens, list, index, reading),
          form: form_of(tokens, letter),
          context: context_of(tokens, list, reading, option_count),
          is_cued,
          is_in_title: not is_cued and reading is not :likely and is_in_title(tokens, list),
          follows_noun: follows_noun(tokens, head.first) and not is_article(tokens, head.token),
          may_be_article: list.letters.size == 1 and may_be_article(tokens, head.token),
        })
      }
    }
  }

  found
}
