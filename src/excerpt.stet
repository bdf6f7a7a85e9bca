// A piece of the paper that knows where it came from, so that it can be rewritten in place.
import unicode
import ./addresses

pub data Excerpt { paper: Str, start: Size, end: Size } where start <= end <= paper.size

// Something at byte `at` that keeps the paper from being read safely.
pub data Problem { at: Size, message: Text }

pub fn line_number(paper: Str, at: Size) -> Int { paper[..at].count("\n") + 1 }

const byte_order_mark = "\u{feff}"

pub fn whole(paper: Str) -> Excerpt {
  start = if paper.starts_with(byte_order_mark) { byte_order_mark.size } else { 0 }
  Excerpt { paper, start, end: paper.size }
}

pub fn Excerpt.text(self) -> Str { @paper[@start..@end] }

pub fn Excerpt.from(self, start: Size) -> Excerpt { Excerpt { ..self, start } }

pub fn Excerpt.until(self, end: Size) -> Excerpt { Excerpt { ..self, end } }

// Returns the part that's left once parsing has got as far as `rest`.
pub fn Excerpt.tail(self, rest: Str) -> Excerpt { @from(@end - rest.size) }

pub fn Excerpt.trim(self) -> Excerpt {
  rest = @tail(@text().trim_start())
  rest.until(rest.start + rest.text().trim_end().size)
}

pub fn Excerpt.is_blank(self) -> Bool { unicode.trim(@text()).is_empty() }

// Returns the columns of white space at the start, with four for a tab.
pub fn Excerpt.indent(self) -> Int {
  margin = @text().bytes[..@text().size - @text().trim_start().size]
  margin.sum(byte => if byte == '\t' { 4 } else { 1 })
}

pub fn Excerpt.lines(self) -> List<Excerpt> {
  var lines = List<Excerpt>(), start = @start
  for line in @text().split('\n') {
    lines.push(Excerpt { paper: @paper, start, end: start + line.trim_suffix("\r").size })
    start += line.size + 1
  }

  lines
}

// Returns each run of lines that aren't blank.
pub fn Excerpt.paragraphs(self) -> List<Excerpt> {
  @lines()
    .chunks_by(line => line.is_blank())
    .filter(lines => not lines[0].is_blank())
    .map(lines => lines[0].until(lines[lines.size - 1].end))
}

// A word, a number, an address or one other character.
pub data Token {
  text: Str,
  lower: Text,
  at: Size,
  is_word: Bool,     // Numbers and addresses count as words.
  is_address: Bool,  // It's a file name or a web address.
  is_spaced: Bool,   // It's the first token, or white space comes before it.
  is_set_off: Bool,  // A tab, a line break or several spaces come before it.
  starts_line: Bool,
}

pub fn Token.end(self) -> Size { @at + @text.size }

// `words` is a list with a space between each two. Most tokens aren't in it, which `contains` finds
// sooner.
pub fn Token.is_one_of(self, words: Str) -> Bool {
  words.contains(@lower) and words.words().any(word => word == @lower)
}

fn is_word_char(char: Char) -> Bool { unicode.is_letter(char) or unicode.is_digit(char) }

// Returns the size of the word at the start of `text`. "v_A", "2.5" and "1/2" are each one word.
fn word_size(text: Str) -> Size {
  var size = 0
  while text.bytes.decode_char(size) is some((char, width)) {
    is_inside = size > 0 and text.get(size + 1) is some(next) and match char {
      '_' => next.is_letter() or next.is_digit()
      '.' | '/' => text[size - 1].is_digit() and next.is_digit()
      else => false
    }

    if not is_word_char(char) and not is_inside { break }
    size += width
  }

  size
}

// Markdown's marks for emphasis are left out, so that "**C**" reads as "C".
pub fn Excerpt.tokens(self) -> List<Token> {
  var tokens = List<Token>(), at = @start, is_spaced = true, starts_line = true
  var path_end = @start  // Each run of words such as "1-C-2-A" is only tried once as a path.
  tokens.reserve(min(@end - @start, 16))
  while @paper.bytes[..@end].decode_char(at) is some((char, width)) {
    (before, rest) = (@paper.bytes[@start..at], @paper[at..@end])
    starts_word = is_word_char(char)
    size = if starts_word { word_size(rest) } else { width }
    var address = addresses.in_markup(before, rest)
    if address is none and starts_word and at >= path_end and addresses.may_go_on(rest[size..]) {
      path = addresses.path_at(rest)
      address = addresses.written_out(rest, path)
      path_end = at + path.size
    }

    is_address = address is not none
    is_word = is_address or starts_word
    text = address else rest[..size]
    if not is_address and (char.is_space() or char == '\u{a0}') {
      is_spaced = true
      if char == '\n' { starts_line = true }
    } else if is_address or char is not '*' | '_' {
      is_set_off = starts_line or before.ends_with("\t") or before.ends_with("  ")
      lower = text.lower_ascii()
      tokens.push(Token {
        text,
        lower,
        at,
        is_word,
        is_address,
        is_spaced,
        is_set_off,
        starts_line,
      })

      is_spaced = false
      starts_line = false
    }

    at += text.size
  }

  tokens
}

pub fn Excerpt.words(self) -> List<Token> { @tokens().filter(token => token.is_word) }

pub const emphasis_tags = "b i u em strong"

// Returns the tokens without HTML's tags for emphasis, such as "<i>" and "</i>".
pub fn Excerpt.plain_tokens(self) -> List<Token> {
  var plain = List<Token>()
  for token in take @tokens() {
    if token.text == ">" and plain.last() is some(name) and name.is_one_of(emphasis_tags) {
      size = if plain.get(plain.size - 2)?.text == "/" { 3 } else { 2 }
      if plain.get(plain.size - size)?.text == "<" {
        plain.truncate(plain.size - size)
        continue
      }
    }

    plain.push(token)
  }

  plain
}
