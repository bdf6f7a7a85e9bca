// Finds a question's lettered options.
import ./excerpt { Excerpt }
import ./letters { Place, place_of }

pub type Punctuation = brackets | closing_bracket | full_stop
pub data Style { punctuation: Punctuation, is_lower: Bool }

// "(A)", "A)" or "A.", in either case. `start` is its first byte, and `rest` is what follows it.
data Label { place: Place, style: Style, start: Size, rest: Excerpt }

fn label_at(from: Excerpt) -> Label? {
  text = from.text()
  inner = text.trim_prefix("(")
  name = try inner.slice(0, 1)
  place = try place_of(name)
  mark = try inner.get(1)
  punctuation: Punctuation = match (inner.size < text.size, mark) {
    (true, ')') => :brackets
    (false, ')') => :closing_bracket
    (false, '.') if inner.get(2) is none | some(' ' | '\t') => :full_stop
    else => return none
  }

  style = Style { punctuation, is_lower: name == name.lower_ascii() }
  Label { place, style, start: from.start, rest: from.tail(inner[2..]) }
}

// A label may follow a Markdown bullet.
fn opening_label(line: Excerpt) -> Label? {
  label_at(line.tail(line.text().trim_start().trim_prefix("- ").trim_prefix("* ")))
}

pub fn opens_with_label(line: Excerpt) -> Bool { opening_label(line) is not none }

fn Label.follows(self, previous: Label) -> Bool {
  @style == previous.style and @place == previous.place + 1
}

// Options that share a line have a tab or two spaces between them, which tells the label in
// "(a) 1  (b) 2" from the mention in "(a) Both (b) and (c)".
fn next_on_line(previous: Label) -> Label? {
  rest = previous.rest.trim()
  for at in rest.start + 1..rest.end {
    before = rest.paper.bytes[..at]
    if before.ends_with("\t") or before.ends_with("  ") {
      if label_at(rest.from(at)) is some(label) and label.follows(previous) { return label }
    }
  }

  none
}

// Finds a label that's out of sequence, as in a list that runs down two columns.
fn hides_label(option: Excerpt, style: Style, option_count: Int) -> Bool {
  option.tokens().any(token => {
    token.is_spaced
      and label_at(option.from(token.at)) is some(label)
      and label.style == style
      and label.place == option_count
  })
}

// Returns whether the text starts with the label A and has a B later, however they're spaced.
pub fn opens_with_options(text: Excerpt) -> Bool {
  first = opening_label(text) else return false
  first.place == 0 and hides_label(first.rest, first.style, 1)
}

// A lettered list above the one that's taken for the options. It has `size` items.
pub data EarlierList { style: Style, size: Size, end: Size }

pub data Layout {
  stem: Excerpt,
  earlier: List<EarlierList>,  // These are in the stem.
  options: List<Excerpt>,      // These leave out the labels.
  after: Excerpt,
  style: Style,
  has_tag: Bool,   // The end of the last option may not be part of it.
  is_clear: Bool,  // If it's false, what belongs to each option is only a guess.
}

// An option as it's being read. `indent` is that of the line with its label.
data Item { label: Label, end: Size, indent: Int, shares_line: Bool }

// Its items are counted however they're spaced, and in columns too. Returns none if there aren't at
// least two.
fn earlier_list(items: [Item]) -> EarlierList? {
  last = try items.last()
  text = items[0].label.rest.until(last.end)
  var size = items.size
  while hides_label(text, last.label.style, size) { size += 1 }
  if size < 2 { none } else { EarlierList { style: last.label.style, size, end: last.end } }
}

// An option of several lines only fits under a label that starts a line at the same indent.
fn are_interchangeable(items: [Item], options: [Excerpt]) -> Bool {
  not options.any(option => option.text().has('\n'))
    or items.all(item => item.indent == items[0].indent and not item.shares_line)
}

// Returns where a tag such as "[NEET 2019]", "(2 marks)" or "Ans: C" starts, at an option's end.
fn tag_start(option: Excerpt) -> Size? {
  var tokens = option.plain_tokens()
  if tokens.last()?.text == "." { _ = tokens.pop() }
  for at in 1..tokens.size - 1 {
    if tokens[at].is_one_of("ans answer") and tokens[at + 1].is_one_of(": .") {
      return tokens[at].at
    }
  }

  if tokens.last()?.text is not some(")" | "]") { return none }
  opener = try tokens.find_last_where(token => token.is_one_of("( ["))
  is_tag = tokens[opener..].any(token => {
    token.is_one_of("mark marks points") or token.text.size == 4 and token.text.to_int() is not none
  })

  has_square_tag = tokens[1..].any(
    token => token.text == "[" and (token.is_spaced or option.until(token.at).text().ends_with(">"))
  )
  if is_tag or has_square_tag { tokens[opener].at } else { none }
}

pub fn Layout.options_without_tag(self) -> List<Excerpt> {
  var options = copy @options
  edit last = options[options.size - 1]
  while tag_start(last) is some(start) { last = last.until(start).trim() }
  options
}

// The options are the last list that starts at A, since the stem may have lettered statements.
// Returns none if there aren't at least two.
pub fn find_options(body: Excerpt) -> Layout? {
  var items = List<Item>(), stem_end = body.start, styles = List<Style>()
  var earlier = List<EarlierList>()
  var is_clear = true, is_after_blank = false, has_stray_line = false
  for line in body.lines() {
    if line.is_blank() {
      is_after_blank = true
      continue
    }

    var label = opening_label(line)
    if label is some(first) and first.place == 0 {
      // Two lists with the same labels may be two questions, or one in two languages.
      is_clear = not styles.has(first.style)
      styles.push(first.style)
      if earlier_list(items) is some(list) { earlier.push(list) }
      items.clear()
      stem_end = line.start
      has_stray_line = false
    } else if label is some(next) and items.last() is some(last) and next.follows(last.label) {
      if has_stray_line { is_clear = false }
    } else {
      label = none
      if edit items.last() is some(last) {
        is_indented = line.indent() > last.indent
        if is_indented and not is_after_blank and not has_stray_line {
          last.end = line.end
        } else {
          // Only an unindented paragraph is plainly not part of the option above it.
          if not has_stray_line and (is_indented or not is_after_blank) { is_clear = false }
          if opens_with_label(line) { is_clear = false }
          has_stray_line = true
        }
      }
    }

    while label is some(found) {
      label = next_on_line(found)
      end = label?.start else line.end
      items.push(Item { label: found, end, indent: line.indent(), shares_line: end < line.end })
    }

    is_after_blank = false
  }

  if items.size < 2 { return none }
  style = items[0].label.style
  options = items.map(item => item.label.rest.until(item.end).trim())
  Layout {
    stem: body.until(stem_end),
    earlier,
    options,
    after: body.from(items[items.size - 1].end),
    style,
    has_tag: tag_start(options[options.size - 1]) is not none,
    is_clear: is_clear
      and are_interchangeable(items, options)
      and options.all(
        option => not option.is_blank() and not hides_label(option, style, items.size)
      ),
  }
}
