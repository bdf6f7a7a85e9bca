// Recognizes file names and web addresses. Each is read as one word, so nothing in it can be taken
// for an option's letter, a question's number or a quantity.

const endings = """
  png jpg jpeg gif svg webp bmp tif tiff eps heic avif pdf doc docx ppt pptx xls xlsx csv txt md tex
  htm html mp3 mp4 wav mov zip com org edu gov
  """

const path_marks = ascii_set("-_./\\%+~@")

const path_bytes =
  ascii_set_where(byte => byte.is_letter() or byte.is_digit() or path_marks.has(byte))

const closing_marks = ascii_set(".,;:!?*_'")

// "C.PDF" may be an answer's letter and then its option.
fn has_known_ending(path: Str) -> Bool {
  (stem, some(ending)) = path.cut_last('.') else return false
  lower = ending.lower_ascii()
  endings.words().any(known => known == lower) and (stem.size > 1 or ending == lower)
}

// Returns where an address stops, which is at one of `stops` or a bracket that it didn't open.
fn size_before(text: Str, stops: AsciiSet) -> Size {
  var depth = 0
  for at, byte in text.bytes {
    if byte is '(' | '[' { depth += 1 }
    if byte is ')' | ']' { depth -= 1 }
    if depth < 0 or stops.has(byte) { return at }
  }

  text.size
}

// Returns the address at the start of `rest`, if the markup `before` it says that one is there, as
// in `![](my graph.png)` and `<img src="graph">`.
pub fn in_markup(before: [u8], rest: Str) -> Str? {
  opener = try before.last()
  if opener is '"' | '\'' {
    attribute = before[..before.size - 1].last_items(5).lower_ascii()
    if not attribute.ends_with("src=") and not attribute.ends_with("href=") { return none }
    size = try rest.bytes.find_where(byte => byte == opener or byte == '\n')
    return if size > 0 and rest[size] == opener { rest[..size] } else { none }
  }

  if not before.ends_with("](") { return none }
  size = size_before(rest, ascii_set("\"\n[]"))
  if rest.get(size) is not some(')' | '"') { return none }

  // Nothing is linked in "[2 marks](C)" or "[2 marks](Ans. C)".
  target = rest[..size].trim_end()
  is_path = target.has('/') or has_known_ending(target.trim_suffix(">"))
  is_lone_letter = target.size == 1 and rest[size] == ')'
  if is_path or not (target.is_empty() or target.has(' ') or is_lone_letter) {
    target
  } else {
    none
  }
}

// Every address has a mark right after its first word, and most words don't.
pub fn may_go_on(after_word: Str) -> Bool {
  after_word.bytes is [mark, next, ..]
    and (mark == ':' or path_marks.has(mark))
    and not next.is_space()
}

// Returns what could be a file's path at the start of the text. In "C.https://", that's just "C".
pub fn path_at(text: Str) -> Str {
  has_drive = text.bytes[1..].starts_with(":\\")
  var end = text.bytes.skip(if has_drive { 2 } else { 0 }, path_bytes)
  if text[end..].starts_with("://") {
    end = text.bytes[..end].find_last_where(byte => path_marks.has(byte)) else end
  }

  text[..end].trim_end_chars(path_marks)
}

// Recognizes "youtu.be", but not "kg.m" or "2.5km".
fn is_host(name: Str) -> Bool {
  (stem, some(ending)) = name.cut_last('.') else return false
  stem.size > 1
      and stem[0].is_letter()
      and ending.size > 1
      and ending.bytes.all(byte => byte is 'a'..='z')
    or has_known_ending(name)
}

// Returns the address at the start of `text`, if one is written out there. `path` is `path_at`'s.
pub fn written_out(text: Str, path: Str) -> Str? {
  rest = text[path.size..]
  (host, _) = path.cut('/')
  is_web = rest.starts_with("://")
    or path == "data" and rest.starts_with(":image/")
    or path.size > 4 and path[..4].lower_ascii() == "www."
    or text.get(host.size) == '/' and is_host(host)
  if is_web {
    return text[..size_before(text, ascii_set(" \t\r\n<>\"`|"))].trim_end_chars(closing_marks)
  }

  if has_known_ending(path) { path } else { none }
}
