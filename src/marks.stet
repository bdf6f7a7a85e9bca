// Finds the mark "[fixed]", which keeps a question as it is.
import ./excerpt { Excerpt }

// Markdown may have escaped the brackets, or set the word in bold.
pub fn has_mark(text: Excerpt) -> Bool {
  tokens = text.tokens().filter(token => token.text != "\\")
  for at in 2..tokens.size {
    if tokens[at - 2].text == "[" and tokens[at - 1].lower == "fixed" and tokens[at].text == "]" {
      return true
    }
  }

  false
}

// Returns whether the text before a question ends with a mark that may be meant for it. That's one
// on a line of its own, unless only the blank line below it sets it off.
pub fn ends_with_mark(above: Excerpt) -> Bool {
  lines = above.lines()
  at = lines.find_last_where(line => not line.is_blank()) else return false
  belongs_above = at > 0 and not lines[at - 1].is_blank() and at + 2 < lines.size
  has_mark(lines[at]) and lines[at].words().size == 1 and not belongs_above
}
