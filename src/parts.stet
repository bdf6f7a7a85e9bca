// Divides the text under one number into the question, its solution and whatever follows.
import ./answers { Answer }
import ./excerpt { Excerpt }
import ./labels

// An aside is text after a heading, which may be about the next questions instead of this one.
pub type Role = question | solution | aside

pub data Part { role: Role, text: Excerpt }
pub data Parts { parts: List<Part>, answers: List<Answer> }

// Until the options have begun, most headings could be part of the stem.
fn is_heading(line: Excerpt, is_after_blank: Bool, is_in_stem: Bool) -> Bool {
  text = line.text()
  first = line.words().first()
    else return not is_in_stem and ["---", "===", "***", "___"].any(rule => text.starts_with(rule))

  if not is_in_stem and text.starts_with("#") { return true }
  is_after_blank
    and first.text != first.lower
    and (first.is_one_of("direction directions instructions")
      or not is_in_stem and first.is_one_of("section part passage comprehension paragraph read"))
}

pub fn divide(text: Excerpt, first_role: Role) -> Parts {
  var parts = List<Part>(), found = List<Answer>()
  var role = first_role, start = text.start
  var is_after_blank = false, is_in_stem = first_role == :question
  for line in text.lines() {
    var next = role
    if answers.after_answer_marker(line) is some(rest) {
      next = :solution
      if answers.leading_answer(rest) is some(answer) { found.push(answer) }
    } else if answers.after_solution_marker(line) is not none {
      next = :solution
    } else if is_heading(line, is_after_blank, is_in_stem) {
      next = :aside
    }

    if next != role {
      parts.push(Part { role, text: text.from(start).until(line.start) })
      role = next
      start = line.start
    }

    if role != :question or labels.opens_with_label(line) { is_in_stem = false }
    is_after_blank = line.is_blank()
  }

  parts.push(Part { role, text: text.from(start) })
  Parts { parts, answers: found }
}
