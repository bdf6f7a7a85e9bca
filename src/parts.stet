// Divides the text under one number into the question, its solution and whatever follows.
import ./answers { Answer }
import ./excerpt { Excerpt }
import ./labels
import ./question { Mention }
import ./sections { Heading }
import ./sheet_examples

// Directions are for the questions that follow. An aside is text after any other heading, which may
// be about either. A preface opens the next section, and has nothing to do with this question.
pub type Role = question | solution | directions | aside | preface

// A paragraph has no heading, so it doesn't end the directions above it.
pub data Part { role: Role, text: Excerpt, is_paragraph: Bool = false }
pub data Parts { parts: List<Part>, answers: List<Answer> }

// Returns the letters that are names in its headings, and so say nothing of options. In a solution,
// a line such as "Part C: the anode" is only a heading if it has one of the paper's `labels`.
pub fn Part.section_names(self, labels: Set<Text>) -> List<Mention> {
  is_solution = @role is :solution
  @text.lines()[if is_solution { 1 } else { 0 }..]
    .filter_map(sections.heading_on)
    .filter(heading => not is_solution or labels.has(heading.section.label()))
    .filter_map(heading => heading.letter())
}

// Recognizes "Directions:" and "Instructions for 6 to 10", but not "Direction of the force".
pub fn opens_directions(line: Excerpt) -> Bool {
  tokens = line.tokens().filter(token => token.text != "#")
  tokens.first() is some(first)
    and first.text != first.lower
    and first.is_one_of("directions instructions")
    and (tokens.size == 1 or tokens[1].is_one_of(": ( . - – — for"))
}

// Recognizes the openings that set a paragraph apart from a solution above it. It's still an aside,
// since it may be like "Direction: north, so option C is right".
pub fn opens_briefing(line: Excerpt) -> Bool {
  words = line.words().first_items(2).map(word => word.lower)
  words.first() is some("direction" | "directions")
    or words.join(" ") is "general instructions" | "study the" | "case study"
}

// A rule across the page counts as one.
pub fn is_markdown_heading(line: Excerpt) -> Bool {
  marks: List<Str> = if line.words().is_empty() { ["---", "===", "***", "___"] } else { ["#"] }
  marks.any(mark => line.text().starts_with(mark))
}

fn is_heading(line: Excerpt, is_after_blank: Bool) -> Bool {
  is_markdown_heading(line)
    or is_after_blank
      and line.words().first() is some(first)
      and first.text != first.lower
      and first.is_one_of("section part passage comprehension paragraph read")
}

// Under a heading like "Section B", an example of filling in the sheet shows that the text is
// directions. Under one like "Working", it may still be a solution.
fn part_of(role: Role, text: Excerpt, is_paragraph: Bool) -> Part {
  is_directions = role is :aside
    and text.lines()[0].words().any(word => word.is_one_of("section part directions instructions"))
    and not sheet_examples.find(text).is_empty()
  Part { role: if is_directions { :directions } else { role }, text, is_paragraph }
}

pub fn divide(text: Excerpt, first_role: Role) -> Parts {
  var parts = List<Part>(), found = List<Answer>()
  var role = first_role, start = text.start, is_paragraph = false
  var is_after_blank = false, is_in_stem = first_role == :question
  for line in text.lines() {
    var next = role, is_opener = false, opens_paragraph = false
    if answers.after_answer_marker(line) is some(rest) {
      next = :solution
      if answers.leading_answer(rest) is some(answer) { found.push(answer) }
    } else if answers.after_solution_marker(line) is not none {
      next = :solution
    } else if is_after_blank and opens_directions(line) {
      next = :directions
      is_opener = true
    } else if not is_in_stem and is_heading(line, is_after_blank) {
      next = :aside
      is_opener = true
    } else if is_after_blank
        and first_role is :question
        and role is :solution
        and opens_briefing(line) {
      next = :aside
      opens_paragraph = true
    }

    if next != role or is_opener {
      parts.push(part_of(role, text.from(start).until(line.start), is_paragraph))
      role = next
      is_paragraph = opens_paragraph
      start = line.start
    }

    if role != :question or labels.opens_with_label(line) { is_in_stem = false }
    is_after_blank = line.is_blank()
  }

  parts.push(part_of(role, text.from(start), is_paragraph))
  Parts { parts, answers: found }
}

// Divides the text from a section's heading to its first question. None of it is the answer or the
// solution to the question above. But unless the numbers start again, the heading may only be a
// step such as "Part 2: the force", so the letters after its name still have to stay true.
pub fn divide_preface(text: Excerpt, heading: Heading, starts_again: Bool) -> List<Part> {
  from text

  var found = [Part { role: :preface, text: text.until(heading.name_end) }].list()
  for part in divide(text, :aside).parts {
    if part.text.end <= heading.name_end { continue }
    role: Role = if starts_again {
      :preface
    } else if part.role is :solution {
      :aside
    } else {
      part.role
    }

    found.push(Part { role, text: part.text.from(max(part.text.start, heading.name_end)) })
  }

  found
}
