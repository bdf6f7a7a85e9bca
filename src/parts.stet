// Divides the text under one number into the question, its solution and whatever follows.
import ./answers { Answer }
import ./directions
import ./excerpt { Excerpt }
import ./labels
import ./sections { Heading }
import ./sightings { Sighting }

// What a part means for the question that it's under.
pub type Above =
  | own        // It's that question, or its solution.
  | doubtful   // It may be more of the solution, so any option that it may name has to stay.
  | directing  // It's directions, which hold just the options that they name.
  | unrelated

// What it means for the questions that follow: it replaces the directions so far, or adds to them.
pub type Below = nothing | replaces | adds

// Directions have a heading that says so, and an aside has any other. A preface opens the next
// section. A paragraph has no heading, and nor has an example of filling in the answer sheet.
pub table Role | above: Above | below: Below {
  question     | :own         | :nothing
  solution     | :own         | :nothing
  directions   | :directing   | :replaces
  aside        | :doubtful    | :replaces
  preface      | :unrelated   | :replaces
  paragraph    | :doubtful    | :adds
  example      | :directing   | :adds
}

pub data Part { role: Role, text: Excerpt }
pub data Parts { parts: List<Part>, answers: List<Answer> }

// A section's name in its heading says nothing of options, so it's left out.
fn sightings_outside(headings: [Heading], text: Excerpt, option_count: Int) -> List<Sighting> {
  names = headings.filter_map(heading => heading.letter())
  var found = sightings.sightings(text, option_count)
  found.retain(one => not names.has(one.mention))
  found
}

// Returns the letters in text that's no solution. There, any line like a heading is taken for one.
pub fn sightings_in(text: Excerpt, option_count: Int) -> List<Sighting> {
  sightings_outside(text.lines().filter_map(sections.heading_on), text, option_count)
}

// In a solution, "Part C: the anode" is only a heading if it has one of the `section_labels`.
pub fn Part.sightings(self, option_count: Int, section_labels: Set<Text>) -> List<Sighting> {
  if @role is not :solution { return sightings_in(@text, option_count) }
  sightings_outside(sections.headings_below(@text, section_labels), @text, option_count)
}

// A rule across the page counts as one.
pub fn is_markdown_heading(line: Excerpt) -> Bool {
  marks: List<Str> = if line.words().is_empty() { ["---", "===", "***", "___"] } else { ["#"] }
  marks.any(mark => line.text().starts_with(mark))
}

pub fn divide(text: Excerpt, first_role: Role) -> Parts {
  var parts = List<Part>(), found = List<Answer>()
  var role = first_role, start = text.start
  var is_after_blank = false, is_in_stem = first_role == :question
  for line in text.lines() {
    answer_text = answers.after_answer_marker(line)
    if answer_text is some(rest) and answers.leading_answer(rest) is some(answer) {
      found.push(answer)
    }

    opened: Role? = if answer_text is not none or answers.after_solution_marker(line) is not none {
      if role is :solution { none } else { :solution }
    } else {
      is_under_answer = first_role is :question and role is :solution
      directions.role_opened_by(line, is_after_blank, is_in_stem, is_under_answer)
    }

    if opened is some(next) {
      parts.push(directions.part_of(role, text.from(start).until(line.start)))
      role = next
      start = line.start
    }

    if role != :question or labels.opens_with_label(line) { is_in_stem = false }
    is_after_blank = line.is_blank()
  }

  parts.push(directions.part_of(role, text.from(start)))
  Parts { parts, answers: found }
}

// Divides the text from a section's heading to its first question. None of it is the answer or the
// solution to the question above. But unless the numbers start again, the heading may only be a
// step such as "Part 2: the force", so the letters after its name still have to stay true.
pub fn divide_preface(text: Excerpt, heading: Heading, starts_again: Bool) -> List<Part> {
  from text

  var found = [Part { role: :preface, text: text.until(heading.name_end) }].list()
  for part in divide(text, :aside).parts {
    if part.text.end <= heading.name_end { continue }
    role: Role = if starts_again {
      :preface
    } else if part.role is :solution {
      :aside
    } else {
      part.role
    }

    found.push(Part { role, text: part.text.from(max(part.text.start, heading.name_end)) })
  }

  found
}
