import ./helpers { problem_in }
import ./letters { letter }
import ./reader

const options = "\n(A) x\n(B) y\n(C) z\n"

// Three sections of two questions each, on 27 lines.
fn paper_with(ending: Str) -> Text {
  headings = ["Section A: Art", "Section B: Physics", "Section C"]
  headings.map(heading => "{heading}\n1. Why?{options}2. Why?{options}").join("") + ending
}

// Returns each counted question's name and answer.
fn answers_in(ending: Str) -> Text {
  paper = reader.read_paper(paper_with(ending))
  paper.questions
    .map(asked => {
      section = paper.sections[asked.section else panic("it has none")]
      "{section.name}{asked.number}={letter(asked.answer)}"
    })
    .join(" ")
}

fn refusal_of(ending: Str) -> Text {
  paper = paper_with(ending)
  problem = problem_in(paper)
  "{excerpt.line_number(paper, problem.at)}: {problem.message}"
}

test "the key and the solutions repeat the headings, and may skip a section" {
  top = each("Answer Key", "Solutions")
  (first, last) = each(("Section A", "Section C"), ("## SECTION-a (Art)", "**section c: Law**"))
  expect answers_in("{top}\n{first}\n1. (B)\n2. (C)\n{last}\n2. (A)") == "A1=B A2=C C2=A"
}

test "each key starts its headings afresh" {
  expect answers_in("Key\nSection B\n1. B\nKey\nSection A\n1-C, 2-A") == "A1=C A2=A B1=B"
}

test "an entry under no heading, or an unknown or misplaced one, is refused" {
  top = each("Answer Key", "Solutions")
  expect refusal_of("{top}\n\n1. (B)")
    == "30: this is under no section's heading, and the paper's numbers start again"
  unknown = each("Section D", "Part C")
  expect refusal_of("{top}\nSection B\n1. (B)\n{unknown}\n2. (B)")
    == "32: this is under {unknown} (line 31), which isn't one of the paper's sections"
  misplaced = each("Section A", "Section B")
  expect refusal_of("{top}\nSection B\n1. (B)\n{misplaced}\n2. (B)")
    == "32: this is under {misplaced} (line 31), which is repeated or out of order"
  expect refusal_of("{top}\nSection B\n3. (B)") == "30: this section has no question 3"
}

test "a heading with no entry of its own is neither unknown nor misplaced" {
  top = each("Answer Key", "Solutions")
  expect answers_in("{top}\nSection C\nPart I\nSection A\n1. (B)\nPart 2: the force") == "A1=B"
}

test "a remark under a heading isn't taken for the last section's solution" {
  ending = "{each("Key", "Solutions")}\nSection A\n1. (B)\nsection b\nOption B fits.\n1. (B)"
  expect refusal_of(ending).starts_with("32: ")
}

test "one section's answers aren't mistaken for an unread key to another" {
  key = "Key\nSection A\n1. B\n2. C\nSection B\n1. B\n2. C\nSection C\n1. B\n2. C"
  expect answers_in(key) == "A1=B A2=C B1=B B2=C C1=B C2=C"
  without_options = paper_with("Section D\n1. Why?\n2. Why?\n{key}\nSection D\n1. B\n2. C")
  expect reader.read_paper(without_options).questions.size == 6
}

test "an unread key to any section is still refused" {
  ending = "Key\nSection A\n1. A\n2. A\nSection B\n1. B\n2. C\nSolutions\nSection A\n1. So.\n"
  expect refusal_of("{ending}Check: 1-B, 2-C").starts_with("38: this looks like an answer key")
}

test "an entry under another section's title isn't taken for the section above" {
  top = each("Answer Key", "Solutions")
  title = each("PHYSICS", "## Physics", "Section B Physics", "Section B.", "Section (B) answers")
  expect refusal_of("{top}\nSection A\n1. (B)\n{title}\n2. (B)")
    .starts_with("32: this is under a title (line 31)")
  other = each("## Art", "Colour", "Part (b)", "Physics explains it.", "Section B has one like it.")
  expect answers_in("{top}\nSection A\n1. (B)\n{other}\n2. (B)") == "A1=B A2=B"
}

test "an entry whose heading was left out isn't taken for the section above" {
  twice = "Section A\n1-B, 2-C\n1. B\n2. C\n"
  expect refusal_of("Key\n{twice}{each("", "Section C\n1. A")}")
    .starts_with("31: question 1 is answered twice")
  expect answers_in("Key\n{twice}Section B\n1. A") == "A1=B A2=C B1=A"
}
