import ./letters { letter }
import ./reader

// Two sections of three questions, all answered C. `extras` go at the top, under each heading, and
// under the questions, wherever their keys say: "top", "A", "A1" and so on.
fn paper_with(extras: [(Str, Str)], second_starts_at: Int = 1) -> Text {
  var paper = "<top>"
  for (name, title, first) in [("A", "Art", 1), ("B", "Physics", second_starts_at)] {
    paper.add("Section {name}: {title}\n<{name}>")
    for number in first..first + 3 {
      paper.add("{number}. Why?\n(A) w\n(B) x\n(C) y\n(D) z\nAnswer: C\n<{name}{number}>")
    }
  }

  for (key, text) in extras { paper = paper.replace("<{key}>", "{text}\n") }
  paper.split('<').list().map(piece => piece.cut('>').1 else piece).join("")
}

// Returns the options that have to stay in each question, with a dash for none.
fn held_in(paper: Str, by_section: Bool = false) -> Text {
  reader.read_paper(paper, by_section).questions
    .map(asked => {
      held = [0, 1, 2, 3].filter(place => asked.options[place].pin is not none)
      if held.is_empty() { "-" } else { held.map(place => "{letter(place)}").join("") }
    })
    .join(" ")
}

fn held(key: Str, text: Str) -> Text { held_in(paper_with([(key, text)])) }

test "a heading's name holds nothing back" {
  expect held("A3", each("", "So.", "So.\n")) == "- - - - - -"
}

test "a number in directions means that section's question" {
  text =
    each("", "\n") + each("Directions for question 2: Mark (D).", "In Q2, option D is for a tie.")
  expect held("A", text) == "- D - - - -"
  expect held("B", text) == "- - - - D -"
  expect held("A3", "\nDirections for question 2: Mark (D).") == "- D D - - -"
}

test "a number in directions above the first section means that number in every section" {
  expect held("top", "Directions for question 2: Mark (D).{each("", "\n")}") == "- D - - D -"
}

test "directions with no number cover their section, or from the top the whole paper" {
  text = each("Mark (D) in a tie.", "\nDirections: Mark (D) in a tie.\n")
  expect held("A", text) == "D D D - - -"
  expect held("B", text) == "- - - D D D"
  expect held("top", text) == "D D D D D D"
}

test "an example under a heading isn't the answer to the question above it" {
  expect held("B", "A sample\nAnswer: D") == "- - - D D D"
}

test "a number in a solution means that section's question" {
  text = each("Option D of Q1 is similar.", "See option D of the first question.")
  expect held("A2", text) == "D D - - - -"
  expect held("B2", text) == "- - - D D -"
  expect held_in(paper_with([]) + "Solutions\nSection A\n2. {text}") == "D D - - - -"
}

test "the previous question and the next one may be in another section" {
  expect held("B1", "See option D of the previous question.") == "- - D D - -"
  expect held("A3", "See option D of the next question.") == "- - D D - -"
}

test "text that names another section covers that number in every section" {
  other =
    each("Section A", "section-a", "Sec. A", "Sections B and A", "the previous section", "Art")
  expect held("B", "For question 2 here and in {other}, mark (D) in a tie.") == "- D - - D -"
  in_solution = held("B1", "Option D of Q2 in {other} is similar.")
  expect in_solution.words().map(places => places.has('D'))
    == [false, true, false, true, true, false]
}

test "text that names another section covers its own question's number there too" {
  expect held("B2", "Option D of Q2 in Art is similar.") == "- D - - D -"
}

test "text that names its own section, or one that isn't there, covers no other section" {
  own = each("Section B", "this section", "Physics", "Section Z", "the art of it")
  expect held("B", "For question 2 in {own}, mark (D) in a tie.") == "- - - - D -"
}

test "a number that a solution's own section lacks may be any other's" {
  paper = paper_with([("B5", "Option D of Q2 is similar.")], second_starts_at: 3)
  expect held_in(paper) == "- D - - - D"
}

test "where the numbers go on rising, --by-section ends a solution at a heading" {
  rising = paper_with([], second_starts_at: 4)
  expect held_in(rising) == "- - - - - -"
  top = each("Solutions", "Answer Key")
  ending = "{top}\nSection A\n3. (C) So.\n{each("", "\n")}section b\n4. (C) So."
  expect held_in(rising + ending, by_section: true) == "- - - - - -"
}

test "text under a heading may be a step of the solution above it, so its letters stay" {
  rising = paper_with([("B", "So option D fails.")], second_starts_at: 4)
  expect held_in(rising, by_section: true) == "- - D D D D"
  ending = "Solutions\n3. So.\nSection B\nOption D fails.\n4. So."
  expect held_in(paper_with([], second_starts_at: 4) + ending, by_section: true) == "- - D - - -"
}

// Each is a heading, with @ for its name.
table Title | text: Str {
  plain     | "Section @"
  small     | "section @"
  hyphened  | "PART-@"
  markdown  | "## Section @: Physics"
  bold      | "**Section @** (20 marks)"
  ranged    | "\nSection @: Questions 2 to 3"
  condition | "Section @: If time allows"
}

type Name = Int where 0 <= it <= 3
type Answers = under_questions | in_key | in_solutions

test "a section's name holds no option, wherever its heading is" (
  first: Name,
  second: Name,
  answers: Answers,
  by_section: Bool,
) {
  (title, gap) = (each(Title.all), each("", "\n"))
  headings = [first, second].map(name => "{gap}{title.text.replace("@", "{letter(name)}")}\n")
  var paper = "", ending = ""
  for at, heading in headings {
    paper.add("{heading}{at + 1}. Why?\n(A) w\n(B) x\n(C) y\n(D) z\n")
    if answers is :under_questions { paper.add("Answer: C\nIt is so. Hence (C).\n") }
    ending.add("{heading}{at + 1}. (C) It is so. Hence (C).\n")
  }

  paper.add(match answers {
    :under_questions => ""
    :in_key => "Answer Key\n{ending}"
    :in_solutions => "Solutions\n{ending}"
  })

  expect held_in(paper, by_section) == "- -"
}

test "a letter that only looks like a section's name still holds its option" {
  rising = paper_with([], second_starts_at: 4)
  expect held_in("{rising}Solutions\n3. So.\n{each("Part D: the anode", "Section D fails.")}")
    == "- - D - - -"
  expect held_in(paper_with([("B", "So option B fails.")], 4).replace("Section B", "\nSection B"))
    == "- - B B B B"
}

test "a lone line like a heading may be the end of the option above it" {
  options = "(A) w\n(B) x\n(C) y\n(D) A crime under\n"
  expect held_in("1. Why?\n{options}Section 302\n2. Why?\nAnswer Key\n1. C") == "ABCD"
}
