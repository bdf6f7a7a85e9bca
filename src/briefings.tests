// Tries what text above some questions says of their options, and which of them it covers, which
// directions.stet decides.
import ./helpers { invented_word, possible, possible_for, possible_in_each }
import ./reader

const options = "\n(A) w\n(B) x\n(C) y\n(D) z\nAnswer: C\n"

test "an option that the directions name stays in place" {
  expect possible("Directions: Mark (D) if none of them fits.\n\n1. Why?{options}") == "ABC"
}

test "a compound that a passage names isn't rewritten" {
  passage = "Passage: An alkene (A) gives (B) and (C).\n\n"
  expect possible("{passage}1. Why?{options}(B) is ethanal.") == "ACD"
}

// Returns the letters that each of four questions may have, with `text` just before one of them.
fn possible_under(text: Str, first: Int, solution: Str = "") -> List<Text> {
  var paper = ""
  for number in 1..=4 {
    if number == first { paper.add("{text}\n\n") }
    paper.add("{number}. Why?{options}{if number >= first { solution } else { "" }}\n\n")
  }

  possible_in_each(paper)
}

table Opener  | text: Str {
  directions  | "Directions:"
  instruction | "**Instructions**\n"
  heading     | "## Chemistry\n"
  section     | "Section B\n"
  passage     | "Read this first."
}

test "whatever names an option above some questions keeps it in place in them all" {
  wording = each(
    "Mark (D) if none fits.",
    "If none fits, choose d.",
    "Option D is for a tie.",
    "Answer the following questions. 1 mark each. Give answer (d) in a tie.",
    "Write D if none fits.",
    "Use these codes:\n(A) Both hold\n(B) One holds\n(C) Neither holds\n(D) It varies",
    "\n(a) if both hold\n(b) if one holds\n(c) if neither holds\n(d) if it varies",
  )

  first = each(1, 3)
  for places in possible_under("{each(Opener.all).text} {wording}", first)[first - 1..] {
    expect not places.has('D')
  }
}

test "whatever a passage names by a letter keeps that letter in the solutions under it" {
  (naming, solution) = each(
    ("An alkene (A) gives (B).", "(B) is ethanal."),
    ("Salts (A), (B), (C) and (D) are heated.", "The gas comes from it, so (B)."),
    ("Ann sits left of B.", "Who's left? Hence B."),
    ("Graph (b) is for ice.", "The slope in (b) is steep."),
  )

  first = each(1, 3)
  for places in possible_under("{each(Opener.all).text} {naming}", first, solution)[first - 1..] {
    expect not places.has('B')
  }
}

test "directions reach just the questions that they name, or else the next heading" {
  range = each("(Q. 1-2)", "(1-2)", "for 1 to 2", "for questions 1 and 2")
  expect possible_under("Directions {range}: Mark (D) in a tie.", 1)
    == ["ABC", "ABC", "ABCD", "ABCD"]
  expect possible_under("Note: in Q3, option D should read zz.", 1)
    == ["ABCD", "ABCD", "ABC", "ABCD"]

  two_sections = "Section A\nMark (D) in a tie.\n\n1. Why?{options}\nSection B\n\n2. Why?{options}"
  expect reader.read_paper(two_sections).questions[1].can_move_answer(3)
  two_sections_under_rules = "Mark (B) in a tie.\n\n{two_sections}"
  expect not reader.read_paper(two_sections_under_rules).questions[1].can_move_answer(1)
}

test "the usual instructions hold nothing back" {
  text = each(
    "Class X, Set B\nPaper Code: C\n\nSECTION A",
    "Each question has four options (A), (B), (C) and (D), of which only one is correct.",
    "Choose the correct option. 1 mark each. A wrong answer loses a mark.",
    "Darken the circle marked A, B, C or D. Options are lettered A to D.",
    "Multiple Choice Test, Code 7\nInstructions on how to answer:\n(a) Use a pen.\n(b) Be brief.",
    "General Instructions:\n(a) Attempt all questions.\n(b) Use a pen.\n(c) Take g = 10.",
  )

  expect possible_under(text, 1, "Hence (C). B is wrong, and so is (A).") == ["ABCD"; 4]
}

// Each shows how to fill in the sheet, with # for an option's letter.
table Example | text: Str {
  plain       | "For example, if your answer is (#), darken circle #."
  labeled     | "**Example:** to choose option #, shade it."
  below_label | "Example:\nOption # is darkened here."
  capitals    | "FOR EXAMPLE, MARK (#) ON THE OMR SHEET."
  small       | "for example, mark (#) on the omr sheet."
  numbered    | "For example, if the answer to Q. 2 is (#), darken it."
  wrapped     | "For example, to choose\nthis, darken circle\n(#) on the\nOMR sheet, so mark (#)."
}

test "an example of filling in the sheet holds nothing back, above it or below" (
  example: Example,
  opener: Opener,
) {
  lead = each("\nUse a pen. ", ":\n", ".\n- ", ".\n(a) Use a pen.\n(b) ", ".\n  2) ")
  text = opener.text.trim() + lead + example.text.replace("#", each("A", "C", "d"))
  first = each(1, 3)
  places = possible_under(text, first, "Hence (C). B is wrong, and so is (A).")
  expect places[first - 1..].all(letters => letters == "ABCD")
  if opener is :directions | :instruction | :section { expect places[1] == "ABCD" }
}

test "the directions beside an example still hold just what they name" (example: Example) {
  shown = example.text.replace("#", "C")
  text = each(
    "Mark (D) in a tie. {shown}",
    "{shown} Mark (D) in a tie.",
    "{shown} mark (d) in a tie.",
    "{shown.trim_suffix(".")}\nMark (D) in a tie",
    "{shown.trim_suffix(".")}\n\nmark (d) in a tie",
    "(a) {shown.trim_suffix(".")}\n(b) mark (D) in a tie",
    "- {shown.trim_suffix(".")}\n- mark (D) in a tie",
  )

  expect possible_under(text, 1) == ["ABC"; 4]
}

test "a sentence that's only half like such an example still holds its option" {
  text = each(
    "For example, mark (D) in a tie.",
    "For example, mark (D) in a tie. Darken it fully.",
    "In a tie, darken option D.",
    "In a tie,\nfor example, darken option D.",
    "Passage: For example, option D grows in shade.",
    "Read the passage.\nFor example, option D grows in shade.",
  )

  expect possible_under(text, 1) == ["ABC"; 4]
  expect possible("1. Why?{options}## Working\nFor example, option D grows in shade.") == "ABC"
}

test "other text that's never rewritten keeps the option that it names" {
  expect possible("1. Why? {each("[Ans: D]", "If unsure, mark D.")}{options}") == "ABC"
  expect possible("1. Why?{options}{each("", "Solutions\n1. So.\n")}\nDirections: option D is up.")
    == "ABC"
}

// Prints four questions with `text` above the third. The answers are in a key, unless `is_inline`.
fn paper_around(text: Str, is_inline: Bool, top: Str = "", second: Str = choices) -> Text {
  var paper = copy top
  for number in 1..=4 {
    if number == 3 { paper.add("{text}\n\n") }
    paper.add("{number}. Why?\n{if number == 2 { second } else { choices }}\n")
    paper.add(if is_inline { "Answer: C\n\n" } else { "\n" })
  }

  if is_inline { paper } else { paper + "Answer Key\n1. C\n2. C\n3. C\n4. C\n" }
}

const choices: Text = "(A) Red\n(B) Tan\n(C) Blue\n(D) Both A and B"

// Returns what may move and what would be rewritten, in the last two questions.
fn last_two(paper: Str) -> List<Text> {
  reader.read_paper(paper).questions
    .last_items(2)
    .map(asked => { "{possible_for(asked)} {asked.options[3].mentions.size}" })
}

const unheld: List<Text> = ["ABCD 2", "ABCD 2"]

table Saying | text: Str {
  friends    | "Five friends A, B, C, D and E ran a race."
  compounds  | "An alkene (A) gives (B).\n\nIt burns."
  marking    | "Mark (D) if none fits."
  citing     | "Option B is for a tie."
  numbered   | "In question 4, mark (D) if none fits."
  codes      | "Use these codes:\n(a) Both hold\n(b) One holds\n(c) Neither holds"
}

test "any paragraph after a question's options covers those under it as directions do" (
  letters: List<u8>,
  saying: Saying,
) {
  word = "Z{invented_word(letters)[1..]}"  // Its first words may be any at all.
  opening = each("", "Note: ", "Case study\n\n", "{word}. ", "{word}\n")
  wanted = last_two(paper_around("Directions: {saying.text}", is_inline: false))
  expect wanted != unheld
  found = last_two(paper_around(opening + saying.text, is_inline: false))
  if opening.ends_with("\n\n") and saying is :numbered {
    expect found == [wanted[1], wanted[1]]  // Its first paragraph names no question.
  } else {
    expect found == wanted
  }
}

table Opening | text: Str {
  direction   | "Direction: "
  general     | "**General Instructions**\n"
  study       | "Study the following. "
  case_study  | "CASE STUDY 2\n"
}

test "a paragraph after an answer covers later questions if it opens like directions" (
  saying: Saying,
) {
  paper = paper_around(each(Opening.all).text + saying.text, is_inline: true)
  expect last_two(paper) == last_two(paper_around("Directions: {saying.text}", is_inline: true))
  expect reader.read_paper(paper).questions[1].solution_mentions.is_empty()
}

test "a paragraph after an answer may be its solution, so its letters hold that question" {
  text = each("Direction: north. Hence (B).", "Study the graph. B gives 5.")
  expect reader.read_paper(paper_around(text, is_inline: true)).questions[1].possible_answers()
    == [0, 2, 3]
}

test "a paragraph may name its questions, and one that names only others doesn't limit the next" {
  is_inline = each(true, false)
  expect last_two(paper_around("Direction (3-3): Mark (D).\n\nSo.", is_inline))
    == ["ABC 2", "ABCD 2"]
  expect last_two(paper_around("Direction: Q1 is hard.\n\nMark (D).", is_inline))
    == ["ABC 2", "ABC 2"]
}

test "a paragraph doesn't end the directions above it" {
  text = each("Turn over", "Note: take g = 10.", "Case study\nAnn ran.", "Direction: be brief.")
  expect last_two(paper_around(text, each(true, false), top: "Directions: Mark (D) in a tie.\n\n"))
    == ["ABC 2", "ABC 2"]
}

test "a paragraph under a question with no options covers those under it" {
  expect last_two(paper_around(Saying.marking.text, is_inline: false, second: "Say how."))
    == ["ABC 2", "ABC 2"]
}

test "a solution, or a question's own text, covers nothing under it" {
  expect last_two(paper_around(Saying.marking.text, is_inline: true)) == unheld
  expect last_two(paper_around("", is_inline: true, second: "{choices}\n\nOption B fails."))
    == unheld
  own = each(
    "A. x\nB. y\nC. z\n\nChoose the code for A, B and C.\n(A) 1 2 3\n(B) 3 2 1\n(C) 2 1 3",
    "\n(A) Red (B) Tan (C) Blue",
  )

  expect last_two(paper_around("", is_inline: false, second: own)) == unheld
}

test "a passage's own list isn't the options above it, even if it uses their letters" {
  passage = "{each(Opening.all).text}\n(a) A beat B.\n(b) C beat D.\n(c) B beat C."
  expect reader.read_paper(paper_around(passage, is_inline: false)).questions[1].possible_answers()
    == [2]
}
