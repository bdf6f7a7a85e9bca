const options = "\n(A) x\n(B) y\n"

fn numbers(paper: Str) -> List<Int> { outline(paper).questions.map(entry => entry.number) }

test "a paper has questions, a key and solutions" {
  found = outline("Title\n1. Why?{options}\n## Answer Key\n1. A\nSOLUTIONS:\n1) Because.\nMore.")
  expect found.questions.map(entry => entry.text.text()) == [" Why?{options}"]
  expect found.sheets[0].keys[0].lines.map(line => line.text()) == ["1. A"]
  expect found.sheets[0].solutions.map(each => each.entry.text.text()) == [" Because.\nMore."]
}

test "a heading may have a title" {
  key = each("ANSWER KEY (Set 2)", "Answer Key: Test 4", "Answers to Test 4", "== Key ==")
  solutions = each("Solutions - Test 4", "Hints & Solution", "**Worked solutions for Test 4**")
  found = outline("1. Why?{options}{key}\n1. A\n{solutions}\n1. So.")
  expect found.sheets[0].keys[0].lines.size == 1 and found.sheets[0].solutions.size == 1
}

test "a line under a question that starts like a heading isn't one" {
  line = each("Answers: A, B", "Hints: use energy", "Solutions of salt conduct", "Key idea")
  expect numbers("1. Why?{options}{line}\n2. Why?") == [1, 2]
}

test "each way of numbering" {
  start = each("7.", "7)", "**7.**", "### 7.", "Q7", "Q.7", "Q 7:", "Ques. 7.", "Question 7")
  expect numbers("{start} Why?{options}") == [7]
  expect outline(
    "7. Why?{options}Solutions\n{each("Sol. 7", "Solution 7:", "Ans 7.")} So."
  ).sheets[0].solutions.size == 1
}

test "other numbers start nothing" {
  line = each("2.5 kg", "2:1", "2 kg", "  2. Step", "99999999999999999999. x", "Q2 = 5", "Q2 is")
  expect numbers("1. Why?\n{line}{options}") == [1]
  expect numbers("Q1. Which?\n1. This\n2. That{options}Q2. Why?") == [1, 2]
  expect numbers(" 9. Why?{options}10. Why?") == [9, 10]
}

test "numbered instructions and a chapter called Solutions come before the questions" {
  expect numbers("Solutions\n1. Be quiet.\n2. Be quick.\n\n1. Why?{options}") == [1]
}

test "a wrapped example among numbered instructions has no options" {
  instructions = "1. Be quiet.\n2. For example, darken circle\n(C) on the sheet.\n\n"
  expect numbers("{instructions}1. Why?{options}") == [1]
}

test "the end of a sentence isn't a heading" {
  expect numbers("1. Why?{options}2. Mix the two\nsolutions.{options}3. Why?") == [1, 2, 3]
}

test "numbers that don't rise are refused" {
  expect outline("1. Why?{options}\n1. Why?{options}") fails Problem { at: 21, .. }
  expect outline("1. Which?\n1. This\n2. That{options}") fails Problem { at: 10, .. }
  expect outline("1. Why?{options}Solutions\n1. So.\n1. Step") fails Problem { .. }
}

test "solutions that are numbered in an unknown way are refused" {
  expect outline("1. Why?{options}Solutions\n[1] Option B.") fails Problem { at: 30, .. }
  expect outline("1. Why?{options}Solutions\nTest 3\nSection A\n1. So.").sheets[0].solutions.size
    == 1
}

// Returns each question's number, after the name of any section that it opens.
fn shape(paper: Str) -> Text {
  outline(paper).questions
    .map(asked => "{asked.heading?.section.name else ""}{asked.number}")
    .join(" ")
}

test "a section starts at its heading" {
  gap = each("", "\n", "Answer: A\n", "Answer: A\nSo.\n\n")
  below = each("", "\nMark (B) in a tie.\n\n", "\nDirections:\n(a) if both\n(b) if neither\n")
  expect shape("Test\nSection A\n1. Why?{options}2. Why?{options}{gap}Section B\n{below}3. Why?")
    == "A1 2 B3"
}

test "a section starts at a heading under a question with no options" {
  expect shape("1. How many?\n{each("", "Answer: 4\n")}Section B\n2. Why?{options}") == "1 B2"
}

test "a line between a question's number and its last option isn't a heading" {
  asked = each(
    " Part B{options}",
    " Match them.\n\nPart A\nx\n\n## Part B\ny{options}",
    " Why?\n(A) x\n\nPart B\n(B) y\n",
    " Why?{options}\nPart B\n(C) z\n",
    " Why?{options}    Part B\n",
  )

  expect shape("Section A\n1.{asked}2. Why?{options}") == "A1 2"
}

test "a heading with no question of its own starts no section" {
  expect shape(
    "Part I\nSection A\n1. Why?{options}\nPart II\nSection B\n2. Why?{options}\nPart III"
  ) == "A1 B2"
}

test "numbers may start again at a heading" {
  heading = each("Section B", "\nSection B\n", "      SECTION B")
  expect shape("Section A\n1. Why?{options}2. Why?{options}{heading}\n1. Why?{options}")
    == "A1 2 B1"
}

test "if the numbers start again, each question needs a section, and each section its own name" {
  expect outline("1. Why?{options}Section B\n1. Why?{options}") fails Problem { at: 2, .. }
  twice = "Section A\n1. Why?{options}{each("section a", "Part A")}\n"
  expect outline("{twice}1. Why?{options}") fails Problem { at: 30, .. }
  expect shape("{twice}2. Why?{options}") == "A1 A2"
}

test "numbers still have to rise within a section" {
  paper = "Section A\n1. Why?{options}Section B\n1. Why?{options}1. Why?{options}"
  expect outline(paper) fails Problem { at: 60, .. }
}

test "numbered instructions aren't a section's questions" {
  rules = "1. Be quiet.\n2. Be quick.\n"
  top = each("", "Part I\n", "Section 0: Instructions\n", "Section A: Art\nSection B: Law\n")
  questions = "Section A\n{each("", "\n")}1. Why?{options}Section B\n2. Why?{options}"
  expect shape("{top}{rules}\n{questions}") == "A1 B2"
  number = each(1, 46)
  expect shape(
    "Section A\n{rules}\n2. Why?{options}45. Why?{options}Section B\n{rules}\n{number}. Why?"
  ) == "A2 45 B{number}"
}

test "the first section may have no options" {
  expect shape("Section A\n1. How many?\n2. How far?\n\nSection B\n\n1. Why?{options}") == "A1 2 B1"
}
