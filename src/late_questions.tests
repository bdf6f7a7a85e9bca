import ./helpers { expect_refused_under }
import ./reader

const options = "\n(A) Wood\n(B) Glass\n(C) Iron\n"
const questions = "1. Why?{options}2. Which conducts?{options}3. Why?{options}"
const key = "Answer Key\n1. C\n2. C\n3. C\n"

// The @ in the ending marks the line that the refusal has to give.
fn expect_refused(ending: Str, above: Str = questions) {
  marked = (above + ending).replace("\n", each("\n", "\r\n"))
  (before, rest) = marked.cut('@')
  expect_refused_under(before, rest else panic("no line is marked"))
}

fn counted(ending: Str) -> Int { reader.read_paper(questions + ending).questions.size }

test "a question after the key is refused, however the key is written" {
  written = each(key, "Key\n1-C, 2-C, 3-C\n", "Key\nQ1. (C) So.\n2 C\n3 C\n1. Add them\n", "Key\n")
  heading = each("", "\nSection B\n", "\n## Test 2\n\n", "Test 2\n")
  asked = each("1. Which is it?", "1. The unit is", "1. Happy", "4. Find 2 x", "1. x = ?")
  expect_refused("{written}{heading}@{asked}{options}2. Why?{options}{each("", key)}")
}

test "a question after the key is refused however it's numbered and laid out" {
  start = each("1.", "1)", "**1.**", "### 1.", "Q1", "  Question 1:")
  rest = each(
    " The unit is\nthe{options}Answer: C",
    "\nPick one.\n\na. x\nb. y",
    " Pick one.\n(a) x  (b) y",
    " Pick one.\n   1. This\n   2. That{options}",
  )

  expect_refused("{key}\n@{start}{rest}")
  expect_refused("{key}\n@Q1. Pick one.\n1. This\n2. That{options}")
}

test "a question after the key with a question mark is refused in looser layouts too" {
  start = each("    1.", "(1)", "1", "Q-1", "No. 1")
  expect_refused("{key}@{start} Which?{each(options, "\n\n- (A) x (B) y", " (a) x (b) y")}")
}

test "the line is that of the first question with options" {
  expect_refused("{key}\n1. How many?\nAnswer: 4\n\n@2. The unit is{options}3. Which?{options}")
}

test "a question among the entries is refused" {
  expect_refused("Key\n1. C\n{each("@1. Which?", "\nTry this.\n@1. The unit is")}{options}2. C")
  expect_refused("{key}@1. The unit is{options}1. C")
}

test "a second paper with the same sections is refused" {
  sections = "Section A\n{questions}Section B\n{questions}"
  expect_refused(
    "Key\nSection A\n1. C\nSection B\n1. C\n\nSection A\n@1. Pick 2{options}",
    sections,
  )
}

const walk = "\n(A) It's dry.\n(B) It's brittle.\n"

test "a solution may go through its options" {
  entry = each("3. C", "3. (C) Why not the others?", "Q3: C - Iron", "3 C", "3. C\n1. Add\n3-C")
  expect counted("Key\n1. C\n2. C\n\n{entry}{walk}") == 3
  expect counted("Key\n1. C\n2. C\n\n3. {each("A, C", "(A) and (C)", "bonus", "2.5")}{walk}") == 2
}

test "working stays working" {
  working = each(
    "3. Add them\nHence (C).",
    "3. Add them\n(A) and (B) fail.",
    "3. Is it so?\nNo.\n(A) is 5.",
    "3. Add them\n(A) is wrong.\n(B) is too small.",
    "3. Add them\n(C) is right.\n(A) is too big.\n(B) is too small.",
    "= 1 m/s\n3. Add them\n(A) Wood doesn't.\n(B) glass: no\n(C) **Iron** does.",
    "3. Add them\nExplanation:{walk}",
    "  3. Add them{walk}",
  )

  expect counted("{key}{each("", "\n")}{working}") == 3
  expect counted("{key}Solutions\nQ3. So.\n{working}") == 3
  expect counted("Key\n1. C\n2. C\n1. Find them\n3. Add them{walk}\n3. C") == 3
}

test "a question isn't working just because some of its options start like the one above" {
  list =
    each("(A) Wood ash\n(B) Tin foil", "(A) Wood ash\n(B) Glass", "(A) Woody bark\n(B) Glassy rock")
  expect_refused("{key}@1. The softest is\n{list}")
}

test "a question after the solutions is refused, however they're numbered" {
  solutions = each("1. So.\n3. So.\n", "Q1. So.\nQ2. So.\n", "Sol. 1 (C)\n")
  asked = each("1. Which is it?", "1. The unit is", "4. The unit is")
  expect_refused(
    "{each(key, "")}Solutions\n{solutions}\nTest 2\n@{asked}{options}5. Why?{options}{each("", key)}"
  )
}

test "a question that could pass for a solution, or is above the first one, is refused" {
  expect_refused("{key}Solutions\n{each("", "1. So.\n")}@2. Which is a metal?{options}")
  expect_refused("{key}Solutions\n@1. The unit is{options}Sol. 1 So.")
}

test "a further section after the solutions is refused, with a key of its own" {
  sections = "Section A\n{questions}Section B\n{questions}"
  ending = "Solutions\nSection B\n{each("1.", "Sol. 1")} (C)\n\nSection C\n@1. The unit is{options}"
  expect_refused("{ending}Key\nSection C\n1. C", sections)
}

test "a numbered solution may go through its options, or repeat its question" {
  solution = each(
    "2. Take each in turn.{walk}",
    "2.{walk}",
    "2. (C) Why not the others?{walk}",
    "2. Iron does.\nWhy not the others?{walk}",
    "2. Which conducts?{options}Answer: C",
    "2. What lets a current through?\n(A) Wood doesn't.\n(B) Glass doesn't.",
    "Q1. Steps:\n1. Add.\n2. Halve.{walk}Q2. Take each in turn.{walk}",
  )

  expect counted("{key}Solutions\n{solution}") == 3
}

test "each section's solution may repeat its own question" {
  paper = "Section A\n1. Why?{options}Section B\n1. Which conducts?{options}"
  ending = "Solutions\nSection B\n1. Which conducts?{options}Answer: C"
  expect reader.read_paper(paper + ending).questions.size == 1
  expect_refused(ending.replace("B\n1.", "A\n@1."), paper)
}
