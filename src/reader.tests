import ./excerpt { Problem }
import ./question { Question }

const options = "\n(A) x\n(B) y\n(C) z\n"

fn only_question(text: Str) -> Question {
  paper = read_paper(text)
  expect paper.questions.size == 1
  paper.questions[0]
}

test "the answer may be in the key, under the question or in the solution" {
  ending = each("Answers\n1. B", "Answer: B", "Solutions\n1. (B) So.", "Solutions\n1. So.\nAns. B")
  asked = only_question("1. Why?{options}{ending}")
  expect asked.answer == 1 and asked.options.size == 3 and asked.possible_answers() == [0, 1, 2]
}

test "every statement of the answer is found" {
  asked = only_question("1. Why?{options}Ans: B\nKey\n1. B\nSolutions\n1. (B) So.\nAnswer: B")
  expect asked.answer_letters.size == 4
}

test "a solution may open with a wrong option" {
  asked = only_question("1. Why?{options}Key\n1. B\nSolutions\n1. (A) Too small.")
  expect asked.answer == 1 and asked.answer_letters.size == 1
}

test "a paper that contradicts itself is refused" {
  ending = each("Answer: A\nKey\n1. B", "Key\n1. D", "Key\n1. A 2. A", "Solutions\n2. So.")
  expect read_paper("1. Why?{options}{ending}") fails Problem { .. }
}

test "other kinds of question are left out" {
  paper = read_paper("1. Why?{options}2. Why?{options}3. How many?\nKey\n2. A, B\n3. 42")
  expect paper.questions.is_empty()
  expect paper.omitted.map(each => each.omission) == [:no_answer, :no_single_answer, :no_options]
}

test "a question is fixed by a mark anywhere in it" {
  expect only_question("1. [Fixed] Why?{options}Answer: B").is_fixed
  expect only_question("1. Why?{options}Answer: B [fixed]").is_fixed
  expect not only_question("1. Is it fixed?{options}Answer: B").is_fixed
}

test "a heading or directions after the options aren't part of them" {
  next = each("## Physics", "---", "\n    SECTION II", "\nDirections: choose\n(A) p\n(B) q")
  asked = only_question("1. Why?{options}{next}\nKey\n1. B")
  expect asked.options.size == 3 and asked.options.all(option => option.pin is none)
}

test "a question whose layout is unclear stays as it is" {
  expect only_question("1. Why?{options}more\nKey\n1. B").possible_answers() == [1]
}

test "a tag after the last option stays at the end" {
  tag = each("[NEET 2019]", "(2 marks)", "(AIPMT 2008)", "[Easy]")
  expect only_question("1. Why?\n(A) x\n(B) y\n(C) z {tag}\nAnswer: B").possible_answers() == [0, 1]
}

test "an answer's letter stays if it may be a species' initial" {
  paper = "1. Why?{options}Key\n1. C\nSolutions\n1. "
  expect only_question(paper + "C. tetani causes it.").possible_answers() == [2]
  expect only_question("1. Why?\n(A) ice\n(B) steam\nAnswer: B. steam").possible_answers() == [0, 1]
}

test "a mark that Markdown has escaped, or one on the line above, fixes its question too" {
  expect only_question("1. \\[fixed\\] Why?{options}Answer: B").is_fixed
  expect only_question("[fixed]\n1. Why?{options}Answer: B").is_fixed
}

test "wherever a question's mark is, and however it's set, the question is fixed" {
  mark =
    each("[fixed]", "\\[FIXED\\]", "[ Fixed ]", "[**fixed**]", "**[fixed]**", "<!-- [fixed] -->")
  asked = each(
    "@\n2. Why?{options}Answer: B",
    "\n@\n\n2. Why?{options}Answer: B",
    "2. @ Why?{options}Answer: B",
    "2. Why?\n@{options}Answer: B",
    "2. Why?{options}Answer: B\n@",
  )

  earlier = each("", "Test 4\n", "1. Why?{options}Answer: B\n")
  found = read_paper("{earlier}{asked.replace("@", mark)}\n\n3. Why?{options}Answer: B").questions
  expect found[found.size - 2].is_fixed and not found[found.size - 1].is_fixed
}
