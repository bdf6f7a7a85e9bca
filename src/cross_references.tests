import ./excerpt { whole }
import ./helpers { possible_in_each }

const options = "\n(A) x\n(B) y\n(C) z\n"

fn named(text: Str) -> List<Int> {
  all = Roster { numbers: [[1, 2, 3, 5, 7]] }
  other_questions_named(whole(text), Id { series: 0, number: 5 }, all).map(id => id.number)
}

// Returns the letters that each of two questions may have, when both are answered C.
fn possible(solutions: Str, second_stem: Str = "Why?") -> Text {
  text = "1. Why?{options}2. {second_stem}{options}Key\n1. C 2. C\nSolutions\n{solutions}"
  possible_in_each(text).join(" ")
}

test "each way of naming another question" {
  expect named(each("See Q3.", "as in Q. 3", "question no. 3", "the previous problem")) == [3]
  expect named("Questions 1-2 and 7") == [1, 2, 7]
  expect named("the next question") == [7]
  expect named(each("This question has 3 parts", "Q5", "Q99", "problems 3-1")).is_empty()
}

test "a letter beside another question's number stays in place in both" {
  expect possible("2. Option B of Q1 is similar.") == "AC AC"
  expect possible("", second_stem: "What does option A of the previous question do?") == "BC BC"
  expect possible("2. See the first option in Q1.") == "C C"
}

test "a noun's letter may be another question's, unless the stem uses it" {
  solution = "2. As in Q1, statement B fails."
  expect possible(solution) == "AC AC"
  expect possible(solution, second_stem: "Is statement B true?") == "ABC ABC"
}

test "naming another question isn't enough" {
  expect possible("2. (C) As in Q1.\nAnswer: C") == "ABC ABC"
}

test "a question may be named by an ordinal, or as in \"Que. 1\"" {
  expect possible(each("2. Option B of Que. 1 fails.", "2. See option B of the first question."))
    == "AC AC"
}

test "however another question is named, its letters stay in both" {
  name = each(
    "Que. 1",
    "Qn 1",
    "Q.No. 1",
    "Qno 1",
    "soln 1",
    "item 1",
    "the first question",
    "the 1st problem",
  )
  expect possible("2. Option B of {name} is similar.") == "AC AC"
}
