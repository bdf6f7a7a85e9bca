import ./excerpt { whole }
import ./helpers { possible_in_each }
import ./reader
import ./writer

const options = "\n(A) x\n(B) y\n(C) z\n"

fn named(text: Str) -> List<Int> {
  all = Roster { numbers: [[1, 2, 3, 5, 7]] }
  other_questions_named(whole(text), Id { series: 0, number: 5 }, all).map(id => id.number)
}

// Returns the letters that each of two questions may have, when both are answered C.
fn possible(solutions: Str, second_stem: Str = "Why?") -> Text {
  text = "1. Why?{options}2. {second_stem}{options}Key\n1. C 2. C\nSolutions\n{solutions}"
  possible_in_each(text).join(" ")
}

test "each way of naming another question" {
  expect named(each("See Q3.", "as in Q. 3", "question no. 3", "the previous problem")) == [3]
  expect named("Questions 1-2 and 7") == [1, 2, 7]
  expect named("the next question") == [7]
  expect named(each("This question has 3 parts", "Q5", "Q99", "problems 3-1")).is_empty()
}

test "a letter beside another question's number stays in place in both" {
  expect possible("2. Option B of Q1 is similar.") == "AC AC"
  expect possible("", second_stem: "What does option A of the previous question do?") == "BC BC"
  expect possible("2. See the first option in Q1.") == "C C"
}

test "a noun's letter may be another question's, unless the stem uses it" {
  solution = "2. As in Q1, statement B fails."
  expect possible(solution) == "AC AC"
  expect possible(solution, second_stem: "Is statement B true?") == "ABC ABC"
}

test "naming another question isn't enough" {
  expect possible("2. (C) As in Q1.\nAnswer: C") == "ABC ABC"
}

test "a solution that's numbered unlike the rest keeps both questions as they are" {
  expect possible(each("Q1. So.\n2. Option B fails.", "1. So.\n[2] Option B fails.")) == "C C"
  expect possible("Q1. Steps:\n1. Add.\n2. Halve.\nQ2. So.") == "ABC ABC"
}

test "answers that share a line under \"Solutions\" aren't taken for one solution" {
  text = "1. Why?{options}2. Why?{options}Answers and Solutions\n1. (C)  2. (C)"
  expect reader.read_paper(text).questions[0].possible_answers() == [2]
}

test "a question that wasn't found isn't taken for a solution" {
  text = "1. Why?{options}Answer: C\n\n2 Why?{options}Answer: C"
  expect reader.read_paper(text).questions[0].possible_answers() == [2]
}

// Returns the paper after each move that its question at this position may make.
fn after_each_move(paper: Str, at: Size) -> List<Text> {
  before = reader.read_paper(paper).questions
  asked = before.get(at) else return []
  asked.possible_answers().map(to => {
    var after = copy before
    after[at] = asked.with_answer_at(to)
    writer.rewrite(paper, before, after) catch _ { panic("the move wasn't read back") }
  })
}

test "however a later question starts, moving the one before it leaves it alone" {
  start = each("2 ", "(2) ", "[2] ", "2 - ", "   2. ", "\u{c}2. ", "No. 2 ", "OR\n", "**OR**\n")
  later = "{start}Why?{options}{each("Answer: C", "")}"
  for saved in after_each_move("1. Why?{options}Answer: C\n{each("", "So.\n", "\n")}{later}", 0) {
    expect saved.ends_with(later)
  }
}

test "however solutions run together, none changes or goes stale by another's move" {
  text = each("(C) It floats.", "Option C fits.", "So. Hence (C).")
  (gap, mark) = (each("  ", " ", ", ", "\t", " | "), each(". ", ") ", "-", ": "))
  others = each(
    "{gap}2{mark}{text}{gap}3{mark}{text}",
    "\n2, 3{mark}{text}",
    "\n2 & 3{mark}{text}",
    "\n2-3{mark}{text}",
  )

  questions = [1, 2, 3].map(number => "{number}. Why?{options}Answer: C\n").join("")
  paper = "{questions}Solutions\n1. {text}{others}"
  for saved in after_each_move(paper, 0) { expect saved.ends_with(others) }
  expect after_each_move(paper, each(1, 2)) == [paper]
}

test "a number in a solution's working holds nothing back" {
  expect possible(each("1. So x = 2. Hence (C).", "1. It is 2. Use (2).")) == "ABC ABC"
}

test "a question may be named by an ordinal, or as in \"Que. 1\"" {
  expect possible(each("2. Option B of Que. 1 fails.", "2. See option B of the first question."))
    == "AC AC"
}

test "however another question is named, its letters stay in both" {
  name = each(
    "Que. 1",
    "Qn 1",
    "Q.No. 1",
    "Qno 1",
    "soln 1",
    "item 1",
    "the first question",
    "the 1st problem",
  )
  expect possible("2. Option B of {name} is similar.") == "AC AC"
}
