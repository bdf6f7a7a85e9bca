import ./helpers { possible_in_each }
import ./reader
import ./writer

const options = "\n(A) x\n(B) y\n(C) z\n"

// Returns the letters that each of two questions may have, when both are answered C.
fn possible(solutions: Str) -> Text {
  possible_in_each("1. Why?{options}2. Why?{options}Key\n1. C 2. C\nSolutions\n{solutions}")
    .join(" ")
}

test "a solution that's numbered unlike the rest keeps both questions as they are" {
  expect possible(each("Q1. So.\n2. Option B fails.", "1. So.\n[2] Option B fails.")) == "C C"
  expect possible("Q1. Steps:\n1. Add.\n2. Halve.\nQ2. So.") == "ABC ABC"
}

test "answers that share a line under \"Solutions\" aren't taken for one solution" {
  text = "1. Why?{options}2. Why?{options}Answers and Solutions\n1. (C)  2. (C)"
  expect reader.read_paper(text).questions[0].possible_answers() == [2]
}

test "a question that wasn't found isn't taken for a solution" {
  text = "1. Why?{options}Answer: C\n\n2 Why?{options}Answer: C"
  expect reader.read_paper(text).questions[0].possible_answers() == [2]
}

test "a number in a solution's working holds nothing back" {
  expect possible(each("1. So x = 2. Hence (C).", "1. It is 2. Use (2).")) == "ABC ABC"
}

// Returns the paper after each move that its question at this position may make.
fn after_each_move(paper: Str, at: Size) -> List<Text> {
  before = reader.read_paper(paper).questions
  asked = before.get(at) else return []
  asked.possible_answers().map(to => {
    var after = copy before
    after[at] = asked.with_answer_at(to)
    writer.rewrite(paper, before, after) catch _ { panic("the move wasn't read back") }
  })
}

test "however a later question starts, moving the one before it leaves it alone" {
  start = each("2 ", "(2) ", "[2] ", "2 - ", "   2. ", "\u{c}2. ", "No. 2 ", "OR\n", "**OR**\n")
  later = "{start}Why?{options}{each("Answer: C", "")}"
  for saved in after_each_move("1. Why?{options}Answer: C\n{each("", "So.\n", "\n")}{later}", 0) {
    expect saved.ends_with(later)
  }
}

test "however solutions run together, none changes or goes stale by another's move" {
  text = each("(C) It floats.", "Option C fits.", "So. Hence (C).")
  (gap, mark) = (each("  ", " ", ", ", "\t", " | "), each(". ", ") ", "-", ": "))
  others = each(
    "{gap}2{mark}{text}{gap}3{mark}{text}",
    "\n2, 3{mark}{text}",
    "\n2 & 3{mark}{text}",
    "\n2-3{mark}{text}",
  )

  questions = [1, 2, 3].map(number => "{number}. Why?{options}Answer: C\n").join("")
  paper = "{questions}Solutions\n1. {text}{others}"
  for saved in after_each_move(paper, 0) { expect saved.ends_with(others) }
  expect after_each_move(paper, each(1, 2)) == [paper]
}
