import ./question_names { QuestionName }
import ./limits { Limits }
import ./reader
import ./revision

const questions = "Q1. Why?\n(A) x\n(B) y\nAnswer: B\nQ2. Why?\n(A) x\n(B) y\nAnswer: A\n\n"

test "a key that wouldn't be rewritten is refused" {
  key = each("Answer Key: 1-B, 2-A", "At a glance\n1. B\n2. A", "Key\nPart One: 1-B, 2-A")
  expect reader.read_paper(questions + key) fails Problem { .. }
  expect reader.read_paper("Answer Key\n1-B, 2-A\n\n" + questions) fails Problem { at: 11, .. }
}

test "solutions that wouldn't be rewritten are refused" {
  expect reader.read_paper(questions + "How to do them\n1. Option A fails.\n2. So.") fails Problem {
    ..,
  }
}

test "matching lists, currents and steps aren't mistaken for them" {
  expect reader.read_paper(questions + each("1-A, 2-B", "I = 2 A", "1. Add.")).questions.size == 2
}

test "a remark in the key or in a heading, which wouldn't be rewritten, is refused" {
  ending =
    each("Answer Key\n1. B 2. A\nExplanation: Option B is right.", "Solutions: Option A is right")

  expect reader.read_paper(questions + ending) fails Problem { .. }
}

test "a key in a grid, or with its letters joined to the numbers, is refused too" {
  key = each("Quick check\n| Q | 1 | 2 |\n|-|-|-|\n| Ans | B | A |", "Quick check: 1B 2A")
  expect reader.read_paper(questions + key) fails Problem { .. }
}

const all_answered_c = """
  1. Why?
  (A) w  (B) x  (C) y  (D) z
  Answer: C
  2. Why?
  (A) w  (B) x  (C) y  (D) z
  Answer: C
  3. Why?
  (A) w  (B) x  (C) y  (D) z
  Answer: C

  """

// Returns whether the last question's answer moves, and the text at the ending's # stays as it is.
fn leaves_behind(ending: Str, text: Str) -> Bool {
  paper = all_answered_c + ending.replace("#", text)
  fixed = [1, 2].map(number => QuestionName { number })
  revised = revision.revise(paper, Limits { max_run: 1, tolerance: 0 }, fixed) catch _ {
    return false
  }

  revised.after[2].answer != 2 and revised.text.contains(text)
}

table Remark | text: Str {
  cited      | "Option C is right"
  explained  | "Explanation: so it's (c)."
  verdict    | "C is right"
  bare       | "Clearly C."
  part       | "Part of C fits"
  position   | "The third option fits"
  letters    | "Physics C C C"
}

test "no remark among the answers is left behind by a move" {
  remark = each(Remark.all).text
  ending = each(
    "Answer Key\n#\n3. C",
    "Answer Key\n3. C\n#",
    "Answer Key\nSection A: #\n3. C",
    "Answer Key: #\n3. C",
    "Solutions - #\n3. So.",
    "Solutions\n#\n3. So.",
  )

  expect not leaves_behind(ending, remark)
}

test "no second key is left behind by a move" {
  (between, gap) = (each("", " ", "-", ". ", ") ", ": "), each(" ", ", ", " | ", "\n", "\t"))
  numbers: List<Text> = each(["1", "2", "3"], ["Q1", "Q2", "Q3"])
  listed = numbers.map(number => "{number}{between}C").join(gap)
  grid = "No.\t{numbers.join("\t")}\nAns.\tC\tC\tC"
  expect not leaves_behind("Solutions\n1. So.\n\nQuick check:\n  #", each(listed, grid))
}

test "a title with a letter holds nothing back" {
  title = each("Section A", "Set-B", "Batch C (Physics)", "Part A answers", "Paper I", "Class X")
  expect leaves_behind(each("Answer Key\n#\n3. C", "Answer Key (#)\n3. C"), title)
}

test "temperatures aren't mistaken for a key" {
  options = "(A) w  (B) x  (C) y  (D) z\nAnswer: C\n"
  paper = "25. Is it a gas at 27 °C?\n{options}27. What's its pH at 25 °C?\n{options}"
  expect reader.read_paper(paper).questions.size == 2
}

test "quantities never get a paper refused, whatever its answers are" {
  unit = each(" °C", "°C", " ºC", " C", " A", "A")
  wording =
    each("Is it safe at #?", "It comes to #.", "Total = #", "So it's # or less.", "Try 2 °C and #")
  answer = if unit.ends_with("A") { "A" } else { "C" }
  var paper = ""
  for number in 1..=3 {
    line = wording.replace("#", "{number}{unit}")
    paper.add("{number}. {line}\n(A) w  (B) x  (C) y  (D) z\nAnswer: {answer}\n{line}\n")
  }

  expect reader.read_paper(paper).questions.size == 3
}
