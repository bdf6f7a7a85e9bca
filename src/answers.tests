import ./excerpt { whole }
import ./letters { letter }

fn shown(answer: Answer?) -> Text {
  match answer {
    some(:letter(mention)) => "{letter(mention.place)}"
    some(:other) => "other"
    none => "none"
  }
}

fn key(line: Str) -> Text {
  read_key_line(whole(line)).map(entry => "{entry.number}:{shown(entry.answer)}").join(" ")
}

fn stated(line: Str) -> Text {
  rest = after_answer_marker(whole(line)) else return "no marker"
  shown(leading_answer(rest))
}

test "each way of writing a key" {
  line =
    each("1. C 2. A", "1-c,2-a", "| Q1 | (C) | Q2 | (A) |", "Q.1 **C**; Q 2: option A", "1.C 2.A")
  expect key(line) == "1:C 2:A"
  expect key(each("", "---", "| Question | Answer |", "Physics", "Section B", "Part 2")) == ""
}

test "a key may have numbers, words and several letters" {
  expect key("1. 2.5 m/s  2. A, C  3. bonus  4. B  5. 12  6. D")
    == "1:other 2:other 3:other 4:B 5:other 6:D"
}

test "a key that isn't understood is refused" {
  expect key(each("1. C since A fails", "C B D A", "1. C 2.", "1C 2A")) fails Problem { .. }
}

test "each way of stating an answer" {
  line = each(
    "Answer: C",
    "**Answer:** (c) Paris",
    "Ans. C",
    "Ans (c)",
    "ans. c",
    "  Correct option - C.",
    "Answer: Option C, a catalyst",
    "Answer: C (Paris)",
    "Answer: C. P and Q",
    "Answer: C. K.",
  )

  expect stated(line) == "C"
}

test "what isn't a single letter" {
  expect stated(each("Answer: A, C", "Ans. (a) and (c)", "Answer: A/C")) == "other"
  expect stated(each("Answer: 42", "Answer: A ball", "Answer: B = 5 T", "Answer: C-14")) == "none"
  expect stated(each("Answer the following", "answer. A ball", "Answer (B) is wrong"))
    == "no marker"
}

test "a solution's marker is told from a sentence" {
  expect after_solution_marker(whole(each("Solution: x", "Sol. x", "### Solution"))) is not none
  expect after_solution_marker(whole(each("Solution A is red", "solution. It is"))) is none
}

test "a solution may open with its answer" {
  expect opening_letter(whole(each(" (C) Ice floats", " C. Ice", " c", "(c) v = u")))?.place == 2
  expect opening_letter(whole(each("(A) is wrong", "C lies on it", "A, B and C"))) is none
}

test "an initial isn't an answer" {
  expect stated(each("Answer: D.C. motor", "Answer: B. R. Ambedkar")) == "none"
  expect opening_letter(whole(" C. V. Raman found it.")) is none
}
