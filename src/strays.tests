import ./reader

const questions = "Q1. Why?\n(A) x\n(B) y\nAnswer: B\nQ2. Why?\n(A) x\n(B) y\nAnswer: A\n\n"

test "a key that wouldn't be rewritten is refused" {
  key = each("Answer Key: 1-B, 2-A", "At a glance\n1. B\n2. A", "Key\nPart One: 1-B, 2-A")
  expect reader.read_paper(questions + key) fails Problem { .. }
  expect reader.read_paper("Answer Key\n1-B, 2-A\n\n" + questions) fails Problem { at: 11, .. }
}

test "solutions that wouldn't be rewritten are refused" {
  expect reader.read_paper(questions + "How to do them\n1. Option A fails.\n2. So.") fails Problem {
    ..,
  }
}

test "matching lists, currents and steps aren't mistaken for them" {
  expect reader.read_paper(questions + each("1-A, 2-B", "I = 2 A", "1. Add.")).questions.size == 2
}

test "a remark in the key or in a heading, which wouldn't be rewritten, is refused" {
  ending =
    each("Answer Key\n1. B\nExplanation: Option B is right.\n2. A", "Solutions: Option A is right")

  expect reader.read_paper(questions + ending) fails Problem { .. }
}

test "a key in a grid, or with its letters joined to the numbers, is refused too" {
  key = each("Quick check\n| Q | 1 | 2 |\n|-|-|-|\n| Ans | B | A |", "Quick check: 1B 2A")
  expect reader.read_paper(questions + key) fails Problem { .. }
}
