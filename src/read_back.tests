import ./helpers { moved }

const old_text =
  "1. Why?\n(A) x\n(B) yy\n(C) z\n(D) Both B and C\nAnswer: C\nOption C fits. B gives 5.\n"

const new_text =
  "1. Why?\n(A) z\n(B) yy\n(C) x\n(D) Both A and B\nAnswer: A\nOption A fits. B gives 5.\n"

fn check_new(text: Str) {
  check(old_text, text, [reader.read_paper(old_text).questions[0].with_answer_at(0)])
}

expect moved(old_text, 0) == new_text
expect check_new(new_text) succeeds

test "a slip in an option, an answer or a solution is caught" {
  (right, wrong) = each(
    ("(A) z", "(A) x"),
    ("Both A and B", "Both B and C"),
    ("Answer: A", "Answer: C"),
    ("Option A", "Option C"),
    ("Option A", "Option X"),
    ("B gives 5.", "Option D."),
    ("1. Why", "2. Why"),
    ("5.\n", "5.\nKey\n1. A\n"),
    ("5.\n", "5.\nKey\n1. B\n"),
    ("5.\n", "5.\n2. Why?\n(A) x\n(B) y\nAnswer: A"),
  )

  expect check_new(new_text.replace(right, wrong)) fails Problem { .. }
}

test "a letter may become unclear, since its option then stays" {
  paper = "1. Why?\n(a) x\n(b) y\n(c) z\nAnswer: c\nOptions b and c differ."
  expect moved(paper, 0) == "1. Why?\n(a) z\n(b) y\n(c) x\nAnswer: a\nOptions b and a differ."
}
