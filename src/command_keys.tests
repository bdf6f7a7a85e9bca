// Runs the command on keys that have solutions in them, and on keys that it has to refuse.
import server/scenarios { CommandResult, read_file, run_command }
import ./main { refusal, with_paper }
import ./papers {
  conducts, floats, iron_at_b, iron_at_c, is_a_gas, moved_from_c_to_b, paper_with_key, unanswered,
}

const first_test = unanswered([
  "Which conducts?|Wood|Glass|Iron|Rubber|C",
  "Which is a vector?|Mass|Time|Force|Speed|C",
  "Which is a lens?|Prism|Slab|Convex|Mirror|C",
  "Which is a fluid?|Ice|Rock|Air|Steel|C",
  "Which floats?|Iron|Lead|Cork|Gold|C",
])

const second_test = unanswered([
  "Which is a metal?|Neon|Sulphur|Zinc|Carbon|C",
  "Which is an acid?|Soap|Lime|Vinegar|Soda|C",
  "Which is a gas?|Salt|Sand|Argon|Wax|C",
  "Which is an alloy?|Tin|Lead|Brass|Zinc|C",
  "Which is a base?|Lemon|Curd|Lime|Vinegar|C",
])

fn explained(second: Str, entry: Str) -> Text {
  unanswered([floats, second, is_a_gas])
    + "Answers and Explanations\n1. C - Cork is light.\n2. {entry}\n3. C - Argon is a gas.\n"
}

fn expect_key_rewritten(before: Str, after: Str) {
  with_paper(paper_with_key(iron_at_c, before), () => {
    expect run_command("--max-run 1 paper") == CommandResult { stdout: moved_from_c_to_b }
    expect read_file("paper") == paper_with_key(iron_at_b, after)
  })
}

test "an explanation under an entry in the key is rewritten" with scenarios {
  expect_key_rewritten(
    "1. C\n2. C\nExplanation: Option C is right, and option B is wrong.\n3. A",
    "1. C\n2. B\nExplanation: Option B is right, and option C is wrong.\n3. A",
  )
}

test "an explanation on an entry's own line is rewritten" with scenarios {
  expect_key_rewritten(
    "1. C - The sky is blue.\n2. (C) Iron has free electrons, unlike option B.\n3. A",
    "1. C - The sky is blue.\n2. (B) Iron has free electrons, unlike option C.\n3. A",
  )
}

test "working that reads like another question's answer holds nothing back" with scenarios {
  expect_key_rewritten(
    "1. C\n2. C\nv = u + at\n= 3 m/s\nHence (C).\n3. A",
    "1. C\n2. B\nv = u + at\n= 3 m/s\nHence (B).\n3. A",
  )
}

test "an entry under \"Answers and Explanations\" gives its answer" with scenarios {
  with_paper(explained(conducts, "C - Iron is a metal, unlike option A."), () => {
    stdout = """
      Before: A 0, B 0, C 3, D 0; longest run 3
      After:  A 1, B 0, C 2, D 0; longest run 1
      Question 2: C -> A
      Reordered 1 question. The paper is now within the limits.

      """
    expect run_command("--max-run 1 --set 2=A paper") == CommandResult { stdout }
    expect read_file("paper") == explained(
      "Which conducts?|Iron|Glass|Wood|Rubber|A",
      "A - Iron is a metal, unlike option C.",
    )
  })
}

test "an explanation under several entries is refused, with its line" with scenarios {
  text = paper_with_key(iron_at_c, "1-C, 2-C, 3-A\nExplanation: Option C is right.")
  with_paper(text, () => {
    expect run_command("--max-run 1 paper") == refusal(
      "line 21: this may speak of an option, but isn't part of any solution. "
        + "Put it under \"Solutions\", after its question's number"
    )
    expect read_file("paper") == text
  })
}

test "a key in blocks is refused, with its line" with scenarios {
  (key, line) = each(
    ("Answer Key\n1-3: C C C", 20),
    ("Answer Key\n1-3: CCC", 20),
    ("Answer Key\n1-3: C, C, C", 20),
    ("Answer Key: CCC", 19),
    ("Answer Key\nCCC", 20),
  )

  solutions = "Solutions\n1. (C) Cork is light.\n2. (C) Iron is a metal.\n3. (C) Argon is a gas.\n"
  text = "{unanswered([floats, conducts, is_a_gas])}{key}\n\n{solutions}"
  with_paper(text, () => {
    expect run_command("--max-run 1 paper") == refusal(
      "line {line}: this looks like a key in blocks. Give each answer its own number, as in \"7. C\""
    )
    expect read_file("paper") == text
  })
}

test "a question after the key is refused, with its line" with scenarios {
  key = "Answer Key\n1. C\n2. C\n3. C\n4. C\n5. C\n"
  text = each(
    "Section A\n{first_test}{key}\nSection B\n{second_test}{key}",
    "Test 1\n{first_test}{key}\nTest 2\n{second_test}",
  )

  with_paper(text, () => {
    expect run_command(each("paper", "paper --by-section")) == refusal(
      "line 40: this is a question with options, after the start of the key. "
        + "Put all the questions before the key, or indent this line if it's working"
    )
    expect read_file("paper") == text
  })
}

test "a move that would make working read as a question is refused, with its line" with scenarios {
  text = paper_with_key(iron_at_c, "1. C\n3. A\n2. C\n1. Add them\n(A) is too big.\n(C) fits.")
  with_paper(text, () => {
    expect run_command("--max-run 1 paper") == refusal(
      "line 23: a question wouldn't read the same after its options moved. Mark it [fixed]"
    )
    expect read_file("paper") == text
  })
}
