// Runs the command on papers with sections.
import server/scenarios { CommandResult, read_file, run_command }
import ./main { refusal, with_paper }
import ./papers {
  conducts, fixed_at_a, fixed_at_c, floats, iron_at_b, iron_at_c, is_a_gas, paper_of, paper_with,
  unanswered,
}

// Two sections that each number from 1. Only `physics`, which opens the second, may move.
fn art_and_physics(physics: Str, ending: Str) -> Text {
  "Section A: Art\n\n{unanswered([fixed_at_a, fixed_at_c])}"
    + "Section B: Physics\n\n{unanswered([physics, fixed_at_a])}{ending}"
}

fn key_and_solutions(right: Str, wrong: Str) -> Text {
  "Answer Key\nSection A\n1. A\n2. C\nSection B\n1. {right}\n2. A\n\n"
    + "Solutions\nSection A: Art\n1. Option A is right, and option C is wrong.\n\n"
    + "Section B: Physics\n1. Option {right} is right, and option {wrong} is wrong.\n"
}

// Its numbers rise throughout.
fn physics_and_chemistry(third: Str, eighth: Str, key: Str) -> Text {
  questions = unanswered([
    fixed_at_a,
    fixed_at_a,
    third,
    fixed_at_a,
    fixed_at_a,
    fixed_at_a,
    fixed_at_a,
    eighth,
  ])
  "## PART I (Physics)\n\n{questions.replace("5. ", "## PART II (Chemistry)\n\n5. ")}## Answer Key\n{key}\n"
}

fn three_sections(second: Str) -> Text {
  "SECTION-A\n\n{paper_of([fixed_at_c, second, fixed_at_a])}"
    + "SECTION-B\n\n{paper_of([fixed_at_c, iron_at_c, fixed_at_a])}"
    + "SECTION-C\n\n1. How many legs has a cat?\nAnswer: 4\n"
}

fn across_sections(second: Str, answer: Str) -> Text {
  questions = unanswered([floats, second, is_a_gas]).replace("3. [", "Section B\n\n3. [")
  "Section A\n\n{questions}Answer Key\n1. C\n2. {answer}\n3. C\n"
}

test "a paper whose numbers start again is balanced as a whole" with scenarios {
  with_paper(art_and_physics(iron_at_c, key_and_solutions("C", "B")), () => {
    stdout = """
      Before: A 2, B 0, C 2, D 0; longest run 2
      After:  A 2, B 1, C 1, D 0; longest run 1
      Section B, question 1: C -> B
      Reordered 1 question. The paper is now within the limits.

      """
    expect run_command("--max-run 1 paper") == CommandResult { stdout }
    expect read_file("paper") == art_and_physics(iron_at_b, key_and_solutions("B", "C"))
  })
}

test "a question that isn't counted is named by its section too" with scenarios {
  with_paper("PART i\n1. How many?\n\nPART ii\n{paper_with("CA")}", () => {
    expect run_command("--fixed 1 paper").stderr.ends_with("as in I:1\n")
    expect run_command("--fixed 2,i:1 paper").stdout
      .contains("\nPart I, question 1 isn't counted: no lettered options were found\n")
  })
}

test "a key with no headings is refused when the numbers start again" with scenarios {
  text = art_and_physics(iron_at_c, "Answer Key\n1. A\n2. C\n1. C\n2. A\n")
  with_paper(text, () => {
    expect run_command("--max-run 1 paper")
      == refusal("line 30: this is under no section's heading, and the paper's numbers start again")
    expect read_file("paper") == text
  })
}

test "directions for question 2 hold only their own section's" with scenarios {
  opening = "Section A\n\nDirections for question 2: Mark (C) if none fits.\n\n"
    + "{paper_of([fixed_at_c, iron_at_c, fixed_at_a])}Section B\n\n"
  with_paper(opening + paper_of([fixed_at_c, iron_at_c, fixed_at_a]), () => {
    stdout = """
      Before: A 2, B 0, C 4, D 0; longest run 2
      After:  A 2, B 1, C 3, D 0; longest run 2
      Section B, question 2: C -> B
      Section A, question 1 is held back: it's fixed
      Section A, question 2 is held back: directions or a passage may speak of option C (line 3)
      Section A, question 3 is held back: it's fixed
      Section B, question 1 is held back: it's fixed
      Section B, question 3 is held back: it's fixed
      Reordered 1 question, but the paper is still outside the limits.

      """
    expect run_command("--max-run 1 paper") == CommandResult { exit_code: 1, stdout }
    expect read_file("paper") == opening + paper_of([fixed_at_c, iron_at_b, fixed_at_a])
  })
}

test "the heading \"Section B\" doesn't hold option B above it" with scenarios {
  with_paper(across_sections(conducts, "C"), () => {
    stdout = """
      Before: A 0, B 0, C 3, D 0; longest run 3
      After:  A 0, B 1, C 2, D 0; longest run 1
      Question 2: C -> B
      Reordered 1 question. The paper is now within the limits.

      """
    expect run_command("--max-run 1 --set 2=B paper") == CommandResult { stdout }
    expect read_file("paper") == across_sections("Which conducts?|Wood|Iron|Glass|Rubber|B", "B")
  })
}

test "--fixed may name a question by its section" with scenarios {
  text = "Section A\n\n" + paper_with("CCC").replace("3. Why", "\nPart ii: Optics\n\n3. Why")
  with_paper(text, () => {
    stdout = """
      Before: A 0, B 0, C 3, D 0; longest run 3
      Question 1 is held back: it's fixed
      Question 2 is held back: it's fixed
      Question 3 is held back: it's fixed
      The paper is outside the limits, and no move was found that helps.

      """
    expect run_command("paper --fixed a:1,2 --fixed II:3") == CommandResult { exit_code: 1, stdout }
    expect run_command("paper --fixed B:1")
      == refusal("--fixed names section B, which isn't in the paper")
    expect run_command("paper --fixed A:3")
      == refusal("--fixed names question 3, which isn't in section A")
    expect run_command("paper --fixed {each("A:", ":1", "A:1:1")}")
      == refusal("--fixed takes numbers, such as 3,7 or B:2")
    expect read_file("paper") == text
  })
}

test "--fixed has to say which section's question it means" with scenarios {
  text = art_and_physics(iron_at_c, key_and_solutions("C", "B"))
  with_paper(text, () => {
    expect run_command("--fixed 2 paper")
      == refusal("--fixed names question 2, which several sections have. Say which, as in A:2")
    expect run_command("--max-run 1 --fixed b:1 paper").stdout
      .contains("\nSection B, question 1 is held back: it's fixed\n")
    expect read_file("paper") == text
    expect run_command("--max-run 1 --fixed a:1 paper").exit_code == 0
  })
}

test "--by-section doesn't carry a run over into the next section" with scenarios {
  text = art_and_physics(iron_at_c, key_and_solutions("C", "B"))
  with_paper(text, () => {
    stdout = """
      Section A
      Before: A 1, B 0, C 1, D 0; longest run 1
      Section B
      Before: A 1, B 0, C 1, D 0; longest run 1
      The paper is already within the limits, and wasn't changed.

      """
    expect run_command("--by-section --max-run 1 paper") == CommandResult { stdout }
    expect read_file("paper") == text
  })
}

test "--by-section gives each section its own fair shares" with scenarios {
  text = physics_and_chemistry(
    iron_at_c,
    "Which is a gas?|Sand|Neon|Milk|None of the above|B",
    "1-A, 2-C, 3-C, 4-D, 5-A, 6-B, 7-D, 8-B",
  )
  with_paper(text, () => {
    moves = """
      Part I
      Before: A 1, B 0, C 2, D 1; longest run 2
      After:  A 1, B 1, C 1, D 1; longest run 1
      Question 3: C -> B
      Part II
      Before: A 1, B 2, C 0, D 1; longest run 1
      After:  A 1, B 1, C 1, D 1; longest run 1
      Question 8: B -> C

      """
    expect run_command("--tolerance 0 paper").stdout.contains("already within the limits")
    expect run_command("--by-section --tolerance 0 --dry-run paper") == CommandResult {
      stdout: "{moves}Reordering 2 questions would balance the paper. It wasn't changed.\n",
    }

    expect read_file("paper") == text
    expect run_command("--by-section --tolerance 0 paper") == CommandResult {
      stdout: "{moves}Reordered 2 questions. The paper is now within the limits.\n",
    }

    expect read_file("paper") == physics_and_chemistry(
      iron_at_b,
      "Which is a gas?|Sand|Milk|Neon|None of the above|C",
      "1-A, 2-C, 3-B, 4-D, 5-A, 6-B, 7-D, 8-C",
    )
  })
}

test "held questions are listed only for a section that ends outside the limits" with scenarios {
  with_paper(three_sections(iron_at_c), () => {
    stdout = """
      Section A
      Before: A 1, B 0, C 2, D 0; longest run 2
      After:  A 1, B 1, C 1, D 0; longest run 1
      Question 2: C -> B
      Section B
      Before: A 1, B 0, C 2, D 0; longest run 2
      Question 1 is held back: it's fixed
      Question 2 is held back: it's fixed
      Question 3 is held back: it's fixed
      Section C
      Question 1 isn't counted: no lettered options were found
      Reordered 1 question, but the paper is still outside the limits.

      """
    expect run_command("--by-section --max-run 1 --fixed b:2 paper")
      == CommandResult { exit_code: 1, stdout }
    expect read_file("paper") == three_sections(iron_at_b)
  })
}

test "--by-section needs every question to be in a section" with scenarios {
  (text, message) = each(
    (paper_with("CCCCC"), "--by-section needs headings such as \"Section A\", and none was found"),
    (
      paper_with("CCCCC").replace("2. ", "Part 2\n2. "),
      "line 1: question 1 is above the first section. Give it a heading",
    ),
  )

  with_paper(text, () => {
    expect run_command("--by-section paper") == refusal(message)
    expect read_file("paper") == text
  })
}
