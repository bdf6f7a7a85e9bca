// These tests run the real main on a simulated machine. So do those in command_*.tests, which each
// have one subject, and share the helpers here and the papers in papers.tests.
import server/scenarios {
  CommandResult, check_all_or_nothing, check_concurrent, read_file, run_command, write_file,
}
import ./papers {
  conducts, fixed_at_a, fixed_at_b, fixed_at_c, floats, iron_at_b, iron_at_c, is_a_gas,
  moved_from_c_to_b, paper_of, paper_with, unanswered,
}

pub fn with_paper(text: Str, scene: fn()) {
  scenarios.run(main, autostart: false, () => {
    write_file("paper", text)
    scene()
  })
}

pub fn refusal(message: Str) -> CommandResult {
  CommandResult { exit_code: 2, stderr: "balance-key: {message}\n" }
}

// The run has to give these reasons for its questions, in order, and save nothing.
pub fn expect_held_back(
  questions: [Str],
  args: Str,
  before: Str,
  reasons: [Str],
  front_page: Str = "",
) {
  var stdout = "Before: {before}\n"
  for at, reason in reasons { stdout.add("Question {at + 1} is held back: {reason}\n") }
  stdout.add("The paper is outside the limits, and no move was found that helps.\n")
  with_paper(front_page + paper_of(questions), () => {
    expect run_command(args) == CommandResult { exit_code: 1, stdout }
    expect read_file("paper") == front_page + paper_of(questions)
  })
}

// The run has to refuse a setting with this message, dry or not, and save nothing.
pub fn expect_unset(text: Str, args: Str, message: Str) {
  with_paper(text, () => {
    expect run_command("{args} {each("paper", "-n paper")}") == refusal("--set {message}")
    expect read_file("paper") == text
  })
}

test "a paper is balanced in place, and a second run leaves it alone" with scenarios {
  with_paper(paper_with("CCCCCCCC"), () => {
    result = run_command("paper --tolerance 0")
    expect result.exit_code == 0
    expect result.stdout.starts_with(
      "Before: A 0, B 0, C 8, D 0; longest run 8\nAfter:  A 2, B 2, C 2, D 2; longest run "
    )

    expect result.stdout.ends_with("Reordered 6 questions. The paper is now within the limits.\n")
    saved = read_file("paper")
    expect saved?.count("Answer: C") == 2
    expect run_command("paper --tolerance 0").stdout.contains("already within the limits")
    expect read_file("paper") == saved
  })
}

test "a balanced paper stays untouched" with scenarios {
  text = paper_with("CCCABD") + "7. How many?\nAnswer: 42\n"
  with_paper(text, () => {
    stdout = """
      Before: A 1, B 1, C 3, D 1; longest run 3
      Question 7 isn't counted: no lettered options were found
      The paper is already within the limits, and wasn't changed.

      """
    expect run_command("paper") == CommandResult { stdout }
    expect read_file("paper") == text
  })
}

test "a dry run shows the moves that a real run makes" with scenarios {
  text = paper_with("CCCABD")
  with_paper(text, () => {
    planned = run_command("paper --max-run 2 --dry-run").stdout.lines().map(line => copy line)
    expect read_file("paper") == text
    expect planned[3] == "Reordering 1 question would balance the paper. It wasn't changed."
    expect run_command("paper --max-run 2").stdout.starts_with(planned[..3].join("\n"))
  })
}

test "when the limits can't be met, it does what it can and says why" with scenarios {
  with_paper(paper_with("CCCC"), () => {
    result = run_command("paper --fixed 1,2 --fixed 3 --tolerance 0")
    expect result.exit_code == 1
    expect result.stdout.contains("Question 4: C -> ")
    expect result.stdout.contains("Question 3 is held back: it's fixed\n")
    expect result.stdout.ends_with(
      "Reordered 1 question, but the paper is still outside the limits.\n"
    )
  })
}

test "when nothing can move, nothing is saved" with scenarios {
  text = paper_with("BB", "(A) 1\n(B) 2")
  with_paper(text, () => {
    stdout = """
      Before: A 0, B 2; longest run 2
      Question 1 is held back: its numbers are kept in order
      Question 2 is held back: its numbers are kept in order
      The paper is outside the limits, and no move was found that helps.

      """
    expect run_command("paper --max-run 1") == CommandResult { exit_code: 1, stdout }
    expect read_file("paper") == text
  })
}

test "mistakes are reported, and the paper stays as it was" with scenarios {
  text = paper_with("CCCCC")
  with_paper(text, () => {
    expect run_command("other") == refusal("\"other\": no such file or folder")
    expect run_command("paper --fixed x") == refusal("--fixed takes numbers, such as 3,7 or B:2")
    expect run_command("paper --fixed 9")
      == refusal("--fixed names question 9, which isn't in the paper")
    expect run_command("paper --max-run 0").exit_code == 2
    expect run_command("paper --tolerance -1").exit_code == 2
    expect read_file("paper") == text

    write_file("paper", text + "Answer Key\n2. A\n")
    expect run_command("paper")
      == refusal("line 32: question 2 is answered A here, but C elsewhere")
    write_file("paper", [u8(0xff), 0xfe])
    expect run_command("paper") == refusal("the paper isn't plain text in UTF-8")
    write_file("paper", "")
    expect run_command("paper")
      == refusal("no question was found with a number, lettered options and an answer")
  })
}

test "whatever fails, the paper is the old one or the new one" with scenarios {
  with_paper(paper_with("CCCCC"), () => check_all_or_nothing("paper"))
}

test "two runs at once act as if one ran after the other" with scenarios {
  with_paper(paper_with("CCCCCC"), () => {
    second = each("paper", "paper --max-run 1 --tolerance 0", "paper --dry-run", "paper --set 2=A")
    check_concurrent("paper", second)
  })
}

const unclear_c = "it's unclear whether the letter C means an option"

fn expect_move_from_c_to_b(before: Str, after: Str, front_page: Str = "") {
  with_paper(front_page + paper_of([fixed_at_c, before, fixed_at_a]), () => {
    expect run_command("--max-run 1 paper") == CommandResult { stdout: moved_from_c_to_b }
    expect read_file("paper") == front_page + paper_of([fixed_at_c, after, fixed_at_a])
  })
}

test "\"both statements A and B\" holds its question back" with scenarios {
  asked = "Which is true?|Copper conducts|Iron conducts|Both statements A and B|None of the above|C"
  expect_held_back([fixed_at_c, asked], "--max-run 1 paper", "A 0, B 0, C 2, D 0; longest run 2", [
    "it's fixed",
    "it's unclear whether the letter A means an option",
  ])
}

test "\"statement C\" in a solution holds its question back" with scenarios {
  questions: [Str] = [
    "Which of the following statements is correct?|Wood conducts|Glass conducts|Iron conducts"
      + "|Wax conducts|C|Only statement C agrees with the test.",
    "Which compound is aromatic?|Hexane|Ethene|Benzene|Ethanol|C"
      + "|Compound C has six pi electrons in a ring.",
    "Which set is empty?|primes|squares|even odd numbers|cubes|C|Set C has no members.",
  ]

  expect_held_back(questions, "paper", "A 0, B 0, C 3, D 0; longest run 3", [unclear_c; 3])
}

test "a compound from the stem, or a vitamin, holds nothing back" with scenarios {
  (stem, a, b, c, solution) = each(
    (
      "Phenol is heated with zinc dust to give compound C. What is it?",
      "Hexane",
      "Ethene",
      "Benzene",
      "Compound C has lost the oxygen.",
    ),
    (
      "Which disease do lemons prevent?",
      "Rickets",
      "Goitre",
      "Scurvy",
      "Lemons are rich in vitamin C.",
    ),
  )

  expect_move_from_c_to_b(
    "{stem}|{a}|{b}|{c}|None of the above|C|{solution}",
    "{stem}|{a}|{c}|{b}|None of the above|B|{solution}",
  )
}

test "an answer like \"none of the options provided\" holds its question back" with scenarios {
  questions: [Str] = [
    "Which conducts?|Wood|Glass|Wax|None of the options provided|D",
    "Which floats?|Iron|Lead|Gold|No option is correct|D",
    "Which is a metal?|Iron|Lead|Gold|ALL OF THE CHOICES GIVEN HERE|D",
  ]

  reason = "its answer is one like \"none of the above\""
  expect_held_back(questions, "paper", "A 0, B 0, C 0, D 3; longest run 3", [reason; 3])
}

test "ascending numerals hold their question back" with scenarios {
  questions: [Str] = [
    "In which quadrant are both coordinates negative?|I|II|III|IV|C",
    "Which kind of lever are tongs?|Class I|Class II|Class III|None of the above|C",
    "The rate is proportional to the square of the concentration. The reaction is"
      + "|Zero order|First order|Second order|Third order|C",
  ]

  reason = "its numbers are kept in order"
  expect_held_back(questions, "paper", "A 0, B 0, C 3, D 0; longest run 3", [reason; 3])
}

test "ascending numerals hold their question back beside another option" with scenarios {
  asked = "In which quadrant are both coordinates negative?|I|II|III|It varies|C"
  expect_held_back(
    [fixed_at_c, asked, fixed_at_a],
    "--max-run 1 paper",
    "A 1, B 0, C 2, D 0; longest run 2",
    ["it's fixed", "its numbers are kept in order", "it's fixed"],
  )
}

test "numerals that are out of order may move" with scenarios {
  stem = "In which quadrant are both coordinates negative?"
  expect_move_from_c_to_b(
    "{stem}|II|I|III|None of the above|C",
    "{stem}|II|III|I|None of the above|B",
  )
}

test "each other reason for holding a question back is given" with scenarios {
  (asked, reason) = each(
    ("Why?|w|x|y|z|C|The third option fits.", "it speaks of options by their position"),
    (
      "Why?|w|x|y|z|C|So.\n\nDirections: mark (C).",
      "directions or a passage may speak of option C (line 16)",
    ),
    ("Why?|w|x|y|z\nmore|C", "it's unclear where its options or its solution end"),
    ("Why?|w|x|y|z|C|Option C is like Q1.", "the letter C may mean an option of another question"),
    (
      "Why?|w|All of these|y|None of these|C",
      "its answer can't pass an option like \"none of the above\"",
    ),
  )

  expect_held_back([fixed_at_c, asked], "--max-run 1 paper", "A 0, B 0, C 2, D 0; longest run 2", [
    "it's fixed",
    reason,
  ])
}

test "a move that wouldn't read back is refused, and nothing is saved" with scenarios {
  text = "1. [fixed] Why?\nA. x\nB. y\nC. z\nAnswer: C\n"
    + "2. Why?\nA. x\nB. y\nC. Use  B. cereus\nAnswer: C\n"
  with_paper(text, () => {
    expect run_command("paper --max-run 1") == refusal(
      "line 9: question 2 wouldn't read the same after its options moved. Mark it [fixed]"
    )
    expect read_file("paper") == text
  })
}

test "a unit in brackets holds its option back" with scenarios {
  asked = "What is the unit of current?|volt|ohm|ampere|None of the above|C"
    + "|Its unit is the ampere, (A)."
  expect_held_back(
    [fixed_at_c, asked, fixed_at_b],
    "--max-run 1 paper",
    "A 0, B 1, C 2, D 0; longest run 2",
    ["it's fixed", "it's unclear whether the letter A means an option", "it's fixed"],
  )
}

test "the digits in a chemical name hold nothing back" with scenarios {
  stem = "Which shows geometrical isomerism?"
  expect_move_from_c_to_b(
    "{stem}|But-1-ene|Propene|But-2-ene|None of the above|C",
    "{stem}|But-1-ene|But-2-ene|Propene|None of the above|B",
  )
}

test "an example of how to fill in the sheet holds nothing back" with scenarios {
  front_page = "Use a black pen. For example, if your answer is (C), darken circle C.\n\n"
  expect_move_from_c_to_b(iron_at_c, iron_at_b, front_page)
}

test "the report says where directions hold an option" with scenarios {
  expect_held_back(
    [fixed_at_c, iron_at_c, fixed_at_a],
    "--max-run 1 paper",
    "A 1, B 0, C 2, D 0; longest run 2",
    ["it's fixed", "directions or a passage may speak of option C (line 4)", "it's fixed"],
    "Practice paper\n\nUse a black pen.\nMark (C) if you are unsure.\n\n",
  )
}

fn pictures_paper(second: Str, third: Str, answer: Str) -> Text {
  """
    Physics

    1. Which of the four circuits in the picture is closed?
    (A) Option A
    (B) Option B
    (C) Option C
    (D) Option D

    2. Which graph shows a steady speed?
    (A) ![](option-a.png)
    (B) ![]({second})
    (C) ![]({third})
    (D) None of the above

    3. [fixed] Which floats?
    (A) Cork
    (B) Lead
    (C) Gold
    (D) Tin

    Answer Key
    1. C
    2. {answer}
    3. A

    Solutions
    2. See https://example.org/option-c for the graph. Hence ({answer}).

    """
}

test "pictures move whole, and options that name their own letters stay" with scenarios {
  with_paper(pictures_paper("option-b.png", "option-c.png", "C"), () => {
    expect run_command("--max-run 1 paper") == CommandResult { stdout: moved_from_c_to_b }
    expect read_file("paper") == pictures_paper("option-c.png", "option-b.png", "B")
  })
}

test "a later list isn't reordered in place of the options" with scenarios {
  text = """
    1. Which conducts?
    (A) Wood
    (B) Glass
    (C) Iron
    (D) Rubber
    Why the others fail:
    a) It has no free electrons
    b) It is an insulator
    c) It does not fail
    d) It is used to cover wires
    Answer: C

    2. [fixed] Which floats?
    (A) Lead
    (B) Gold
    (C) Cork
    (D) Tin
    Answer: C

    """
  expect_unset(
    text,
    "--max-run 1 --set 1=D",
    "can't put question 1 at D: it's unclear where its options or its solution end",
  )
}

test "a passage between two questions keeps its letters in the options under it" with scenarios {
  medals = "Who won medals?|Only the tallest|Only the oldest|Both A and B|Only the youngest|C"
  opening = each("Study the following. ", "Case study\n", "Note: ", "")
  passage = "{opening}Five friends A, B, C, D and E ran a race.\n\n"
  expect_unset(
    unanswered([floats, medals, is_a_gas]).replace("2. Who", "{passage}2. Who")
      + "Answer Key\n1. C\n2. C\n3. C\n",
    "--max-run 1 --set 2=A",
    "can't put question 2 at A: it's unclear whether the letter A means an option",
  )
}

test "a citation isn't rewritten as an option" with scenarios {
  speech = "Which protects free speech?|Article 32|Article 21|Article 19 (1) (A)|Article 14|C"
  expect_unset(
    unanswered([floats, speech, is_a_gas]).lower_ascii() + "Answer Key\n1. c\n2. c\n3. c\n",
    "--max-run 1 --set 2=a",
    "can't put question 2 at A: it's unclear whether the letter A means an option",
  )
}

test "\"No improvement\" stays last" with scenarios {
  last = each("No improvement", "No correction required")
  verb = "Improve the verb: She go to school daily.|going|gone|goes|{last}|C"
  expect_unset(
    unanswered([floats, verb, is_a_gas]) + "Answer Key\n1. C\n2. C\n3. C\n",
    "--max-run 1 --set 2=D",
    "can't put question 2 at D: an option like \"none of the above\" is in the way",
  )
}
