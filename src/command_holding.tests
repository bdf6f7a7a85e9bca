// Runs the command on wordings that keep an option in place, and on some like them that don't.
import server/scenarios { CommandResult, read_file, run_command }
import ./main { expect_held_back, expect_unset, with_paper }
import ./papers {
  conducts, fixed_at_a, fixed_at_b, fixed_at_c, floats, iron_at_b, iron_at_c, is_a_gas,
  moved_from_c_to_b, paper_of, unanswered,
}

const unclear_c = "it's unclear whether the letter C means an option"

fn pictures_paper(second: Str, third: Str, answer: Str) -> Text {
  """
    Physics

    1. Which of the four circuits in the picture is closed?
    (A) Option A
    (B) Option B
    (C) Option C
    (D) Option D

    2. Which graph shows a steady speed?
    (A) ![](option-a.png)
    (B) ![]({second})
    (C) ![]({third})
    (D) None of the above

    3. [fixed] Which floats?
    (A) Cork
    (B) Lead
    (C) Gold
    (D) Tin

    Answer Key
    1. C
    2. {answer}
    3. A

    Solutions
    2. See https://example.org/option-c for the graph. Hence ({answer}).

    """
}

fn expect_move_from_c_to_b(before: Str, after: Str, front_page: Str = "") {
  with_paper(front_page + paper_of([fixed_at_c, before, fixed_at_a]), () => {
    expect run_command("--max-run 1 paper") == CommandResult { stdout: moved_from_c_to_b }
    expect read_file("paper") == front_page + paper_of([fixed_at_c, after, fixed_at_a])
  })
}

test "\"both statements A and B\" holds its question back" with scenarios {
  asked = "Which is true?|Copper conducts|Iron conducts|Both statements A and B|None of the above|C"
  expect_held_back([fixed_at_c, asked], "--max-run 1 paper", "A 0, B 0, C 2, D 0; longest run 2", [
    "it's fixed",
    "it's unclear whether the letter A means an option",
  ])
}

test "\"statement C\" in a solution holds its question back" with scenarios {
  questions: [Str] = [
    "Which of the following statements is correct?|Wood conducts|Glass conducts|Iron conducts"
      + "|Wax conducts|C|Only statement C agrees with the test.",
    "Which compound is aromatic?|Hexane|Ethene|Benzene|Ethanol|C"
      + "|Compound C has six pi electrons in a ring.",
    "Which set is empty?|primes|squares|even odd numbers|cubes|C|Set C has no members.",
  ]

  expect_held_back(questions, "paper", "A 0, B 0, C 3, D 0; longest run 3", [unclear_c; 3])
}

test "a compound from the stem, or a vitamin, holds nothing back" with scenarios {
  (stem, a, b, c, solution) = each(
    (
      "Phenol is heated with zinc dust to give compound C. What is it?",
      "Hexane",
      "Ethene",
      "Benzene",
      "Compound C has lost the oxygen.",
    ),
    (
      "Which disease do lemons prevent?",
      "Rickets",
      "Goitre",
      "Scurvy",
      "Lemons are rich in vitamin C.",
    ),
  )

  expect_move_from_c_to_b(
    "{stem}|{a}|{b}|{c}|None of the above|C|{solution}",
    "{stem}|{a}|{c}|{b}|None of the above|B|{solution}",
  )
}

test "a unit in brackets holds its option back" with scenarios {
  asked = "What is the unit of current?|volt|ohm|ampere|None of the above|C"
    + "|Its unit is the ampere, (A)."
  expect_held_back(
    [fixed_at_c, asked, fixed_at_b],
    "--max-run 1 paper",
    "A 0, B 1, C 2, D 0; longest run 2",
    ["it's fixed", "it's unclear whether the letter A means an option", "it's fixed"],
  )
}

test "a citation isn't rewritten as an option" with scenarios {
  speech = "Which protects free speech?|Article 32|Article 21|Article 19 (1) (A)|Article 14|C"
  expect_unset(
    unanswered([floats, speech, is_a_gas]).lower_ascii() + "Answer Key\n1. c\n2. c\n3. c\n",
    "--max-run 1 --set 2=a",
    "can't put question 2 at A: it's unclear whether the letter A means an option",
  )
}

test "pictures move whole, and options that name their own letters stay" with scenarios {
  with_paper(pictures_paper("option-b.png", "option-c.png", "C"), () => {
    expect run_command("--max-run 1 paper") == CommandResult { stdout: moved_from_c_to_b }
    expect read_file("paper") == pictures_paper("option-c.png", "option-b.png", "B")
  })
}

test "an answer like \"none of the options provided\" holds its question back" with scenarios {
  questions: [Str] = [
    "Which conducts?|Wood|Glass|Wax|None of the options provided|D",
    "Which floats?|Iron|Lead|Gold|No option is correct|D",
    "Which is a metal?|Iron|Lead|Gold|ALL OF THE CHOICES GIVEN HERE|D",
  ]

  reason = "its answer is one like \"none of the above\""
  expect_held_back(questions, "paper", "A 0, B 0, C 0, D 3; longest run 3", [reason; 3])
}

test "\"No improvement\" stays last" with scenarios {
  last = each("No improvement", "No correction required")
  verb = "Improve the verb: She go to school daily.|going|gone|goes|{last}|C"
  expect_unset(
    unanswered([floats, verb, is_a_gas]) + "Answer Key\n1. C\n2. C\n3. C\n",
    "--max-run 1 --set 2=D",
    "can't put question 2 at D: an option like \"none of the above\" is in the way",
  )
}

test "ascending numerals hold their question back" with scenarios {
  questions: [Str] = [
    "In which quadrant are both coordinates negative?|I|II|III|IV|C",
    "Which kind of lever are tongs?|Class I|Class II|Class III|None of the above|C",
    "The rate is proportional to the square of the concentration. The reaction is"
      + "|Zero order|First order|Second order|Third order|C",
  ]

  reason = "its numbers are kept in order"
  expect_held_back(questions, "paper", "A 0, B 0, C 3, D 0; longest run 3", [reason; 3])
}

test "ascending numerals hold their question back beside another option" with scenarios {
  asked = "In which quadrant are both coordinates negative?|I|II|III|It varies|C"
  expect_held_back(
    [fixed_at_c, asked, fixed_at_a],
    "--max-run 1 paper",
    "A 1, B 0, C 2, D 0; longest run 2",
    ["it's fixed", "its numbers are kept in order", "it's fixed"],
  )
}

test "numerals that are out of order may move" with scenarios {
  stem = "In which quadrant are both coordinates negative?"
  expect_move_from_c_to_b(
    "{stem}|II|I|III|None of the above|C",
    "{stem}|II|III|I|None of the above|B",
  )
}

test "the digits in a chemical name hold nothing back" with scenarios {
  stem = "Which shows geometrical isomerism?"
  expect_move_from_c_to_b(
    "{stem}|But-1-ene|Propene|But-2-ene|None of the above|C",
    "{stem}|But-1-ene|But-2-ene|Propene|None of the above|B",
  )
}

test "an example of how to fill in the sheet holds nothing back" with scenarios {
  front_page = "Use a black pen. For example, if your answer is (C), darken circle C.\n\n"
  expect_move_from_c_to_b(iron_at_c, iron_at_b, front_page)
}

test "the report says where directions hold an option" with scenarios {
  expect_held_back(
    [fixed_at_c, iron_at_c, fixed_at_a],
    "--max-run 1 paper",
    "A 1, B 0, C 2, D 0; longest run 2",
    ["it's fixed", "directions or a passage may speak of option C (line 4)", "it's fixed"],
    "Practice paper\n\nUse a black pen.\nMark (C) if you are unsure.\n\n",
  )
}

test "a passage between two questions keeps its letters in the options under it" with scenarios {
  medals = "Who won medals?|Only the tallest|Only the oldest|Both A and B|Only the youngest|C"
  opening = each("Study the following. ", "Case study\n", "Note: ", "")
  passage = "{opening}Five friends A, B, C, D and E ran a race.\n\n"
  expect_unset(
    unanswered([floats, medals, is_a_gas]).replace("2. Who", "{passage}2. Who")
      + "Answer Key\n1. C\n2. C\n3. C\n",
    "--max-run 1 --set 2=A",
    "can't put question 2 at A: it's unclear whether the letter A means an option",
  )
}

test "a later list isn't reordered in place of the options" with scenarios {
  text = """
    1. Which conducts?
    (A) Wood
    (B) Glass
    (C) Iron
    (D) Rubber
    Why the others fail:
    a) It has no free electrons
    b) It is an insulator
    c) It does not fail
    d) It is used to cover wires
    Answer: C

    2. [fixed] Which floats?
    (A) Lead
    (B) Gold
    (C) Cork
    (D) Tin
    Answer: C

    """
  expect_unset(
    text,
    "--max-run 1 --set 1=D",
    "can't put question 1 at D: it's unclear where its options or its solution end",
  )
}

test "each other reason for holding a question back is given" with scenarios {
  (asked, reason) = each(
    ("Why?|w|x|y|z|C|The third option fits.", "it speaks of options by their position"),
    (
      "Why?|w|x|y|z|C|So.\n\nDirections: mark (C).",
      "directions or a passage may speak of option C (line 16)",
    ),
    ("Why?|w|x|y|z\nmore|C", "it's unclear where its options or its solution end"),
    ("Why?|w|x|y|z|C|Option C is like Q1.", "the letter C may mean an option of another question"),
    (
      "Why?|w|All of these|y|None of these|C",
      "its answer can't pass an option like \"none of the above\"",
    ),
  )

  expect_held_back([fixed_at_c, asked], "--max-run 1 paper", "A 0, B 0, C 2, D 0; longest run 2", [
    "it's fixed",
    reason,
  ])
}
