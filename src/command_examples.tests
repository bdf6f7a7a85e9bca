// Runs the command on whole papers, and checks all that it prints and saves.
import server/scenarios { CommandResult, read_file, run_command }
import ./main { refusal, with_paper }

// README.md shows this paper, its report and its question 7.
const science: Str = embed "../examples/science.txt"

fn expect_run(args: Str, text: Str, result: CommandResult, saved: Str) {
  with_paper(text, () => {
    expect run_command(args) == result
    expect read_file("paper") == saved
  })
}

test "the science paper is balanced as README.md shows" with scenarios {
  saved = science
    .replace("(B) Nitrogen\n(C) Carbon dioxide", "(B) Carbon dioxide\n(C) Nitrogen")
    .replace("(B) Vitamin D\n(C) Vitamin C", "(B) Vitamin C\n(C) Vitamin D")
    .replace("(A) Chlorine\n(B) Ozone\n(C) Argon", "(A) Argon\n(B) Ozone\n(C) Chlorine")
    .replace("Both A and B", "Both B and C")
    .replace("(B) Kidney\n(C) Pancreas", "(B) Pancreas\n(C) Kidney")
    .replace("1. C   2. C", "1. B   2. C")
    .replace("6. C   7. C   8. C", "6. B   7. A   8. B")
    .replace("The answer is (C)", "The answer is (B)")
    .replace("so option C is right", "so option B is right")
    .replace("Only (C) has", "Only (A) has")
    .replace("rules out A and B", "rules out C and B")
  stdout = """
    Before: A 0, B 0, C 7, D 1; longest run 4
    After:  A 1, B 3, C 3, D 1; longest run 2
    Question 1: C -> B
    Question 6: C -> B
    Question 7: C -> A
    Question 8: C -> B
    Reordered 4 questions. The paper is now within the limits.

    """
  expect_run("paper", science, CommandResult { stdout }, saved)
}

test "once the science paper is balanced, a setting can't change it" with scenarios {
  with_paper(science, () => {
    expect run_command("paper").exit_code == 0
    balanced = read_file("paper")
    expect run_command("--set 1=A paper") == refusal(
      "--set can't put question 1 at A: the paper is already within the limits, so it has to stay untouched"
    )
    expect read_file("paper") == balanced
  })
}

test "a dry run reports a paper that would stay outside the limits" with scenarios {
  text = """
    1. [fixed] Which floats?
    (A) Lead
    (B) Gold
    (C) Cork
    (D) Tin

    2. [fixed] Which is a gas?
    (A) Salt
    (B) Sand
    (C) Argon
    (D) Wax

    3. Which conducts?
    (A) Wood
    (B) Glass
    (C) Iron
    (D) None of the above

    4. [fixed] Which is an acid?
    (A) Vinegar
    (B) Soap
    (C) Lime
    (D) Soda

    Answer Key
    1. C
    2. C
    3. C
    4. A

    """
  stdout = """
    Before: A 1, B 0, C 3, D 0; longest run 3
    After:  A 1, B 1, C 2, D 0; longest run 2
    Question 3: C -> B
    Question 1 is held back: it's fixed
    Question 2 is held back: it's fixed
    Question 4 is held back: it's fixed
    Reordering 1 question would leave it outside the limits. It wasn't changed.

    """
  expect_run("-n --max-run 1 paper", text, CommandResult { exit_code: 1, stdout }, text)
}

test "questions with any number of options are counted, and other kinds are listed" with scenarios {
  text = """
    1. Does ice float?
    (A) Yes
    (B) No

    2. Which is a metal?
    (A) Neon
    (B) Sulphur
    (C) Carbon
    (D) Iodine
    (E) Zinc

    3. How many legs has a cat?

    4. Which floats?
    (A) Lead
    (B) Gold
    (C) Cork
    (D) Tin

    5. Which conduct?
    (A) Copper
    (B) Glass
    (C) Iron
    (D) Rubber

    Answer Key
    1. A
    2. E
    3. 4
    5. A, C

    """
  stdout = """
    Before: A 1, B 0, C 0, D 0, E 1; longest run 1
    Question 3 isn't counted: no lettered options were found
    Question 4 isn't counted: no answer letter was found
    Question 5 isn't counted: its answer isn't a single letter
    The paper is already within the limits, and wasn't changed.

    """
  expect_run("paper", text, CommandResult { stdout }, text)
}

test "each question that's held back has its own reason" with scenarios {
  text = """
    1. Which floats?
    (A) Lead
    (B) Gold
    (C) Cork
    (D) Tin
    Answer: C
    Solution: The third option is the lightest.

    2. Which is a gas?
    (A) Salt
    (B) Sand
    (C) Argon
    (D) Wax from
    the honeycomb
    Answer: C

    3. Which conducts?
    (A) Wood
    (B) All of these
    (C) Iron
    (D) None of these
    Answer: C

    4. Which is a metal?
    (A) Neon
    (B) Sulphur
    (C) Zinc
    (D) Carbon
    Answer: C
    Solution: Option C is in the alloy of Q5.

    5. Which is an alloy?
    (A) Tin
    (B) Lead
    (C) Brass
    (D) Gold
    Answer: C

    """
  stdout = """
    Before: A 0, B 0, C 5, D 0; longest run 5
    Question 1 is held back: it speaks of options by their position
    Question 2 is held back: it's unclear where its options or its solution end
    Question 3 is held back: its answer can't pass an option like "none of the above"
    Question 4 is held back: the letter C may mean an option of another question
    Question 5 is held back: the letter C may mean an option of another question
    The paper is outside the limits, and no move was found that helps.

    """
  expect_run("--max-run 1 paper", text, CommandResult { exit_code: 1, stdout }, text)
}

test "a Markdown paper keeps its byte-order mark and its line endings" with scenarios {
  above = "\u{feff}# Test 4\r\n\r\n**Q1.** [fixed] Which is a gas?\r\n"
    + "(a) Salt  (b) Sand  (c) Argon  (d) Wax\r\nAns. (c)\r\n\r\n**Q2.** Which floats?\r\n"
  text = "{above}(a) Lead  (b) Gold  (c) Cork  (d) Both (a) and (b)\r\n"
    + "Ans. (c)\r\nSol. Option (b) is dense. Hence (c).\r\n"
  saved = "{above}(a) Lead  (b) Cork  (c) Gold  (d) Both (a) and (c)\r\n"
    + "Ans. (b)\r\nSol. Option (c) is dense. Hence (b).\r\n"
  stdout = """
    Before: A 0, B 0, C 2, D 0; longest run 2
    After:  A 0, B 1, C 1, D 0; longest run 1
    Question 2: C -> B
    Reordered 1 question. The paper is now within the limits.

    """
  expect_run("--max-run 1 --set 2=b paper", text, CommandResult { stdout }, saved)
}

test "directions reach past a note, and stop at a heading" with scenarios {
  text = """
    Directions: Mark (C) if you are unsure.

    1. Which floats?
    (A) Lead
    (B) Gold
    (C) Cork
    (D) Tin

    Note: All samples are pure.

    2. Which is a gas?
    (A) Salt
    (B) Sand
    (C) Argon
    (D) Wax

    ## Electricity

    3. Which conducts?
    (A) Wood
    (B) Glass
    (C) Iron
    (D) None of the above

    4. [fixed] Which is an acid?
    (A) Vinegar
    (B) Soap
    (C) Lime
    (D) Soda

    Answer Key
    1. C
    2. C
    3. C
    4. A

    """
  saved = text.replace("(B) Glass\n(C) Iron", "(B) Iron\n(C) Glass").replace("3. C", "3. B")
  stdout = """
    Before: A 1, B 0, C 3, D 0; longest run 3
    After:  A 1, B 1, C 2, D 0; longest run 2
    Question 3: C -> B
    Question 1 is held back: directions or a passage may speak of option C (line 1)
    Question 2 is held back: directions or a passage may speak of option C (line 1)
    Question 4 is held back: it's fixed
    Reordered 1 question, but the paper is still outside the limits.

    """
  expect_run("--max-run 1 paper", text, CommandResult { exit_code: 1, stdout }, saved)
}

test "a key that disagrees with the answer under its question is refused" with scenarios {
  text = "1. Which floats?\n(A) Lead\n(B) Gold\n(C) Cork\n(D) Tin\nAnswer: C\n\nAnswer Key\n1. A\n"
  expect_run("paper", text, refusal("line 9: question 1 is answered A here, but C elsewhere"), text)
}
