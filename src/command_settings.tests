// Runs the command with --set.
import server/scenarios { CommandResult, read_file, run_command }
import ./main { expect_held_back, expect_unset, with_paper }
import ./papers {
  fixed_at_a, fixed_at_c, iron_at_b, iron_at_c, moved_from_c_to_b, paper_of, paper_with,
  paper_with_key,
}

const force_at_c = "Which is a vector?|Mass|Time|Force|Speed|C"
const force_at_d = "Which is a vector?|Mass|Time|Speed|Force|D"
const moved_from_c_to_d = """
  Before: A 1, B 0, C 2, D 0; longest run 2
  After:  A 1, B 0, C 1, D 1; longest run 1
  Question 2: C -> D

  """

fn force_paper(second: Str, right: Str, wrong: Str) -> Text {
  paper_with_key(
    second,
    "1. C\n2. {right}\n3. A\n\nSolutions\n2. Option {wrong} is wrong. Hence ({right}).",
  )
}

fn two_sections(first: Str, second: Str) -> Text {
  "Section A\n{paper_of([fixed_at_c, first, fixed_at_a])}"
    + "Section B\n{paper_of([fixed_at_c, second, fixed_at_a])}"
}

test "--set puts an answer at a letter, and rewrites the key and the solution" with scenarios {
  set = each("2=D", "2=d", "1=C,2=D", "2=D --set 3=a --fixed 3", "2=D,2=d")
  with_paper(force_paper(force_at_c, "C", "D"), () => {
    expect run_command("--max-run 1 --set {set} paper") == CommandResult {
      stdout: "{moved_from_c_to_d}Reordered 1 question. The paper is now within the limits.\n",
    }

    expect read_file("paper") == force_paper(force_at_d, "D", "C")
  })
}

test "the other questions are balanced around a set one" with scenarios {
  with_paper(paper_of([force_at_c, iron_at_c, fixed_at_c]), () => {
    stdout = """
      Before: A 0, B 0, C 3, D 0; longest run 3
      After:  A 1, B 1, C 1, D 0; longest run 1
      Question 1: C -> A
      Question 2: C -> B
      Reordered 2 questions. The paper is now within the limits.

      """
    expect run_command("--max-run 1 --set 1=A paper") == CommandResult { stdout }
    expect read_file("paper")
      == paper_of(["Which is a vector?|Force|Time|Mass|Speed|A", iron_at_b, fixed_at_c])
  })
}

test "a set question is listed as held back, whether or not it moved" with scenarios {
  with_paper(paper_of([fixed_at_c, fixed_at_c, iron_at_c]), () => {
    stdout = """
      Before: A 0, B 0, C 3, D 0; longest run 3
      After:  A 0, B 1, C 2, D 0; longest run 2
      Question 3: C -> B
      Question 1 is held back: it's fixed
      Question 2 is held back: it's fixed
      Question 3 is held back: it's set to B
      Reordered 1 question, but the paper is still outside the limits.

      """
    expect run_command("--max-run 1 --set 3=B paper") == CommandResult { exit_code: 1, stdout }
    expect read_file("paper") == paper_of([fixed_at_c, fixed_at_c, iron_at_b])
  })
}

test "a set question that already has its letter stays there" with scenarios {
  expect_held_back(
    [fixed_at_c, iron_at_c],
    "--max-run 1 --set 1=C,2=C paper",
    "A 0, B 0, C 2, D 0; longest run 2",
    ["it's set to C"; 2],
  )
}

test "--set works with --dry-run and --by-section" with scenarios {
  with_paper(two_sections(iron_at_c, force_at_c), () => {
    moves = "Section A\n{moved_from_c_to_b.cut_text("Reordered").0}Section B\n{moved_from_c_to_d}"
    expect run_command("--max-run 1 -n --by-section --set b:2=d paper") == CommandResult {
      stdout: "{moves}Reordering 2 questions would balance the paper. It wasn't changed.\n",
    }

    expect read_file("paper") == two_sections(iron_at_c, force_at_c)
    expect run_command("--max-run 1 --by-section --set b:2=d paper").stdout.starts_with(moves)
    expect read_file("paper") == two_sections(iron_at_b, force_at_d)
  })
}

test "a setting that can't be read is an error" with scenarios {
  (set, message) = each(
    (
      each("2", "2=", "2=AB", "2=4", "2=A=B", "2B", "Q2=B", "1:2", "1=C,A:2=é"),
      "can't read the setting for question 2. Write it like 2=B",
    ),
    (
      each("B", "=B", "x=B", "A:=B", "2=D,"),
      "takes questions and letters, such as 7=B or 3=A,B:2=D",
    ),
  )

  expect_unset(paper_with("CCCCC"), "--set {set}", message)
}

test "a setting for no single counted question, or with no single letter, is an error"
    with scenarios {
  (set, message) = each(
    ("9=A", "9 at A: there's no such question"),
    ("A:4=A", "4 of section A at A: there's no such question"),
    ("z:2=A", "2 of section Z at A: the paper has no section Z"),
    ("2=A", "2 at A: several sections have that number. Say which, as in A:2"),
    ("5=A", "5 at A: it isn't counted, since no lettered options were found"),
    ("B:2=E", "2 of section B at E: it has no option E"),
    (
      "4=A --set b:4=C",
      "4 at A and question 4 of section B at C: a question can only have one letter",
    ),
  )

  text = two_sections(iron_at_c, force_at_c) + paper_with("C").replace("1.", "4.") + "5. How many?"
  expect_unset(text, "--max-run 1 --set {set}", "can't put question {message}")
}

test "a setting can't move what has to stay" with scenarios {
  (asked, args, reason) = each(
    (fixed_at_c, "", "it's fixed"),
    (force_at_c, " --fixed 2", "it's fixed"),
    ("Why?|1|2|3|4|C", "", "its numbers are kept in order"),
    (
      "Why?|w|x|y|z|C|B is near, and A gives 5.",
      "",
      "it's unclear whether the letter A means an option",
    ),
    ("Why?|w|x|All of these|z|C", "", "its answer is one like \"none of the above\""),
    ("Why?|w|All of these|y|z|C", "", "an option like \"none of the above\" is in the way"),
  )

  expect_unset(
    paper_of([fixed_at_c, asked]),
    "--max-run 1 --set 2=A{args}",
    "can't put question 2 at A: {reason}",
  )
}

test "a setting can't change a paper or a section that's within the limits" with scenarios {
  (args, group) = each(("", "paper"), (" --max-run 1 --by-section", "section"))
  expect_unset(
    two_sections(iron_at_c, force_at_d),
    "--set A:1=C,B:2=B{args}",
    "can't put question 2 of section B at B: the {group} is already within the limits, so it has to stay untouched",
  )
}

test "a setting can't leave a paper further from the limits" with scenarios {
  expect_unset(
    paper_of([fixed_at_c, fixed_at_c, iron_at_b, force_at_d]),
    "--max-run 1 --set 3=C,4=C",
    "can't put question 3 at C and question 4 at C: the paper would end up further from the limits",
  )
}
