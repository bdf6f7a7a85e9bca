// These tests run the real main on a simulated machine. So do those in command_*.tests, which each
// have one subject, and share the helpers here and the papers in papers.tests.
import server/scenarios {
  CommandResult, check_all_or_nothing, check_concurrent, read_file, run_command, write_file,
}
import ./papers { paper_of, paper_with }

pub fn with_paper(text: Str, scene: fn()) {
  scenarios.run(main, autostart: false, () => {
    write_file("paper", text)
    scene()
  })
}

pub fn refusal(message: Str) -> CommandResult {
  CommandResult { exit_code: 2, stderr: "balance-key: {message}\n" }
}

// The run has to give these reasons for its questions, in order, and save nothing.
pub fn expect_held_back(
  questions: [Str],
  args: Str,
  before: Str,
  reasons: [Str],
  front_page: Str = "",
) {
  var stdout = "Before: {before}\n"
  for at, reason in reasons { stdout.add("Question {at + 1} is held back: {reason}\n") }
  stdout.add("The paper is outside the limits, and no move was found that helps.\n")
  with_paper(front_page + paper_of(questions), () => {
    expect run_command(args) == CommandResult { exit_code: 1, stdout }
    expect read_file("paper") == front_page + paper_of(questions)
  })
}

// The run has to refuse a setting with this message, dry or not, and save nothing.
pub fn expect_unset(text: Str, args: Str, message: Str) {
  with_paper(text, () => {
    expect run_command("{args} {each("paper", "-n paper")}") == refusal("--set {message}")
    expect read_file("paper") == text
  })
}

test "a paper is balanced in place, and a second run leaves it alone" with scenarios {
  with_paper(paper_with("CCCCCCCC"), () => {
    result = run_command("paper --tolerance 0")
    expect result.exit_code == 0
    expect result.stdout.starts_with(
      "Before: A 0, B 0, C 8, D 0; longest run 8\nAfter:  A 2, B 2, C 2, D 2; longest run "
    )

    expect result.stdout.ends_with("Reordered 6 questions. The paper is now within the limits.\n")
    saved = read_file("paper")
    expect saved?.count("Answer: C") == 2
    expect run_command("paper --tolerance 0").stdout.contains("already within the limits")
    expect read_file("paper") == saved
  })
}

test "a balanced paper stays untouched" with scenarios {
  text = paper_with("CCCABD") + "7. How many?\nAnswer: 42\n"
  with_paper(text, () => {
    stdout = """
      Before: A 1, B 1, C 3, D 1; longest run 3
      Question 7 isn't counted: no lettered options were found
      The paper is already within the limits, and wasn't changed.

      """
    expect run_command("paper") == CommandResult { stdout }
    expect read_file("paper") == text
  })
}

test "a dry run shows the moves that a real run makes" with scenarios {
  text = paper_with("CCCABD")
  with_paper(text, () => {
    planned = run_command("paper --max-run 2 --dry-run").stdout.lines().map(line => copy line)
    expect read_file("paper") == text
    expect planned[3] == "Reordering 1 question would balance the paper. It wasn't changed."
    expect run_command("paper --max-run 2").stdout.starts_with(planned[..3].join("\n"))
  })
}

test "when the limits can't be met, it does what it can and says why" with scenarios {
  with_paper(paper_with("CCCC"), () => {
    result = run_command("paper --fixed 1,2 --fixed 3 --tolerance 0")
    expect result.exit_code == 1
    expect result.stdout.contains("Question 4: C -> ")
    expect result.stdout.contains("Question 3 is held back: it's fixed\n")
    expect result.stdout.ends_with(
      "Reordered 1 question, but the paper is still outside the limits.\n"
    )
  })
}

test "when nothing can move, nothing is saved" with scenarios {
  text = paper_with("BB", "(A) 1\n(B) 2")
  with_paper(text, () => {
    stdout = """
      Before: A 0, B 2; longest run 2
      Question 1 is held back: its numbers are kept in order
      Question 2 is held back: its numbers are kept in order
      The paper is outside the limits, and no move was found that helps.

      """
    expect run_command("paper --max-run 1") == CommandResult { exit_code: 1, stdout }
    expect read_file("paper") == text
  })
}

test "mistakes are reported, and the paper stays as it was" with scenarios {
  text = paper_with("CCCCC")
  with_paper(text, () => {
    expect run_command("other") == refusal("\"other\": no such file or folder")
    expect run_command("paper --fixed x") == refusal("--fixed takes numbers, such as 3,7 or B:2")
    expect run_command("paper --fixed 9")
      == refusal("--fixed names question 9, which isn't in the paper")
    expect run_command("paper --max-run 0").exit_code == 2
    expect run_command("paper --tolerance -1").exit_code == 2
    expect read_file("paper") == text

    write_file("paper", text + "Answer Key\n2. A\n")
    expect run_command("paper")
      == refusal("line 32: question 2 is answered A here, but C elsewhere")
    write_file("paper", [u8(0xff), 0xfe])
    expect run_command("paper") == refusal("the paper isn't plain text in UTF-8")
    write_file("paper", "")
    expect run_command("paper")
      == refusal("no question was found with a number, lettered options and an answer")
  })
}

test "whatever fails, the paper is the old one or the new one" with scenarios {
  with_paper(paper_with("CCCCC"), () => check_all_or_nothing("paper"))
}

test "two runs at once act as if one ran after the other" with scenarios {
  with_paper(paper_with("CCCCCC"), () => {
    second = each("paper", "paper --max-run 1 --tolerance 0", "paper --dry-run", "paper --set 2=A")
    check_concurrent("paper", second)
  })
}

test "a move that wouldn't read back is refused, and nothing is saved" with scenarios {
  text = "1. [fixed] Why?\nA. x\nB. y\nC. z\nAnswer: C\n"
    + "2. Why?\nA. x\nB. y\nC. Use  B. cereus\nAnswer: C\n"
  with_paper(text, () => {
    expect run_command("paper --max-run 1") == refusal(
      "line 9: question 2 wouldn't read the same after its options moved. Mark it [fixed]"
    )
    expect read_file("paper") == text
  })
}
