// balance-key [--dry-run] [--by-section] [--max-run N] [--tolerance N] [--fixed NUMBERS]
//   [--set LETTERS] PAPER
import cli
import io
import system
import ./excerpt { Problem }
import ./question_names { QuestionName }
import ./groups
import ./limits { Limits, RunLength, Tolerance }
import ./report
import ./revision { Refusal, Revision }
import ./setting { Choice, WronglySet }

claim never uses files except [revise_file]

// Reorders the options in a multiple-choice paper, in place, to even out the answer letters.
data Options {
  paper: cli.File,
  dry_run: Bool,             // show what would change, and save nothing
  by_section: Bool,          // balance each section as if it were a paper
  max_run: RunLength = 3,    // the most answers in a row that may have the same letter
  tolerance: Tolerance = 1,  // how far a letter's count may be from its fair share
  fixed: List<Text>,         // questions that mustn't move, such as 3,7 or B:2
  set: List<Text>,           // letters that answers must have, such as 7=B or 3=A,B:2=D
}

Options is cli.Cli {
  paper as "PAPER", dry_run as "-n --dry-run", fixed as "--fixed NUMBERS", set as "--set LETTERS"
}

// The run stopped, for the reason in this message.
data Failure { message: Text }

fn fixed_questions(lists: [Text]) -> List<QuestionName> {
  var questions = List<QuestionName>()
  for list in lists {
    for item in list.split(',') {
      questions.push(question_names.parse(item)
        else fail Failure { message: "--fixed takes numbers, such as 3,7 or B:2" })
    }
  }

  questions
}

fn chosen_letters(lists: [Text]) -> List<Choice> {
  var choices = List<Choice>()
  for list in lists {
    for item in list.split(',') {
      choice = setting.parse(item) catch e {
        message = if e.number is some(number) {
          "--set can't read the setting for question {number}. Write it like {number}=B"
        } else {
          "--set takes questions and letters, such as 7=B or 3=A,B:2=D"
        }

        fail Failure { message }
      }

      choices.push(choice)
    }
  }

  choices
}

fn explain(refusal: Refusal) -> Text {
  match refusal {
    :nothing_to_balance => "no question was found with a number, lettered options and an answer"
    :no_sections => "--by-section needs headings such as \"Section A\", and none was found"
    :wrongly_fixed(:unknown_section(name)) =>
      "--fixed names section {name}, which isn't in the paper"
    :wrongly_fixed(:ambiguous(number, first)) => "--fixed names question {number}, which several sections have. Say which, as in {first}:{number}"
    :wrongly_fixed(:unknown_question(named)) => {
      place = if named.section is some(name) { "section {name}" } else { "the paper" }
      "--fixed names question {named.number}, which isn't in {place}"
    }
  }
}

fn revise_bytes(
  contents: [u8],
  within: Limits,
  fixed: [QuestionName],
  by_section: Bool,
  choices: [Choice],
) -> Revision {
  claim if succeeds {
    contents.utf8() is some(paper)
      and revision.revise(paper, within, fixed, by_section, choices) returns revised
      and result == revised
  }

  text = contents.utf8() else fail Failure { message: "the paper isn't plain text in UTF-8" }
  revision.revise(text, within, fixed, by_section, choices) catch e {
    fail Failure {
      message: match e {
        Problem(problem) => "line {excerpt.line_number(text, problem.at)}: {problem.message}"
        Refusal(refusal) => explain(refusal)
        WronglySet(wrong) => report.describe_wrongly_set(wrong, text, by_section)
      },
    }
  }
}

fn revise_file(
  path: Path,
  within: Limits,
  fixed: [QuestionName],
  by_section: Bool,
  choices: [Choice],
  is_dry_run: Bool,
) -> Revision {
  claim if is_dry_run { io.update never called }
  claim if succeeds and not is_dry_run { io.update returned _ }
  claim io.update.calls.size <= 1
  claim never uses files except [io.read, io.update]

  if is_dry_run {
    return revise_bytes(io.read(path), within, fixed, by_section, choices)
  }

  // An update replaces the file all at once, and not at all if its bytes are the same.
  var saved: Revision? = none
  io.update(path, contents => {
    claim if succeeds {
      contents is some(paper)
        and revise_bytes(paper, within, fixed, by_section, choices) returns wanted
        and result == wanted.text.bytes
    }

    revised =
      revise_bytes(contents else fail io.error(path, :missing), within, fixed, by_section, choices)
    saved = revised
    copy revised.text.bytes
  })

  saved else panic("an update that succeeds has called its function")
}

// Exits with 1 if the paper is still outside the limits, and with 2 if it couldn't be read or
// saved.
fn main() -> u8 {
  options = cli.read<Options>("balance-key") catch e { return cli.report(e) }
  within = Limits { max_run: options.max_run, tolerance: options.tolerance }
  path = options.paper.path()
  revised = revise_file(
    path,
    within,
    fixed_questions(options.fixed),
    options.by_section,
    chosen_letters(options.set),
    options.dry_run,
  ) catch e {
    return match e {
      Failure(failure) => io.report(2, "balance-key: {system.unquoted_line(failure.message)}")
      io.Error(error) => io.report(2, "balance-key: {error}")
    }
  }

  are_balanced = revised.groups.map(group => group.is_within(revised.after, within))
  is_balanced = groups.are_within(revised.after, revised.groups, within)
  Console.print(report.describe(revised, are_balanced))
  Console.print(report.verdict(revised, is_balanced, options.dry_run))
  if is_balanced { 0 } else { 1 }
}
