import ./limits { Limits }
import ./revision

// A line that may come above a question, and whether it holds option C in all that follow.
table Notice  | text: Str                                | holds_c: Bool {
  blank       | ""                                       | false
  rule        | "Écrivez au stylo."                      | false
  other       | "Mark (B) in a tie."                     | false
  all_options | "There are four options, A, B, C and D." | false
  example     | "For example, darken option C."          | false
  mark        | "Mark (C) if you are unsure."            | true
  option      | "Option C is for a tie."                 | true
  codes       | "(a) if both hold\n(b) if neither holds" | true
}

fn report_on(paper: Str) -> Text {
  describe(revision.revise(paper, Limits { max_run: 1, tolerance: 0 }, []), [false])
}

test "the report gives the paper's first line that holds the option" (
  at_top: List<Notice>,
  further_down: List<Notice>,
) {
  // The first question's options have different heights, and it may move.
  options = "\n(A) w\n    w\n(B) x\n(C) y\n(D) z\nAnswer: C\n"
  var paper = "", first_line: Int? = none
  for (opener, notices, number) in [
    ("Test", at_top, "## Physics\n1."),
    ("\nDirections (Q2):", further_down, "2."),
  ] {
    paper.add("{opener}\n")
    for notice in notices {
      if notice.holds_c and first_line is none { first_line = paper.count("\n") + 1 }
      paper.add("{notice.text}\n")
    }

    paper.add("{number} Why?{options}")
  }

  line = first_line else return
  expect report_on(paper.replace("\n", each("\n", "\r\n"))).ends_with(
    "Question 2 is held back: directions or a passage may speak of option C (line {line})"
  )
}
