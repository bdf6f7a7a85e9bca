import ./excerpt { Problem }
import ./helpers { moved }
import ./reader

test "the options trade places, and every statement of the answer follows" {
  expect moved("1. Why?\n(A) x\n(B) y\n(C) z\nAns: c\nKey\n1-C\nSolutions\n1. (C) So.", 0)
    == "1. Why?\n(A) z\n(B) y\n(C) x\nAns: a\nKey\n1-A\nSolutions\n1. (A) So."
}

test "spacing, line endings and a byte-order mark stay" {
  expect moved("\u{feff}1. Why?\r\n a)  é \r\n\r\n b) y\r\n    z\r\nAnswer: b\r\n", 0)
    == "\u{feff}1. Why?\r\n a)  y\r\n    z \r\n\r\n b) é\r\nAnswer: a\r\n"
}

test "options that share a line trade places" {
  expect moved("1. Why?\n(a) w\t(b) x\n(c) yy   (d) z\nAnswer: c", 1)
    == "1. Why?\n(a) w\t(b) yy\n(c) x   (d) z\nAnswer: b"
}

test "a move that wouldn't read back is refused" {
  expect moved("1. Why?\nA. x\nB. y\nC. Use  B. cereus\nAnswer: C", 0) fails Problem { .. }
}

test "a question that isn't where the reader said is noticed" {
  paper = "1. Why?\n(A) x\n(B) y\n(C) A and B\nAnswer: C\nOption A fails."
  var asked = copy reader.read_paper(paper).questions[0]
  expect is_as_printed(paper, asked)
  match each(0..5) {
    0 => asked.answer = 1
    1 => asked.solution_mentions[0].at += 1
    2 => asked.options[2].mentions[1].place = 0
    3 => asked.options.swap(0, 1)
    else => asked.options[2].text.end = paper.size + 1
  }

  expect not is_as_printed(paper, asked)
}
