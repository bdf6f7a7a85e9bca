import ./excerpt { whole }

fn layout_of(body: Str) -> Layout { find_options(whole(body)) else panic("it has no options") }

fn options_of(body: Str) -> Text {
  layout = layout_of(body)
  expect layout.is_clear
  layout.options.map(option => option.text()).join("|")
}

test "each style of label" {
  expect options_of("Why?\n(A) one\n(B) two") == "one|two"
  expect options_of("Why?\r\n  a) one \r\n\r\n  b) two\r\n") == "one|two"
  expect options_of("Why?\n- A. one\n- B. two") == "one|two"
  expect options_of("Why?\n(a)one\n(b)two") == "one|two"
}

test "options may share a line" {
  expect options_of("Why?\n(a) 1  (b) 2\t(c) 3\n(d) 4") == "1|2|3|4"
  expect options_of("Why?\n(a) Both (b) and (c)  (b) x\n(c) y") == "Both (b) and (c)|x|y"
}

expect options_of("Which?\n(a) (i) and (ii)\n(b) H2O (g)") == "(i) and (ii)|H2O (g)"

test "an indented line continues an option" {
  expect options_of("Why?\nA. one\n   more\nB. two\n   C.V. Raman")
    == "one\n   more|two\n   C.V. Raman"
}

test "lettered statements belong to the stem, and a later paragraph to no option" {
  layout = layout_of("Which?\nA. x\nB. y\nChoose.\n(a) A only\n(b) B only\n\nTurn over")
  expect layout.stem.text() == "Which?\nA. x\nB. y\nChoose.\n"
  expect layout.after.text() == "\n\nTurn over"
  expect layout.is_clear and layout.style.is_lower and layout.options.size == 2
}

test "fewer than two options are none" {
  expect find_options(whole(each("", "Why?", "Why?\n(a) 1 (b) 2", "Why?\n(B) 1\n(C) 2"))) is none
}

test "a layout that could be misread is unclear" {
  body = each(
    "Why?\n(A) one\nmore\n(B) two",
    "Why?\n(A) one\n(B) two\nmore",
    "Why?\n(A) one\n\nmore\n(B) two",
    "Why?\n(A) one\n(B) two\n\n    more",
    "Why?\n(A) one\n(B) two\n\n(D) four",
    "Why?\n(A) one  (B) two\n    more",
    "Why?\n(A)\n(B) two",
    "Why?\n(a) 1  (c) 3\n(b) 2  (d) 4",
    "Why?\n(a) 1\n(b) 2\n(c) 3 (d) 4",
    "Why?\n(A) one\n(B) two\nPourquoi?\n(A) un\n(B) deux",
  )

  expect not layout_of(body).is_clear
}
