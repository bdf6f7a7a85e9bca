import ./helpers { Case, moved, possible }

fn paper(last_option: Str, solution: Str = "", stem: Str = "Why?") -> Text {
  "1. {stem}\n(A) Red\n(B) Green\n(C) Blue\n(D) {last_option}\nAnswer: C\n{solution}"
}

fn swapped(last_option: Str, solution: Str = "") -> Text {
  "1. Why?\n(A) Red\n(B) Blue\n(C) Green\n(D) {last_option}\nAnswer: B\n{solution}"
}

test "an option that mentions others is rewritten" {
  (before, after) = each(
    ("Both A and C", "Both A and B"),
    ("(a) and (c) only", "(a) and (b) only"),
    ("Neither A nor B", "Neither A nor C"),
    ("B but not C", "C but not B"),
    ("All except option B", "All except option C"),
    ("Both A & C, in daylight", "Both A & B, in daylight"),
  )

  expect moved(paper(before), 1) == swapped(after)
}

test "a list of letters stays alphabetical, unless its order matters" {
  (before, after) = each(
    ("Both B and C", "Both B and C"),
    ("(A), (B) or (C)", "(A), (B) or (C)"),
    ("A and B or C", "A and C or B"),
    ("Not B and C", "Not C and B"),
  )

  expect moved(paper(before), 1) == swapped(after)
}

test "a solution's letters are rewritten, and its other words aren't" {
  expect moved(paper("Pink", "A lamp draws 2 A. Option B fails, so (C) holds. C is correct."), 1)
    == swapped("Pink", "A lamp draws 2 A. Option C fails, so (B) holds. B is correct.")
  expect moved(paper("Vitamin C", "Vitamin B isn't option C."), 1)
    == swapped("Vitamin C", "Vitamin B isn't option B.")
}

test "an unclear letter keeps its option in place" {
  expect possible(paper("Pink", "B gives too much.")) == "ACD"
  expect possible(paper("Pink", "Take carbon (C).")) == "C"
  expect possible(paper("Any from A to B")) == "CD"
}

test "letters that the stem defines aren't rewritten" {
  stem = each("Which of the trains A and B is late?", "Which hold?\nA. It's hot.\nB. It's wet.")
  expect possible(paper("Both A and B", stem: stem)) == "CD"
  expect possible(paper("Pink", "So B is wrong.", stem)) == "ACD"
  expect possible(paper("Pink", "So option B is wrong.", stem)) == "ABCD"
}

test "letters that the stem asks to mark may be points" {
  expect possible(paper("Pink", "So D is wrong.", "Mark A and B on the line.")) == "C"
}

test "an article in the stem defines nothing" {
  expect possible(paper("Both A and B", stem: "A charged ball hits a fixed wall.")) == "ABCD"
}

test "options that are themselves letters aren't rewritten" {
  options = each(
    "(A) A and D\n(B) B and C\n(C) C and D\n(D) A and B",
    "(A) B\n(B) AB\n(C) C\n(D) A or B",
    "(A) K only\n(B) E only\n(C) E and K\n(D) B and C",
    "(A) Vitamin B\n(B) Vitamin C\n(C) Vitamin A\n(D) Both B and C",
  )

  expect possible("1. Which?\n{options}\nAnswer: C") == "C"
}

test "statements in capitals aren't confused with small labels" {
  stem = "1. Assertion (A): Ice floats.\nReason (R): It's cold.\n"
  expect moved("{stem}(a) A and R hold\n(b) Only A holds\nAns: b\nA holds, so (b).", 0)
    == "{stem}(a) Only A holds\n(b) A and R hold\nAns: a\nA holds, so (a)."
  expect possible("1. Which?\nA. x\nB. y\nC. z\n(a) A and B\n(b) B and C\n(c) C only\nAns: c")
    == "ABC"
}

test "a solution's list is rewritten only if it goes through the options" {
  expect moved(paper("Pink", "(A) Too warm.\n(B) Too pale.\n(D) Too rare."), 1)
    == swapped("Pink", "(A) Too warm.\n(C) Too pale.\n(D) Too rare.")
  expect possible(paper("Pink", "(A) Find the hue.\n(B) Name it.")) == "CD"
  expect possible(paper("Pink", "(a) Find it.\n(b) Name it.\n(d) Say it.")) == "C"
}

test "options that a stem or an aside cites stay in place" {
  expect possible(paper("Pink", stem: "If in doubt, {each("mark option D", "choose (D)")}."))
    == "ABC"
  expect possible(paper("Pink", "\nPart of option B is true.")) == "ACD"
}

test "some letters are names whatever the stem says" {
  text = each("Vitamin C", "vitamins A, B and C", "hepatitis B", "Let C be", "$C$", "P(A)", "5 A")
  expect possible(paper(text)) == "ABCD" and possible(paper("Pink", text)) == "ABCD"
}

test "each letter after a noun needs its own use in the stem" {
  expect possible(paper("Pink", "Points A, B and D lie on it.", "Where is point B?")) == "BC"
  expect possible(paper("Pink", "Angle B is right.", "What is triangle ABC?")) == "ACD"
}

test "an option is still rewritten beside a noun's letter" {
  expect moved(paper("Pink", "Statement A fails, and so does option B."), 1)
    == swapped("Pink", "Statement A fails, and so does option C.")
}

test "a small a after a noun is unclear only beside small labels" {
  text = each("In figure a light bends.", "It gives the ball a push.")
  expect possible(paper_saying(text, :solution, "Why?", :small)) == "BCDE"
  expect possible(paper_saying(text, :solution, "Why?", :capital)) == "ABCDE"
}

type Noun = statement | statements | compound | figure | point | set | group | assertion | block
type Site = option | solution | aside

// Some of the letters A to C, and the others of them.
table Letters | list: Str    | rest: Str {
  a           | "A"          | "BC"
  b           | "B"          | "AC"
  c           | "C"          | "AB"
  a_and_b     | "A and B"    | "C"
  b_or_c      | "B or C"     | "A"
  all_three   | "A, B and C" | ""
  a_to_c      | "A-C"        | ""
}

fn Letters.written(self, case: Case) -> Text {
  @list.words().map(word => if word is "and" | "or" { copy word } else { case.of(word) }).join(" ")
}

// Five options with the answer at D, and `text` in the last option or below the answer.
fn paper_saying(text: Str, site: Site, stem: Str, labels: Case) -> Text {
  var printed = "1. {stem}\n"
  for place, option in [
    "Red",
    "Green",
    "Blue",
    "Pink",
    if site is :option { text } else { "Tan" },
  ] {
    printed.add("({labels.letter(place)}) {option}\n")
  }

  printed + match site {
    :option => "Answer: D"
    :solution => "Answer: D\n{text}"
    :aside => "Answer: D\n## Working\n{text}"
  }
}

table Wording | before: Str | between: Str | after: Str {
  plain       | "Only "     | " "          | " agrees with the test."
  ending      | "See "      | " "          | "."
  verdict     | "So "       | " "          | " is wrong."
  this        | "In this "  | " "          | " fails."
  formula     | ""          | " "          | " = 5"
  hyphen      | ""          | "-"          | " fits."
  quoted      | ""          | " \""        | "\" fits."
  bold        | "**"        | "** "        | " fits."
  wrapped     | "Only "     | "\n  "       | " fits."
}

// None of these gives a meaning to A, B or C, in either case.
table BareStem  | text: Str {
  no_letter     | "Which is true?"
  article       | "A ball hits a wall."
  participle    | "A charged ball hits a fixed wall."
  after_tag     | "[Easy] A ball falls."
  after_noun    | "It gives the ball a fixed push."
  before_symbol | "A $5$ kg ball has a +2 charge."
  before_blank  | "A ____ is a ____."
  unfinished    | "Iron is a:"
  title         | "Which Is A Metal?"
  units         | "It draws 5 A at 20 °C."
  other_letters | "Points P and D lie on line e."
}

test "whatever options a noun's letters might mean stay in place" (
  noun: Noun,
  letters: Letters,
  wording: Wording,
  stem: BareStem,
) {
  (site, case, labels) = (each(Site.all), each(Case.all), each(Case.all))
  text = "{wording.before}{noun.name}{wording.between}{letters.written(case)}{wording.after}"
  expect possible(paper_saying(text, site, stem.text, labels)) == "{letters.rest}DE"
}

table NamingStem | before: Str                | after: Str {
  after_noun     | "The lines through point " | " are parallel."
  subject        | ""                         | " is on the circle."
  math           | "What is $"                | "$?"
  formula        | "If "                      | " = 5, what follows?"
}

test "a noun's letters are names just when the stem has them in that case" (
  noun: Noun,
  letters: Letters,
  stem: NamingStem,
) {
  (site, case, stem_case, labels) = (each(Site.all), each(Case.all), each(Case.all), each(Case.all))
  text = "Only {noun.name} {letters.written(case)} fits."
  naming = "{stem.before}{letters.written(stem_case)}{stem.after}"
  expect possible(paper_saying(text, site, naming, labels))
    == if case == stem_case { "ABCDE" } else { "{letters.rest}DE" }
}

test "a word that only looks like an option's letter isn't rewritten" {
  solution = each(
    "The only choice is a fixed pulley.",
    "The best option is C-14 dating.",
    "The answer is C. V. Raman.",
    "Check each option:\nA charged rod attracts.",
  )

  after = moved(paper("Pink", solution), each(0, 1, 3))
  expect after == "it can't move" or after.ends_with(solution)
}

test "a letter that was overlooked keeps its option in place" {
  solution =
    each("A put the sign wrong.", "A option is wrong.", "So $A$ is wrong.", "Options AB fail.")
  expect not possible(paper("Pink", solution)).has('A')
  expect possible(paper_saying("Hence \\boxed\{D}.", :solution, "Why?", :small)) == "D"
}
