import ./excerpt { Problem }
import ./helpers { possible_in_each, problem_in }
import ./letters { letter }
import ./reader
import ./writer

// Three questions, with the second one's options in this order.
fn questions(second: Str = "(A) Wood\n(B) Glass\n(C) Iron") -> Text {
  others = "Why?\n(A) Red\n(B) Tan\n(C) Blue\n"
  "1. {others}2. Why?\n{second}\n3. {others}"
}

// Returns the letters that each counted question may have, with a space between each two.
fn possible(key: Str) -> Text { possible_in_each("{questions()}Answer Key\n{key}").join(" ") }

// Moves question 2's answer from C to B. In the key, # is Iron's letter and % is Glass's.
fn expect_rewritten(key: Str) {
  paper = "{questions()}Answer Key\n{key.replace("#", "C").replace("%", "B")}"
  before = reader.read_paper(paper).questions
  expect before.size == 3
  var after = copy before
  expect before[1].can_move_answer(1)
  if before[1].can_move_answer(1) { after[1] = before[1].with_answer_at(1) }
  expect writer.rewrite(paper, before, after)
    == "{questions("(A) Wood\n(B) Iron\n(C) Glass")}Answer Key\n"
      + key.replace("#", "B").replace("%", "C")
}

fn expect_refused_at(key: Str, line: Str) {
  paper = "{questions()}Answer Key\n{key}"
  expect paper[problem_in(paper).at..].starts_with(line)
}

table Style | before: Str | after: Str | end: Str {
  stop      | ""          | ". "       | ""
  hyphen    | ""          | "-"        | ""
  bare      | ""          | " "        | ""
  prefixed  | "Q"         | ": ("      | ")"
  bold      | "- **"      | ")** "     | "."
}

fn Style.entry(self, number: Int, answer: Str) -> Text { "{@before}{number}{@after}{answer}{@end}" }

test "the lines under an entry are its solution, up to the next entry" {
  style = each(Style.all)
  solution = each(
    "Explanation: Option # is right, and option % is wrong.",
    "\nIt's a metal.\n\n% is wrong.\nHence (#).\n",
    "  Iron has 26 electrons, unlike option %.",
    "Answer: #\nA current of 2 A flows.",
    "Solution: Vitamin C isn't option %.",
  )

  key = "{style.entry(1, "C")}\nOption B fails.\n{style.entry(2, "#")}\n{solution}\n"
    + "{style.entry(3, "A")}\nOption C fails."
  expect_rewritten(key.replace("\n", each("\n", "\r\n")))
}

test "the text after an entry's bracketed letter or spaced hyphen is its solution" {
  style = each(Style.all)
  (answer, gap) = each(("(#)", " "), ("**[#]**", ": "), ("(#)", " - "), ("#", " - "))
  solution = each(
    "Iron conducts",
    "Iron has 26 electrons - unlike option %.",
    "% is wrong.\nHence (#).",
    "A wire of it - or a rod - conducts.\n\nOption % doesn't.",
  )

  entry = style.entry(2, if style is :prefixed { "#" } else { answer })
  expect_rewritten("{style.entry(1, "C")} - It's blue.\n{entry}{gap}{solution}\n3. A")
}

test "an entry with no single letter may be explained too" {
  entry = each("2. (A) and (C) both conduct", "2. A, C - both conduct", "2. 42 - that's 6 times 7")
  expect possible("1. C\n{entry}\nOption B fails.\n3. A") == "ABC ABC"
}

test "a line that's only entries has no solution on it, even with brackets or hyphens" {
  expect_rewritten(each("1. (C) 2. (#) 3. (A)", "1 - C - 2 - # - 3 - A", "1 (C) 2 (#)\n3. (A)"))
  expect possible(each("1. (C) 3. (A)\n2. (A) (C)", "1. (C) 3. (A)\n2. A - C")) == "ABC ABC"
  expect possible(each("1. (C) 2. bonus 3. (A)", "1. (A) (C) 2. B\n3. A")) == "ABC ABC"
}

test "other text on an entry's line is still refused" {
  line =
    each("2. C Iron conducts", "2. C -Iron", "2. C- Iron", "2. (C) 3. (A) Red", "2. (C) 3) (A) Red")
  expect possible("1. C\n{line}") fails Problem { .. }
}

test "a question may have a solution in each place" {
  expect_rewritten("1. C\n2. #\nOption % fails.\n3. A\nSolutions\n2. (#) Option % is brittle.")
}

test "a solution in the key holds what one under \"Solutions\" would" {
  (solution, letters) = each(
    ("B gives 5.", "ABC AC ABC"),
    ("Set B has no members", "ABC AC ABC"),
    ("### Explanation\nB gives 5.", "ABC AC ABC"),
    ("Its unit is the ampere, (A).", "ABC BC ABC"),
    ("The third option fits.", "ABC C ABC"),
    ("Option B of Q1 is similar.", "AC AC ABC"),
    ("[fixed]", "ABC C ABC"),
  )

  expect possible("1. C\n2. C\n{solution}\n3. A") == letters
  expect possible("1. C\n2. C\n3. A\nSolutions\n2. So.\n{solution}") == letters
}

test "a solution that may hold another question's entry keeps both as they are" {
  key = "1-C, 2-C, 3-A\n2. C\nOption B fails. 3. A\n"
  expect possible(key + each("", "Solutions\n3. So.")) == "ABC C A"
}

test "a solution in the key doesn't excuse one that's run together under \"Solutions\"" {
  expect possible("1. C\n2. C\n3. A\nSo.\nSolutions\n2. (C)  3. (A)") == "ABC C A"
}

test "a heading ends a solution, and holds nothing back" {
  heading = each(
    "Section B",
    "## Physics",
    "---",
    "Batch C (Physics)",
    "PHYSICS SET-A",
    "Part A answers",
    "Answers",
  )
  expect possible("1. C\n2. C\nOption A fails.\n{heading}\n3. A") == "ABC ABC ABC"
  expect_refused_at("1. C\n2. C\n{heading}\nOption A fails.\n3. A", "Option A")
}

test "a remark under a line with several entries is refused" {
  expect_refused_at("1. C\n2-C, 3-A\nExplanation: Option C is right.", "Explanation")
}

test "an entry that can't be read isn't taken for the solution above it" {
  style = each(Style.all)
  entry = style.entry(3, "A since B fails")
  expect possible("{style.entry(2, "C")}\n{entry}") fails Problem { .. }
}

test "a solution that disagrees with its entry is refused" {
  expect_refused_at("2. C\nAnswer: B", "B")
}

test "working that starts with a number is part of the solution" {
  working = each("12 V", "20 m/s, as in option #", "2 × 3 = 6", "= 5.", "3 N", "25 °C", "7-fold")
  entry = each("2. #\n", "2. (#) ", "2. # - ", "2. #\nSo\n  ")
  expect_rewritten("1. C\n{entry}{working}\nOption % fails.\n3. A")
}

test "a quantity doesn't take the rest of a solution to a question that isn't counted" {
  expect possible(each("1. 42\n2. C\n1 N\nB gives 5.", "1 A\n2 C\n1 N\n1. So B fails.")) == "AC"
}

test "a solution isn't rewritten past what may be another question's entry" {
  expect possible("1 A - 3 moles react.\n2. C\n3 A\nOption B fails.") == "ABC AC"
}

test "an explained entry in another style is never rewritten as the solution above it" {
  expect possible("1 (C)\n2 C - Option B fails.\n3 (A)") == "ABC ABC ABC"
  expect possible("1. C\n2 C - Option B fails.\n3. A\n2-butene fits.") == "C ABC"
}

test "a quantity that may be its question's answer keeps that answer in place" {
  expect possible("1. C\n{each("2. C\n= 3 A", "2. (C) 3 A")}\n3. A") == "ABC ABC A"
  expect possible("1. C\n2. (C) 3 A\n3. B") == "ABC ABC ABC"
}

test "working with no letter in it is only working, if the key gives that question a letter" {
  working =
    each("= 3 m/s", "3. Add them", "  3. Add a mass", "1 mole gives 3 moles", "= 3 m/s\nSo\n= 3 N")
  entry = each("2. #\n", "2. (#) ")
  expect_rewritten("1. C\n{entry}{working}\nOption % fails.\n3. A")
  expect_rewritten("1. C\n3. A\n{entry}{working}\nOption % fails.")
}

test "working is only working if a line with several entries gives that question a letter" {
  expect_rewritten("1-C, 3-A\n2. #\n{each("= 3 m/s", "3. Add them")}\nOption % fails.")
}

test "working is still an entry if the key gives that question no letter" {
  expect possible("1. C\n2. C\n= 3 kg\nOption B fails.{each("", "\nSolutions\n3. (A)")}")
    == "ABC AC"
  expect possible("1. C\n= 3 N\n2. C\n3. bonus\nOption B fails.") == "ABC AC"
}

test "working with a letter in it is still an entry, and keeps its solution's letters in place" {
  gap = each("\n", " ")
  expect possible("1. C\n2. (C){gap}3 moles react, so option B fails.\n3. A") == "ABC AC"
  expect possible("1. C\n2. C\n= 3 A, C\n3. A") == "ABC C"
  steps = "#1. Find the hue.\n#2. So option B fails.".replace("#", each("", "  "))
  expect possible("1. C\n2. C\n3. A\n{steps}") == "ABC AC"
}

test "an entry with no single letter holds nothing back in the question above it" {
  style = each(Style.all)
  entry = style.entry(2, each("bonus", "42", "A, C"))
  expect possible("{style.entry(1, "C")}\n{each(entry, "2 bonus", "    2) 42", "Q.2 A, C")}\n3. A")
    == "ABC ABC"
}

test "an entry that's written unlike the one above is still an entry" {
  entry = each("2 #", "    2. #", "Q2) #", "| 2 | # |", "2=#", "2 - # - Iron conducts")
  expect_rewritten("1. C\n{entry}\nOption % fails.\n3. A")
  expect_rewritten(each("1. C\n2. #\n3. A\n1 C 2 # 3 A", "1. C\n2. #\n3. A\n2-#"))
  expect possible("1. C\n{each("2. bonus", "Q2) A, C", "2. 42")}\nOption B fails.\n3. A")
    == "ABC ABC"
  expect_refused_at("1. C\n{each("4. A", "4) A", "4. (A) Red")}", "4")
}

// Lines of a solution, with # for the letter of one of its question's options.
table Working | text: Str {
  cited       | "Option # fails."
  verdict     | "# is wrong, as 2 A flows."
  unclear     | "Salt # melts."
  blank       | ""
  marker      | "Explanation:"
  title       | "Physics"
  count       | "3 moles react, so option # fails."
  speed       | "= 2 m/s"
  current     | "= 2 A"
  force       | "1 N"
  step        | "1. So option # fails."
  later_step  | "  3. Option # fails."
  name        | "2-butene fits, unlike option #."
}

type Layout = below | after_bracket | after_hyphen

data Explained { answer: u8, named: u8, layout: Layout, working: List<Working> }

// Prints three questions, having traded option `to` of the one at `moved` with its answer.
fn explained_paper(all: [Explained], style: Style, moved: Int, to: Int) -> Text {
  var text = "", key = "Answer Key\n"
  for at, one in all {
    var order = [0, 1, 2]
    if at == moved { order.swap(Int(one.answer % 3), to) }
    text.add("{at + 1}. Why?\n")
    for place, was in order {
      text.add("({letter(place)}) {["Red", "Tan", "Blue"][was]}\n")
    }

    answer = "{letter(order[Int(one.answer % 3)])}"
    key.add(match one.layout {
      :below => "{style.entry(at + 1, answer)}\n"
      :after_bracket => "{style.before}{at + 1}{style.after.trim_suffix("(")}({answer}) "
      :after_hyphen => "{style.entry(at + 1, answer)} - "
    })

    solution = one.working.first_items(3).map(line => line.text).join("\n")
    key.add("{solution.replace("#", "{letter(order[Int(one.named % 3)])}")}\n")
  }

  text + key
}

test "whatever a key's solutions say, a move changes just the letters that name its options" (
  first: Explained,
  second: Explained,
  third: Explained,
  style: Style,
) {
  all = [first, second, third]
  paper = explained_paper(all, style, 0, Int(first.answer % 3))
  before = reader.read_paper(paper).questions catch _ { return }  // A refusal changes nothing.
  for at, asked in before {
    for to in asked.possible_answers() {
      var after = copy before
      after[at] = asked.with_answer_at(to)
      expect writer.rewrite(paper, before, after)
        == explained_paper(all, style, asked.number - 1, to)
    }
  }
}

// Returns each question's answer and the letters that go with it, counted from the end of the
// paper.
fn reading_under(heading: Str, entries: Str) -> List<Text> {
  paper = "{questions()}{heading}\n{entries}"
  reader.read_paper(paper).questions.map(asked => {
    answers = asked.answer_letters.map(at => paper.size - at)
    others = asked.solution_mentions.map(mention => paper.size - mention.at)
    "{asked.number}: {asked.answer} at {answers}, {others}, to {asked.possible_answers()}"
  })
}

table Hyphenated | text: Str {
  plain          | "Iron conducts"
  article        | "A metal conducts, unlike option A."
  verb           | "conducts well"
  verdict        | "B is wrong.\nHence (C)."
  unclear        | "Salt B melts."
  hyphens        | "It - and no other - conducts."
  below          | "\nOption B fails."
}

test "an entry with a hyphen reads as in the key, under any heading that promises answers" (
  solution: Hyphenated,
) {
  heading = each("Answers and Explanations", "## ANSWERS & SOLUTIONS", "Key with Hints")
  number = each("#. ", "#) ", "Q#: ", "**#.** ")
  answer = each("C", "c", "**C**", "Option C", "A, C")
  entries = [(1, "B - Tan."), (2, "{answer} - {solution.text}"), (3, "A - Red.")]
    .map(((own, rest)) => number.replace("#", "{own}") + rest)
    .join("\n")
  wanted = reading_under("Answer Key", entries)
  expect wanted.size == if answer == "A, C" { 2 } else { 3 }
  expect reading_under(heading, entries) == wanted
}

test "an entry with a hyphen has to agree with the key, but other text before one is no answer" {
  expect possible("2. C\nAnswers and Explanations\n2. B - Glass") fails Problem { .. }
  text = each("Iron - a metal", "x + y - z", "a + b - z", "A-level work")
  expect possible("2. C\nAnswers and Explanations\n2. {text}").has('C')
}

test "under \"Solutions\", a letter before a hyphen may be a formula's, and is only unclear" {
  expect possible("2. C\nSolutions\n2. A - x = 5") == "BC"
}
