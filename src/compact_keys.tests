// Prints a paper's real answers in blocks. No move may leave those behind, so it has to be refused.
import ./excerpt { Problem }
import ./helpers { Case, expect_refused_under }
import ./letters { letter }
import ./reader

type Pick = Int where 0 <= it <= 3
type Picks = List<Pick> where 3 <= it.size <= 12

fn questions(picks: [Pick], is_answered: Bool = true) -> Text {
  var text = ""
  for at, pick in picks {
    text.add("{at + 1}. Why?\n(A) w\n(B) x\n(C) y\n(D) z\n")
    text.add(if is_answered { "Answer: {letter(pick)}\n\n" } else { "\n" })
  }

  text
}

table Spelling | one: Str | gap: Str {
  joined       | "#"      | ""
  spaced       | "#"      | " "
  commas       | "#"      | ", "
  hyphens      | "#"      | "-"
  brackets     | "(#)"    | " "
  cells        | "#"      | " | "
}

data Letters { spelling: Spelling, case: Case }

fn Letters.of(self, picks: [Pick]) -> Text {
  picks.map(pick => @spelling.one.replace("#", @case.letter(pick))).join(@spelling.gap)
}

// The block's first number goes at the <, and its last at the >.
table Range | text: Str {
  colon     | "<->: "
  dash      | "< – >: "
  bare      | "<-> "
  stop      | "<->. "
  brackets  | "(<->) "
  prefixed  | "Q<-Q>: "
  worded    | "Questions < to >: "
  stopped   | "Q.< to Q.>: "
  bold      | "**<->:** "
  row       | "| <-> | "
}

fn Range.of(self, first: Int, last: Int) -> Text {
  @text.replace("<", "{first}").replace(">", "{last}")
}

test "a key with ranges of numbers is refused at its first one" (
  picks: Picks,
  letters: Letters,
  is_answered: Bool,
) {
  range = each(Range.all)
  key = each(
    "{range.of(1, picks.size)}{letters.of(picks)}",
    "{range.of(1, 2)}{letters.of(picks[..2])}  {range.of(3, picks.size)}{letters.of(picks[2..])}",
  )

  heading = each("Answer Key\n", "Answer Key\n\nPhysics\n", "Answers and Explanations\n")
  expect_refused_under(questions(picks, is_answered) + heading, key)
}

test "a key whose letters are under its range is refused" (picks: Picks, letters: Letters) {
  key = "1-{picks.size}:\n{letters.of(picks)}"
  expect_refused_under("{questions(picks, each(true, false))}Answer Key\n", key)
  expect reader.read_paper("{questions(picks)}Answers and Explanations\n{key}") fails Problem { .. }
}

test "a block is refused after ordinary entries, or without just a letter for each question" {
  key = each("2-4: C C C", "2-4: C", "2-4: C C", "2-4: C, bonus, C", "2-4: 42 C C", "2, 3, 4: CCC")
  expect_refused_under("{questions([2, 2, 2, 2])}Answer Key\n1. C\n", key)
}

test "a key in blocks under no known heading is refused" (picks: Picks, letters: Letters) {
  key = "{each("", "Quick check ")}{Range.colon.of(1, picks.size)}{letters.of(picks)}\n\n"
  expect_refused_under(questions(picks) + each("", "Solutions\n1. So.\n"), key)
  expect_refused_under("Test 4\n", key + questions(picks))
}

test "a key with no numbers is refused, in its heading or under it" (
  picks: Picks,
  letters: Letters,
) {
  (above, lead) = each(
    ("", "Answer Key: "),
    ("", "## ANSWER KEY - "),
    ("", "Answer key "),
    ("", "Answers: "),
    ("Answer Key\n", ""),
    ("Answer Key\n\n", "Section A: "),
    ("Answers and Solutions\n", ""),
  )

  expect_refused_under(questions(picks) + above, lead + letters.of(picks))
}

test "a key with no numbers is refused with a remark in brackets after it" {
  expect_refused_under(questions([2, 2, 2]), "Answer Key: CCC {each("(Physics)", "[Set A]")}")
}

test "a key with no numbers is refused even if it's the only key, or disagrees with the answers" {
  paper = questions([2, 2, 2], is_answered: each(true, false))
  expect_refused_under("{paper}Answer Key\n", each("CAB", "CCC", "CABDC ABD\n1. C"))
}

test "a title, a number or some working isn't mistaken for a key in blocks" {
  ending = each(
    "Answer Key: DC Circuits\n1. C",
    "Answer Key (BCA)\n1. C",
    "Answer Key\nSet AB\nCBSE\n1. C",
    "Solutions - AC\n1. So.",
    "Answer Key\n1. C\nThe codon is\nCCC",
    "Answer Key\n1. C\nProcess 1-2: AB\n4-5: a = v/t",
    "Answer Key\n1-C, 4-5, 2-C, 3-C",
    "Answer Key\n1: C, 4: 2, 3: C",
    "Answer Key\n1-C, 2-C, 3-C\n4 - 300 BCE",
    "Answer Key\n1-C, 2-C, 3-C\n4-5 A",
  )

  expect reader.read_paper("{questions([2, 2, 2])}4. How much?\n\n{ending}").questions.size == 3
}
