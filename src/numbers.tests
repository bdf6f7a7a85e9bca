import ./excerpt { whole }
import ./helpers { possible }
import ./letters { letter }
import ./reader

fn ascend(options: Str) -> Bool {
  are_ascending(options.split('|').map(option => whole(option)))
}

test "ascending numbers" {
  options = each(
    "2|4|10|10",
    "−3|-2.5|0|+1",
    ".25|.5|0.75|1.",
    "1/4|1/3|1/2|1",
    "Rs. 900|Rs. 1,200|Rs. 1,00,000",
    "Rs9|Rs10",
    "x = -2|x = 1",
    "Zero|two|Twenty|Infinite",
    "1 s|2 s|3 s|It never stops",
  )

  expect ascend(options)
}

test "numbers that can't be compared are taken to be ascending" {
  options = each(
    "500 g|1 kg|2 kg",
    "9 × 10^7|3 × 10^8",
    "π/4|π/3|π/2|π",
    "-√3|-√2",
    "¼|½|¾",
    "300 B.C.|200 B.C.",
    "Below 5|5 to 10|Above 10",
  )

  expect ascend(options)
}

test "numbers in another order, and options that aren't numbers" {
  options = each(
    "4|2|6|8",
    "8 m|6 m|4 m",
    "-1|-2",
    "1/2|1/3",
    "₹1,200|₹900",
    "three|2",
    "H2O|CO₂|NH3",
    "Oxygen|Neon|Argon|2 of them",
  )

  expect not ascend(options)
}

test "whole numbers are ascending just when they're sorted" (values: List<i32>) {
  expect ascend(values.map(value => "{value} m").join("|"))
    == (values.size > 1 and values.is_sorted())
}

test "ascending numbers stay, and others move" {
  expect possible("1. How far?\n(A) 1 m\n(B) 2 m\n(C) 3 m\n(D) Far\nAnswer: C") == "C"
  expect possible("1. How far?\n(A) 2 m\n(B) 1 m\n(C) 3 m\n(D) Far\nAnswer: C") == "ABCD"
}

fn numerals_ascend(options: Str) -> Bool {
  excerpts = options.split('|').map(option => whole(option))
  ascending_numerals(excerpts, max(excerpts.size, 2)).size == excerpts.size
}

test "case and punctuation don't change a numeral's wording" {
  expect numerals_ascend(each("Zero order|First-order|second order.", "Class I,|class ii"))
}

test "numerals need the same wording to be one series" {
  options = each(
    "I",
    "II|I|III",
    "F|Cl|I|Br",
    "I|II|Far",
    "XIX|XXI|XX",
    "B2|B12|B6",
    "B1|C2",
    "Class I|Type II",
    "I only|II only|I and II",
    "I and II|II and III",
    "+I effect|-I effect",
  )

  expect not numerals_ascend(options)
}

test "two numerals stay only if the rest are like \"none of the above\"" {
  expect possible("1. Which?\n(A) I\n(B) II\n(C) Other [NEET 2019]\nAnswer: A") == "A"
  expect possible("1. Which?\n(A) I\n(B) II\n(C) It varies\nAnswer: A") == "ABC"
}

test "the options beside ascending numerals may trade places" {
  expect possible("1. Which?\n(A) Red\n(B) I\n(C) II\n(D) III\n(E) Tan\nAnswer: A") == "AE"
}

type Notation = roman | small_roman | word | capitalized_word

const ordinal_words: List<Text> = [
  "Zero", "First", "Second", "Third", "Fourth", "Fifth", "Sixth", "Seventh", "Eighth", "Ninth",
  "Tenth", "Eleventh", "Twelfth",
]

fn roman(value: Int) -> Text {
  "X".repeat(value / 10) + match value % 10 {
    4 => "IV"
    9 => "IX"
    else => "V".repeat(value % 10 / 5) + "I".repeat(value % 5)
  }
}

// A larger pick never gives a smaller numeral.
fn Notation.numeral(self, pick: Pick) -> Text {
  match self {
    :roman => roman(pick + 1)
    :small_roman => roman(pick + 1).lower_ascii()
    :word => ordinal_words[pick * 13 / 20].lower_ascii()
    :capitalized_word => ordinal_words[pick * 13 / 20]
  }
}

table Wording   | before: Str        | after: Str {
  bare          | ""                 | ""
  class         | "Class "           | ""
  order         | ""                 | " order"
  bracketed     | "Iron("            | ") oxide"
  bold          | "**"               | "** only."
  other_numeral | "First law, case " | " of type X"
}

table Ending | text: Str {
  nothing    | ""
  tag        | " [NEET 2019]"
  catch_all  | "\n(Z) None of the above"
  summary    | "\n(Z) No option is correct"
}

type Pick = Int where 0 <= it < 20
type Picks = List<Pick> where 2 <= it.size <= 5

test "numerals stay in place just when they never fall" (
  drawn: Picks,
  notation: Notation,
  wording: Wording,
  ending: Ending,
) {
  picks = each(drawn.sorted(), copy drawn)
  var paper = "1. Which?", never_fall = true
  for place, pick in picks {
    numeral = notation.numeral(pick)
    paper.add("\n({letter(place)}) {wording.before}{numeral}{wording.after}")
    if place > 0 and pick < picks[place - 1] and numeral != notation.numeral(picks[place - 1]) {
      never_fall = false
    }
  }

  paper.add(ending.text.replace("Z", "{letter(picks.size)}") + "\nAnswer: A")
  asked = reader.read_paper(paper).questions[0]
  if never_fall { expect asked.possible_answers() == [0] }
  expect asked.options[..picks.size].all(option => option.pin is not none) == never_fall
}

// None of these is worded like the numerals, though some have one.
table Other | text: Str {
  vague     | "It varies"
  word      | "Red"
  numeral   | "Phase I"
  longer    | "Class I or Class II"
  joined    | "pH3"
}

type ManyPicks = List<Pick> where 3 <= it.size <= 5
type Others = List<(u8, Other)> where 1 <= it.size <= 2

test "three or more numerals stay just when they never fall, and any other option is free" (
  drawn: ManyPicks,
  notation: Notation,
  wording: Wording,
  others: Others,
) {
  picks = each(drawn.sorted(), copy drawn)
  numerals = picks.map(pick => notation.numeral(pick))
  never_fall = numerals == picks.sorted().map(pick => notation.numeral(pick))
  var options = numerals.map(numeral => ("{wording.before}{numeral}{wording.after}", never_fall))
  for (position, other) in others {
    options.insert(Int(position) % (options.size + 1), (other.text, false))
  }

  var paper = "1. Which?"
  for place, (text, _) in options { paper.add("\n({letter(place)}) {text}") }
  tag = each("", " [NEET 2019]")
  asked = reader.read_paper("{paper}{tag}\nAnswer: A").questions[0]
  tagged = if tag.is_empty() { none } else { some(options.size - 1) }

  // "Zero" and the tag's year are also numbers, which stay if half the options have one.
  with_numbers = List.filled_by(options.size, place => {
    place == tagged or options[place].0.lower_ascii().contains("zero")
  })

  are_numbers_kept = 2 * with_numbers.count(has_number => has_number) >= options.size
  for place, (_, stays) in options {
    expect (asked.options[place].pin is not none)
      == (stays or place == tagged or are_numbers_kept and with_numbers[place])
  }
}

test "numbers that only seem to fall, or that are joined to a word, stay in order" {
  (a, b, c) = each(
    ("Carbon-12", "Carbon-13", "Carbon-14"),
    ("pH3", "pH5", "pH7"),
    ("XX", "XXI", "XXII"),
    ("12 pm", "1 pm", "2 pm"),
    ("20% loss", "10% loss", "10% gain"),
    ("2−", "1−", "1+"),
  )

  expect possible("1. Which?\n(A) {a}\n(B) {b}\n(C) {c}\nAnswer: C") == "C"
}
