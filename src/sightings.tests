import ./excerpt { whole }
import ./letters { letter }

fn seen(text: Str) -> Text {
  sightings(whole(text), 4).map(one => "{letter(one.mention.place)} {one.reading.name}").join(", ")
}

test "letters after a word for an option are cited" {
  text =
    each("Option C", "see choice (c).", "(option **C**)", "The right option is C.", "option\nC")
  expect seen(text) == "C cited"
  expect seen("Options A, B, and D fail") == "A cited, B cited, D cited"
  expect seen("Option A describes a gas") == "A cited"
  expect seen("Option (b), a common slip") == "B cited"
}

test "one option vouches only for the first letter" {
  expect seen("Pick option C, B being the field") == "C cited, B unsure"
  expect seen("Option A and B fail") == "A cited, B likely"
}

test "verdicts, conclusions and brackets are likely" {
  text = each(
    "C is correct.",
    "So only C is the right answer",
    "The answer must be C.",
    "Hence, C.",
    "This rules out C.",
    "Hence (c) holds.",
    "(C) forgets the sign.",
    "The sign in (C) is off.",
  )

  expect seen(text) == "C likely"
  expect seen(each("Both A and C.", "But (a) and (c) fail.", "A and C are wrong"))
    == "A likely, C likely"
}

test "words and units aren't letters" {
  expect seen(each("A ball has a mass.", "It is 5 A at 20 °C.", "A 5 kg ABC v_B 2a", "x and E"))
    == ""
}

test "named things aren't options" {
  expect seen(each("vitamin C", "Let C be it", "P(C) = 1", "so $C$ grows")) == "C name"
  expect seen("the points A, B and C") == "A name, B name, C name"
}

test "anything else is unsure" {
  text = each(
    "C gives 5",
    "carbon (C)",
    "the boiling point (C)",
    "C = Q/V",
    "the answer is C/2",
    "C is right of the lens",
    "Statement C is wrong",
    "At this point C fails",
    "C) too small",
    "C's value",
    "Both C and R are true",
  )

  expect seen(text) == "C unsure"
  expect seen(each("A gives 5", "A wrongly adds", "A took the root", "The answer is a prime"))
    == "A unsure"
}

test "a range covers the letters inside it" {
  expect seen(each("Options A to C", "(a)–(c)")) == "A unsure, B unsure, C unsure"
}

table Word | text: Str {
  a        | "A"
  b        | "b"
  c        | "(C)"
  open     | "("
  close    | ")"
  option   | "option"
  joiner   | " and "
  both     | "both"
  dash     | "-"
  space    | " "
  line     | "\n"
  verdict  | " is right"
  stop     | "."
}

test "whatever the words, each sighting is at a letter" (words: List<Word>) {
  text = words.map(word => word.text).join("")
  for one in sightings(whole(text), 4) { expect text[one.mention.at].is_letter() }
}
