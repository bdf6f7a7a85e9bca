import ./helpers { possible, with_last }

test "none of the above stays last" {
  option = each(
    "None of the above",
    "none of these.",
    "**All of the above**",
    "All the above are correct",
    "None",
    "NOTA",
    "More than one of the above",
    "It may be any of these colors",
    "Cannot be determined",
    "Data inadequate",
    "None of the options provided",
    "None of the options listed here",
    "None of the other options",
    "All of the options provided",
    "No option is correct",
  )

  expect with_last(option) == "ABC"
}

test "an ordinary option with such a word moves" {
  option = each("All metals", "None of the light escapes", "Above the lens", "Both ends")
  expect with_last(option) == "ABCD"
}

test "the word for an option has to be among the first five, after none, all or no" {
  option =
    each("None of the three pupils answers", "Not an option", "Noble choice", "Almost no choice")
  expect with_last(option) == "ABCD"
}

test "an option that sums up only some of the others keeps them all in place" {
  option = each(
    "All options except the last one",
    "None of first two choices",
    "All except the previous option",
    "No option but the one above",
    "None of the two options above",
    "All of these but option 2",
  )

  expect with_last(option) == "C"
  expect with_last("No option in the above list") == "ABC"
}

test "all of the above keeps the same options above it" {
  expect possible("1. Why?\n(A) x\n(B) y\n(C) All of the above\n(D) z\nAnswer: A") == "AB"
  expect possible("1. Why?\n(A) x\n(B) y\n(C) Both of the above\n(D) None\nAnswer: A") == "AB"
}

test "numbers ascend in spite of catch-alls" {
  expect possible("1. Why?\n(A) 1\n(B) 2\n(C) Both\n(D) Neither\n(E) Can't say\nAnswer: A") == "A"
}

test "nothing moves if options are named by position" {
  expect with_last(each("Same as above", "Both of the above", "Only the first two")) == "C"
  solution = each("The third option fits.", "The first two choices fail.", "See option 3.")
  expect with_last("Pink", solution) == "C"
  expect possible("1. Is the last option right?\n(A) x\n(B) y\nAnswer: A") == "A"
  expect possible("1. Why?\n(A) x\n(B) y\n\nSkip the last option.\nAnswer: A") == "A"
  expect with_last("Pink", "By the second law, the other options fail.") == "ABCD"
}

test "numerals mean options unless the stem has them" {
  expect with_last(each("Both 1 and 2", "Neither (i) nor (iii)")) == "C"
  expect possible("1. Which?\nI. x\nII. y\n(A) I\n(B) II\n(C) Both I and II\nAnswer: C") == "ABC"
}

type Noun = option | choice | alternative | answer | statement
type Lettering = as_written | capitals | small | bold

// Each counts as one word.
table Filler | text: Str {
  of         | "of"
  the        | "the"
  other      | "other"
  provided   | "provided"
  here       | "here,"
  previous   | "previous"
  hyphenated | "so-called"
  possessive | "author's"
  bracketed  | "(many)"
}

type Fillers = List<Filler> where it.size <= 3

test "an option that sums up the others acts like none of the above" (
  noun: Noun,
  is_plural: Bool,
  before: Fillers,
  after: Fillers,
  lettering: Lettering,
) {
  var words: List<Text> = [each("None", "All", "No")]
  for filler in before { words.push(filler.text) }
  words.push(if is_plural { "{noun.name}s" } else { copy noun.name })
  for filler in after { words.push(filler.text) }
  text = match lettering {
    :as_written => words.join(" ")
    :capitals => words.join(" ").upper_ascii()
    :small => words.join(" ").lower_ascii()
    :bold => "**{words.join(" ")}**."
  }

  (place, answer) = (each(1..4), each("A", "B", "C", "D"))
  expect possible(among(text, place, answer)) == possible(among("None of the above", place, answer))
}

fn among(option: Str, place: Size, answer: Str) -> Text {
  var options: List<Text> = ["Red", "Green", "Blue"]
  options.insert(place, option)
  "1. Why?\n(A) {options[0]}\n(B) {options[1]}\n(C) {options[2]}\n(D) {options[3]}\nAnswer: {answer}"
}

test "what belongs at the end of the options stays there" {
  option = each("N/A", "Neither is a metal", "Pink **[NEET 2019]**", "Pink   Ans: C")
  expect not with_last(option).has('D')
}

test "an option that's named by its number or its neighbor stays" {
  solution = each("Option three is right.", "The third statement is correct.", "Ans. (3)")
  expect with_last("Pink", solution) == "C"
  expect with_last("Opposite of above") == "C"
}
