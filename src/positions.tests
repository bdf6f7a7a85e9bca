import ./helpers { possible }

fn with_last(option: Str, solution: Str = "") -> Text {
  possible("1. Why?\n(A) Red\n(B) Green\n(C) Blue\n(D) {option}\nAnswer: C\n{solution}")
}

test "none of the above stays last" {
  option = each(
    "None of the above",
    "none of these.",
    "**All of the above**",
    "All the above are correct",
    "None",
    "NOTA",
    "More than one of the above",
    "It may be any of these colors",
    "Cannot be determined",
    "Data inadequate",
    "None of the options provided",
    "None of the options listed here",
    "None of the other options",
    "All of the options provided",
    "No option is correct",
  )

  expect with_last(option) == "ABC"
}

test "an ordinary option with such a word moves" {
  option = each("All metals", "None of the light escapes", "Above the lens", "Both ends")
  expect with_last(option) == "ABCD"
}

test "all of the above keeps the same options above it" {
  expect possible("1. Why?\n(A) x\n(B) y\n(C) All of the above\n(D) z\nAnswer: A") == "AB"
  expect possible("1. Why?\n(A) x\n(B) y\n(C) Both of the above\n(D) None\nAnswer: A") == "AB"
}

test "numbers ascend in spite of catch-alls" {
  expect possible("1. Why?\n(A) 1\n(B) 2\n(C) Both\n(D) Neither\n(E) Can't say\nAnswer: A") == "A"
}

test "nothing moves if options are named by position" {
  expect with_last(each("Same as above", "Both of the above", "Only the first two")) == "C"
  solution = each("The third option fits.", "The first two choices fail.", "See option 3.")
  expect with_last("Pink", solution) == "C"
  expect with_last("Pink", "By the second law, the other options fail.") == "ABCD"
}

test "numerals mean options unless the stem has them" {
  expect with_last(each("Both 1 and 2", "Neither (i) nor (iii)")) == "C"
  expect possible("1. Which?\nI. x\nII. y\n(A) I\n(B) II\n(C) Both I and II\nAnswer: C") == "ABC"
}
