import ./excerpt { whole }

fn label_of(line: Str) -> Text? { heading_on(whole(line))?.section.label() }

test "a heading has a word and a name, and may have a title" {
  (word, shown) = each(("Section", "Section"), ("SECTION", "Section"), ("part", "Part"))
  name = each("A", "b", "12", "IV", "xii")
  title = each("", ": Physics", " - Physics", "—Physics", " (20 marks)", " [Physics]")
  (before, after) = each(("", ""), ("  ", " "), ("## ", " ##"), ("**", "**"), ("> __", "__"))
  line = "{before}{word}{each(" ", "-", " - ")}{name}{after}{title}"
  expect label_of(line) == "{shown} {name.upper_ascii()}"
}

test "other lines aren't headings" {
  line = each(
    "Section",
    "Section -",
    "SectionA",
    "Sections A and B",
    "Section A Physics",
    "Section A.",
    "Section 2.1",
    "Section AB",
    "Part One",
    "Part (a)",
    "Part B is wrong",
    "Part-time",
    "See Section B",
    "(A) Part B",
  )

  expect label_of(line) is none
}
