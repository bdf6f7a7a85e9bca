// Tries a question with two lettered lists, in every two ways of labeling them.
import ./helpers { Case, moved, possible }

table Labels    | text: Str | case: Case {
  brackets      | "(#)"     | :capital
  closing       | "#)"      | :capital
  stop          | "#."      | :capital
  small         | "(#)"     | :small
  small_closing | "#)"      | :small
  small_stop    | "#."      | :small
}

// In the items, 0 to 3 after a # stand for the letters of the `named` labels.
fn Labels.list(self, items: [Str], named: Labels, gap: Str = "\n") -> Text {
  var text = List
    .filled_by(items.size, place => "{@text.replace("#", @case.letter(place))} {items[place]}")
    .join(gap)
  for place in 0..4 { text = text.replace("#{place}", named.case.letter(place)) }
  text
}

const materials: List<Str> = ["Wood", "Glass", "Iron", "Rubber"]

table Lead  | text: Str {
  nothing   | ""
  reasons   | "Why the others fail:\n"
  bonus     | "\nBonus: Which is it?\n"
  direction | "\nDirection: Choose the right code.\n"
  titled    | "\nAssertion and Reason\nDirections: Choose the right code.\n"
}

// None of these uses two of the first list's labels.
table Later | items: Str {
  plain     | "It is dry|It is a solid|It conducts|It is soft"
  codes     | "#0 and R hold|Only #0 holds|Only R holds|Neither holds"
  names     | "Vitamin #1|Vitamin #2|Vitamin #3|A salt"
  words     | "A bad one|A cab ride|#0#2 mains|#3#2 mains"
  reasons   | "Option #0 is dry|Option #1 is clear|It conducts|Option #3 is soft"
}

test "neither list moves if either could be the options" (lead: Lead, later: Later) {
  (first, second) = (each(Labels.all), each(Labels.all))
  options = first.list(materials, first, each("\n", "  ", " "))
  list = second.list(later.items.split('|').list(), first)
  ending = each("Answer: C", "\nAnswer Key\n1. C")
  expect possible("1. Which?\n{options}\n{lead.text}{list}\n{ending}") == "C"
}

test "neither list moves if the first runs down two columns" {
  later = Labels.small.list(materials, :small)
  expect possible("1. Which?\n(A) w  (C) y\n(B) x  (D) z\nBonus:\n{later}\nAnswer: C") == "C"
}

test "neither list moves if the second only names its own items, or is about something else" {
  (first, second) = (each(Labels.all), each(Labels.all))
  rest = each(
    "{each("Why the others fail:", "Bonus")}\n{second.list(["#0 is dry", "#1 is clear", "No"], first)}",
    "Which else?\n{second.list(["Red", "Tan", "Blue", "Both #0 and #1"], second)}",
    "For questions 2 and 3:\n{second.list(["#0 and #1", "#0 only", "#1 only", "No"], first)}",
  )

  expect possible("1. Which?\n{first.list(materials, first)}\n\n{rest}\nAnswer: C") == "C"
}

table Codes | items: Str {
  listed    | "#0 and #2 only|#1 only|#1, #2 and #3|#3 only"
  spread    | "#0 only|#1 only|The two|Nothing"
  one_item  | "Nothing|#0 and #2 only|Everything|It varies"
  ordered   | "#3#1#2#0|#0#1#2#3|#1#0#3#2|#2#3#0#1"
  compared  | "#3 > #1 > #2|#0 > #1 > #2|#1 > #0 > #3|#2 > #3 > #0"
  matched   | "#0-q, #1-p|#0-p, #1-q|#0-r, #1-p|#0-r, #1-q"
  joined    | "#02, #11|#03, #12|#01, #13|#03, #11"
}

test "a second list that uses two of the first's labels is the options, and moves whole" (
  codes: Codes,
) {
  (first, second) = (each(Labels.stop, :closing), each(Labels.small, :small_stop))
  stem = "1. Consider these.\n{first.list(materials, first)}\n{each("", "\nChoose.\n", "\nStudy the above.\n")}"
  var items = codes.items.split('|').list()
  before = "{stem}{second.list(items, first)}\nAnswer: c"
  items.swap(2, 1)
  expect moved(before, 1) == "{stem}{second.list(items, first)}\nAnswer: b"
}

test "a second list that uses the first's labels moves in the same case, or under small labels" {
  (first, second) = each((Labels.stop, Labels.brackets), (:small, :brackets), (:small_stop, :small))
  list = second.list(Codes.ordered.items.split('|').list(), first)
  expect possible("1. Put in order.\n{first.list(materials, first)}\n{list}\nAnswer: C") == "ABCD"
}
