// Tries file names and web addresses, and options that are only the labels of a picture.
import ./helpers { Case, moved, possible }
import ./letters { Place, letter }

// The part of a name that tells the pictures apart, with # for a letter and % for a number.
table Name    | text: Str {
  hyphened    | "option-#"
  short       | "q2-opt-#"
  underscored | "choice_#"
  joined      | "option#"
  bare        | "#"
  listed      | "options-#-and-b"
  numbered    | "option-%"
  counted     | "%"
  catch_all   | "none-of-the-above-#"
}

// Where the name goes, at the @.
table Address | text: Str {
  file        | "@.png"
  path        | "img/2027/@.SVG"
  windows     | "D:\\pics\\@.jpeg"
  emphasized  | "_@.pdf_"
  picture     | "![](@.png)"
  spaced      | "![graph](my pics/answer (c) @)"
  link        | "[graph](@ \"Graph\")"
  tag         | "<img src=\"my pics/@\">"
  anchor      | "<a href='@'>graph</a>"
  web         | "https://example.org/@"
  query       | "<http://example.org/?answer=(c)&q=1#@>"
  host        | "www.@.example"
  shortened   | "(youtu.be/@)"
}

data Drawn { name: Name, address: Address, case: Case }

fn Drawn.text(self, place: Place) -> Text {
  name = @name.text.replace("#", @case.letter(place)).replace("%", "{place + 1}")
  @address.text.replace("@", name)
}

// Prints a question whose right option, which is the third, has traded places with the one at `to`.
fn paper(options: [Text], to: Place, solution: Str = "") -> Text {
  var shown = copy options, text = "1. Which?\n"
  shown.swap(2, to)
  for place, option in shown { text.add("({letter(Place(place))}) {option}\n") }
  "{text}Answer: {letter(to)}\n{solution.replace("$", "{letter(to)}")}"
}

test "pictures move whole, and the key follows the right one" (case: Case) {
  drawn = Drawn { name: each(Name.all), address: each(Address.all), case }
  options = List.filled_by(4, place => drawn.text(Place(place)))
  for to in [0, 1, 3] {
    expect moved(paper(options, 2), Place(to)) == paper(options, Place(to))
  }
}

test "an address in a solution is saved as it was, and the letters beside it follow the move" (
  drawn: Drawn,
) {
  wording = each("See @ for the graph. Hence ($).", "Option $: @", "It's at @. Option $ fits.")
  solution = wording.replace("@", drawn.text(each(0, 2)))
  options: List<Text> = ["Red", "Tan", "Blue", "Pink"]
  expect moved(paper(options, 2, solution), 0) == paper(options, 0, solution)
}

test "a file name of an unknown kind is saved as it was, and its option stays" {
  name = each("option-c.zqx", "option(c).png", "why-option-C.z7")
  expect possible(paper(["Red", "Tan", "Blue", "Pink"], 2, "See {name} too.")) == "C"
}

test "options that are only a picture's labels stay, in whatever order they are" (
  swaps: List<(u8, u8)>,
) {
  var order = [0, 1, 2, 3]
  for (first, second) in swaps { order.swap(Int(first % 4), Int(second % 4)) }
  wording = each("Option #", "choice (#)", "Option # in the figure", "![Option #](#.png)")
  options = order.list().map(place => wording.replace("#", "{letter(Place(place))}"))
  expect possible(paper(options, 2)) == "C"
}

test "an option that names its own letter stays, and the others still move" {
  expect possible(paper(["Red", "Option B", "Blue", "Pink"], 2)) == "ACD"
}

test "an option that names one that names others is still rewritten" {
  expect moved(paper(["Red", "Tan", "Options A and B", "All but option C"], 2), 0)
    == paper(["Red", "Tan", "Options B and C", "All but option A"], 0)
}
