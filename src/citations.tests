// Tries letters that cite something else, beside wordings that look like them and do name options.
import ./helpers { Case, moved }
import ./letters { Place }

type Site = option | solution | key | solutions

data Setting { site: Site, labels: Case }

// Prints the paper with its third option, which is right, at `to`. That's what a $ in `text` means.
fn Setting.paper(self, text: Str, to: Place) -> Text {
  answer = @labels.letter(to)
  said = text.replace("$", answer)
  var options: List<Text> = ["Red", "Tan", "Blue", if @site is :option { said } else { "Pink" }]
  options.swap(2, to)

  var paper = "1. Why?\n"
  for place, option in options {
    paper.add("({@labels.letter(place)}) {option.replace("\n", "\n  ")}\n")
  }

  paper + match @site {
    :option => "Answer: {answer}"
    :solution => "Answer: {answer}\n{said}"
    :key => "Answer Key\n1. {answer}\nIt is so.\n{said}"
    :solutions => "Answer Key\n1. {answer}\nSolutions\n1. It is so.\n{said}"
  }
}

// The letter at the # stays as it is, and so does its option.
fn expect_kept(wording: Str, place: Place, case: Case, setting: Setting) {
  text = wording.replace("#", case.letter(place)).trim()
  paper = setting.paper(text, 2)
  for to in [0, 1] {
    after = moved(paper, Place(to))
    expect after
      == if place == to or place == 2 { "it can't move" } else { setting.paper(text, Place(to)) }
  }
}

// The text before a citation's letter, with % for any number.
table Lead  | text: Str {
  article   | "Article 19 (%) "
  tight     | "Article 19(%)"
  roman     | "Rule % (iv) "
  inserted  | "Section 124 (%A) "
  square    | "Order 7 [%] "
  deeper    | "Section 2 (%) (z) "
  wrapped   | "Article 19 (%)\n"
  figure    | "Fig. "
  figures   | "FIGS. "
  equation  | "eq. "
  equations | "Eqn. "
  clause    | "sub-cl. "
  schedule  | "Sch. "
  caption   | "Figure %. "
  colon     | "Diagram: "
  numbered  | "Fig. no. "
}

type Cited = Int where 0 <= it <= 2

test "a citation is saved as it was, and its option stays" (
  number: u8,
  place: Cited,
  case: Case,
  setting: Setting,
) {
  set_time_limit(120s)

  // Among the options, a letter in brackets that starts a line is a label.
  gap = if setting.site is :option { " " } else { "\n" }
  lead = each(Lead.all).text.replace("%", "{number}").replace("\n", gap)
  wording = each("@(#)", "It is shown in @(#).", "As @(#) says, it holds.", "@(#) is wrong.")
  expect_kept(wording.replace("@", lead), place, case, setting)
}

test "a section's clause in the key isn't taken for a heading" {
  expect_kept("Section 124 (1) (#)", 0, :capital, Setting { site: :key, labels: :capital })
}

test "a copyright line is saved as it was too" (case: Case, setting: Setting) {
  footer = each(
    "All rights reserved. (#) 2027 Apex Classes",
    "(#) Apex Classes, Kota. All Rights Reserved.",
    "Copyright: (#) Apex Classes",
    "Apex Classes, (#) 2026-27",
    "Page 4 - (#) 2027 by Apex Classes",
    "(#) 2027",
  )

  // A list that goes through the options is rewritten, but the footer is no part of it.
  listed = "(A) Too warm.\n(B) Too pale.\n"
  cased = if setting.labels is :small { listed.lower_ascii() } else { listed }
  review = if setting.site is :option { "" } else { each("", cased) }
  expect_kept(review + footer, 2, case, setting)
}

test "wordings that only look like citations still name options" (labels: Case) {
  setting = Setting { site: each(Site.solution, :key, :solutions), labels }
  text = each(
    "Ans. ($)",
    "It is blue, i.e. ($)",
    "The answer is ($) 1947",
    "It ended then, i.e. ($) 1947.",
    "So, ($) 1947.",
    "It ended. ($) 1947 is right.",
    "It is the law of copyright. Hence ($).",
    "See the figure. ($) is right.",
    "From eq. (1), ($) is right.",
    "It holds (1)\n($) is right.",
  )

  expect moved(setting.paper(text, 2), 0) == setting.paper(text, 0)
}

test "an entry whose number is in brackets still names an option" {
  key = each("(1) ($)", "(1) ($) It is blue.", "(1) ($)\nHence ($).")
  paper = "1. Why?\n(a) #\n(b) Tan\n(c) %\nAnswer Key\n{key}"
  expect moved(paper.replace("#", "Red").replace("%", "Blue").replace("$", "c"), 0)
    == paper.replace("#", "Blue").replace("%", "Red").replace("$", "a")
}
