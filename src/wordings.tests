// Tries the rules on wording that doesn't come from the reader's word lists, so that a miss can
// show. The phrases were written by hand, as a teacher would, and the invented words are on no
// list. When a real paper shows a new miss, add its wording here first.
import ./helpers { Case, invented_word, moved, possible, with_last }
import ./letters { Place, letter }

// A word that English doesn't have, though it may end as one does.
data Invented { letters: List<u8>, ending: Ending }

table Ending | text: Str {
  bare       | ""
  plural     | "s"
  past       | "ed"
  adverb     | "ly"
  accented   | "é"
}

fn Invented.text(self) -> Text { invented_word(@letters) + @ending.text }

fn phrases(lines: Str) -> List<Text> {
  lines.lines().flat_map(line => line.split('|').map(phrase => copy phrase.trim()))
}

const like_none_of_the_above = """
  None of the compounds above | All the reasons given above | None of the above-mentioned
  None of the given compounds | None of the listed metals | None of the metals listed
  Nothing above | Not any of the above
  No compound above | Nobody listed above | None of the aforesaid | All the abovementioned
  None of the four gases named here | None of the values shown | All of the given pairs
  Any one of the reasons stated above | All of the earlier reasons | None of the previous
  None of the others | None of the rest | Each of these | Not one of these | None of this
  A value other than those above | Other than these | Some other gas than those listed
  It is none of the gases above | In all the cases above | By all the methods listed
  Under none of the conditions given | All of the elements shown above are metals
  None of the gases above burns | None of the gases above [NEET 2019] | None (2 marks)
  None of the pairs is correctly matched | None of the compounds | All the compounds
  None applies | None is a metal | All apply | All are metals | All are equally likely
  All four | All 3 | All three of them | <b>None of the above</b>
  Other | Others | Something else | Some other value | Not listed | Not listed above
  The correct answer is not given | Not applicable | Impossible to tell | Can't be decided
  Cannot be calculated | Cannot be predicted | Cannot be found from the given data
  Data not sufficient | Information is insufficient | More information is needed
  Nowhere above | Every option | Don't know | Not sure
  """

test "an option that speaks of the others stays last" {
  expect with_last(each(phrases(like_none_of_the_above))) == "ABC"
}

test "an option that speaks of the others stays last even where too much is held back" {
  expect with_last(each("Each of the above", "Every one of the above")) == "C"
  expect with_last("N.O.T.A.") == "BC"
}

test "an option that speaks of the others stays last whatever it calls them" (
  noun: Invented,
  adjective: Invented,
) {
  wording = each(
    phrases(
      "None of the # above | All the # listed | None of the given # | No # above is # | Any of the # given above | In none of these #"
    )
  )
  expect with_last(wording.replace("#", each(noun.text(), "{adjective.text()} {noun.text()}")))
    == "ABC"
}

const nothing_to_mend = """
  No error | No improvement | No improvements | No correction | No improvement required
  No improvement is needed | No correction required | No corrections necessary
  No change required | No substitution required | No replacement is needed | Needs no improvement
  """

test "an option that calls the sentence right as it is stays last, however it's set" {
  wording = each("#", "#.", "**#**", "<i>#</i>").replace("#", each(phrases(nothing_to_mend)))
  expect with_last(each(wording, wording.lower_ascii(), wording.upper_ascii())) == "ABC"
}

const about_some_others = """
  Both the gases above | Neither of the two gases named above | Both gases listed above
  All the gases above except the first | All except the last | Only the first
  Both the first and the second | None of the gases above but the third | Both A and B above
  """

test "an option that speaks of only some of the others keeps them all in place" {
  expect with_last(each(phrases(about_some_others))) == "C"
}

const ordinary_options = """
  No current flows above 5 V | All points above the axis | Light from above | No change
  All living things | None of the heat is lost | The other pole | Any given line | Both poles
  All bodies fall at a given rate | The first law | Only the first stage burns | Each cell divides
  """

test "an ordinary option with the same words still moves" {
  expect with_last(each(phrases(ordinary_options))) == "ABCD"
}

// Returns the letters that the answer may have, given options with a semicolon between each two.
fn among(options: Str, answer: Char) -> Text {
  var paper = "1. Why?\n"
  for place, option in options.split(';').list() {
    paper.add("({letter(place)}) {option.trim()}\n")
  }

  possible("{paper}Answer: {answer}")
}

const ascending = """
  Only one; Only two; Only three; All four | Only one pair; Only two pairs; Only three pairs
  At least one; At least two; At least three | About ten; About twenty; About thirty
  A hundred; A thousand; A million; A billion | one lakh; ten lakh; one crore
  One-third; One-half; Two-thirds | twenty-one; twenty-two; thirty | Nil; One; Two
  Once; Twice; Thrice; Four times | Single; Double; Triple; Quadruple
  Halved; Doubled; Tripled | Twofold; Threefold; Fourfold | Zeroth law; First law; Second law
  minus 3; minus 2; minus 1 | negative 3; negative 2; 0 | 3 below zero; 2 below zero; 0
  —3; —2; —1 | ‑3; ‑2; ‑1 | - 3; - 2; - 1 | -$3; -$2; $0 | $-3$; $-2$; $0$ | -1/2; -1/3; 1/3
  BC 300; BC 200; AD 1 | 300 bc; 200 bc; 100 bc | 5th century BCE; 4th century BCE
  500 years ago; 400 years ago | 9 am; 11 am; 1 pm | 26 January; 2 March; 15 August
  x ÷ 4; x ÷ 3; x ÷ 2 | g/4; g/2; 2g | 1/√3; 1/√2; 1 | cos 90°; cos 60°; cos 45°
  1 1/4; 1 1/2; 1 3/4 | 1 in 1000; 1 in 100; 1 in 10 | 1:5; 1:4; 1:3 | 1/1,000; 1/100; 1/10
  1e-3; 1e-2; 1 | 10⁻³; 10⁻²; 1 | 2^-3; 2^-2; 1 | 900; 1 000; 1 100 | 0,5; 0,75; 1,25
  approx.5; approx.10; approx.15 | No.9; No.10; No.11 | Rs.900; Rs.1000 | १; २; ३ | Ⅰ; Ⅱ; Ⅲ
  **9**; **10**; **11** | Less than 5; 5-10; More than 10 | 2; 4; None of the values above
  Twelfth century; Nineteenth century; Twentieth century | INR900; INR1000 | USD5; USD10
  """

test "ascending numbers stay in order, however they're written" {
  answer = each('A', 'B')
  expect among(each(phrases(ascending)), answer) == "{answer}"
}

test "numbers stay just when they ascend, whatever their wording" (
  before: Invented,
  after: Invented,
) {
  numbers = each(["9", "10", "11"], ["-2.5", "-1", "0"], ["two", "nine", "ten"], ["IV", "V", "IX"])
  options = numbers.map(number => "{before.text()} {number} {after.text()}")
  expect among(options.join(";"), 'B') == "B"
  expect among(options.reversed().join(";"), 'B') == "ABC"
}

test "other options with such words still move" {
  options =
    each(phrases("Only two; Only one; Only three | The red one; Blue; Green | No.10; No.9; No.11"))
  expect among(options, 'B') == "ABC"
}

// A solution's wording, with # and % for the letters of two options.
data Remark { wording: Text, first: Int, second: Int, case: Case, labels: Case }

// Prints the paper with its answer at `to`, having traded places with option C.
fn Remark.paper(self, to: Int) -> Text {
  var order = [0, 1, 2, 3], paper = "1. Why?\n"
  order.swap(2, to)
  for place, was in order {
    paper.add("({@labels.letter(place)}) {["Red", "Tan", "Blue", "Pink"][was]}\n")
  }

  solution =
    @wording.replace("#", @case.letter(order[@first])).replace("%", @case.letter(order[@second]))
  "{paper}Answer: {@labels.letter(to)}\n{solution}"
}

// Each letter has to follow its option, or else keep it from moving. That's tried from every order
// of the options, so it also covers what a second run makes of the first run's letters.
fn expect_never_stale(wording: Str, case: Case, labels: Case) {
  for first in 0..4 {
    for second in 0..4 {
      if (second == first) == wording.has('%') { continue }
      remark = Remark { wording, first, second, case, labels }
      for to in [0, 1, 3] {
        after = moved(remark.paper(2), Place(to))
        if after != "it can't move" { expect after == remark.paper(to) }
      }
    }
  }
}

const remarks_in_any_case = """
  Option # is right. | Option-# is right. | Option(#) is right. | Option # fail here.
  Options # and % differ. | Options #, % look alike. | Options # or % work. | Options #/% work.
  Options # as well as % work. | Option # and not % work. | Option # vs % differ.
  The right option is # copper. | # is the answer. | Ans is #. | That leaves #. | Key: #
  [#] is right. | #) is right. | "#" is right. | '#' fits. | Hence "#". | i.e.(#) | ⇒(#) | (#)(%) fail.
  Not #, as it sinks. | #: too heavy. | (see #) | Graph (#) is linear. | ∴ # | #'s claim is false.
  """

test "a letter in a solution never goes stale" {
  set_time_limit(120s)
  expect_never_stale(each(phrases(remarks_in_any_case)), each(Case.all), each(Case.all))
}

const remarks_in_the_labels_case = """
  So, # it is. | We pick #. | Go with # here. | Many choose # too quickly. | Compare # with %.
  **#** fits. | # - too heavy. | # cannot hold. | # contradicts the data. | # gave 5. | # won't do.
  Answer # ignores friction. | Distractor # ignores friction. | Salt # is soluble. | Graph-# is linear.
  Between # and % pick the lighter. | Either # or % could work. | # and % look alike. | #&% look alike.
  Neither # nor % work. | For x = 2, # gives 5. | At step 2 # is wrong. | Tick # only. | =># | Hence,#.
  \\boxed\{#} | Hence <b>#</b>. | Hence \\(#\\). | The answer is # obviously. | Option no. # fits.
  # put the sign wrong. | # option is wrong. | # didn't count it. | # couldn't be. | # drew it badly.
  So $#$ is wrong. | `#` is the correct option. | Hence $#$. | Options #% fail. | Choice# fits.
  See option_#. | Lemons have vitamin K, and # fails. | Option <b>#</b> fits. | Hence \\textbf\{#}. | ∴#
  Eliminate # first. | Students pick # often. | Mark # straight away. | Only # fit. | Option# is right.
  """

test "a letter in the labels' case never goes stale, even with little to go by" {
  set_time_limit(120s)
  case = each(Case.all)
  expect_never_stale(each(phrases(remarks_in_the_labels_case)), case, case)
}

test "a capital with little to go by never goes stale beside small labels" {
  set_time_limit(120s)
  expect_never_stale(each(phrases(remarks_in_the_labels_case)), :capital, :small)
}

test "a capital that opens a sentence never goes stale, if no article could stand there" (
  word: Invented,
) {
  wording = each("# @ the sign.", "# @ its mass.", "# Zq@ sinks.", "#\n@ sinks.", "#\t@ sinks.")
  expect_never_stale(wording.replace("@", word.text()), :capital, each(Case.all))
}

test "a capital between any two words never goes stale" (before: Invented, after: Invented) {
  expect_never_stale("{before.text()} # {after.text()}.", :capital, each(Case.all))
}

test "nothing moves if a solution speaks of the options on one side of a letter" {
  solution = each(
    phrases(
      "Options before C fail. | All the choices after (b) fail. | Options up to B fail. | The options from B on fail."
    )
  )
  expect possible("1. Why?\n(A) w\n(B) x\n(C) y\n(D) z\nAnswer: C\n{solution}") == "C"
}

test "a small letter that's plainly something else holds nothing back" {
  solution = each(
    phrases("I'd add a drop. | Take mass m and a ball. | So sin(c) = 1. | The answer is a prime.")
  )
  expect possible("1. Why?\n(A) w\n(B) x\n(C) y\n(D) z\nAnswer: C\n{solution}") == "ABCD"
}

// A list's letters stay alphabetical, and the others stay in their roles.
const lists = "Both # and % | Either # or % | (#) and (%) only | Only # & % | All except # and % | #, % are true"
const other_mentions = """
  # but not % | # as well as % | # is true, % is false | Both # and %, in daylight | More # than %
  Same as #, not % | A mix of # and % | #, because of % | # + % | # followed by % | Options # and % together
  """

fn paper_mentioning(wording: Str, named: [Int], case: Case, to: Int) -> Text {
  var order = [0, 1, 2, 3], paper = "1. Why?\n"
  order.swap(2, to)
  var places = named.map(place => order[place])
  if phrases(lists).has(wording) { places.sort() }
  last = wording.replace("#", case.letter(places[0])).replace("%", case.letter(places[1]))
  options: List<Text> = ["Red", "Tan", "Blue", last]
  for place, was in order { paper.add("({case.letter(place)}) {options[was]}\n") }
  "{paper}Answer: {case.letter(to)}"
}

test "a letter in an option never goes stale" {
  (wording, case) = (each(phrases(lists) + phrases(other_mentions)), each(Case.all))
  for named in [[0, 1], [0, 2], [1, 2], [1, 0], [2, 0], [2, 1]] {
    for to in [0, 1, 3] {
      after = moved(paper_mentioning(wording, named, case, 2), Place(to))
      if after != "it can't move" { expect after == paper_mentioning(wording, named, case, to) }
    }
  }
}

test "an \"a\" that may be the article isn't rewritten in an option either" {
  expect possible("1. Why?\n(a) w\n(b) x\n(c) y\n(d) b, not a choice\nAnswer: c") == "BCD"
}

// Each of these may come before an option's letter, but also before anything else.
const lead_ins = """
  The only choice is | The best option must be | Other alternatives are | Take this option:
  In this option | So the answer is | Hence, | This rules out
  """

// Each starts with a letter that's part of it. # is any word.
const terms = """
  a # rod | a fixed # | a right angle | a series circuit | a $5$ ohm # | a "soft" # | a while loop
  C-14 # | D-# | C. V. # | B.R. # | D.C. # | A.C. | C. # cells | c = 3 | B/2 | a + b
  """

test "a letter that's part of a term is never rewritten" {
  word = Invented { letters: [], ending: each(Ending.all) }
  term = each(phrases(terms)).replace("#", word.text())
  text = "{each(phrases(lead_ins))}{each(" ", "\n  ")}{term}."
  labels = each(Case.all)
  remark = Remark { wording: text, first: 0, second: 0, case: labels, labels }
  for to in [0, 1, 3] {
    after = moved(remark.paper(2), Place(to))
    if after != "it can't move" { expect after == remark.paper(to) }
  }
}

// Each gives the symbol @ for a thing called #.
const symbols = """
  Its unit is the #, (@). | The #, (@), is the unit. | Use the #,(@). | It's the **#**, **(@)**.
  The #, (@), a base unit, fits. | So it's the #, (@), and E is wrong. | It's the #, (@), and B fails.
  """

test "a symbol that commas set off is never rewritten, and its option stays" (thing: Invented) {
  (symbol, case, labels) = (each(0..4), each(Case.all), each(Case.all))
  text = each(phrases(symbols)).replace("#", thing.text()).replace("@", case.letter(symbol))
  remark = Remark { wording: text, first: 0, second: 0, case, labels }
  paper = remark.paper(2).replace("Why?", each("Why?", "Is point {case.letter(symbol)} on it?"))
  for to in [0, 1, 3] {
    after = moved(paper, Place(to))
    if symbol == to or symbol == 2 { expect after == "it can't move" }
    expect after == "it can't move" or after.ends_with(text)
  }
}

const options_after_commas = """
  Hence, (#). | It floats, so, (#). | Thus, (#), as shown. | THEREFORE, (#). | Of these, (#) is wrong.
  Two sink, (#), (%). | Of these, (#), (%), and no others sink. | Options (#), (%), then, fail.
  """

test "an option's letter after a comma is still rewritten in a list or a conclusion" {
  case = each(Case.all)
  remark = Remark {
    wording: each(phrases(options_after_commas)),
    first: 2,
    second: 1,
    case,
    labels: case,
  }

  expect moved(remark.paper(2), 1) == remark.paper(1)
}

// A way of writing a value, which is from -39 to 39.
type Notation = hyphened | joined | roman | charge | change | odd_minus | clock | bare_clock | date

fn Notation.written(self, value: Int, word: Str) -> Text {
  (size, count) = (value.abs(), value + 40)
  hour = (count / 4 + 11) % 12 + 1
  minutes = (count % 4 * 15).zero_pad(2)
  match self {
    :hyphened => "{word}-{count}"
    :joined => "{word}{count}"
    :roman => "{word} "
      + ["", "X", "XX", "XXX", "XL", "L", "LX", "LXX"][count / 10]
      + ["", "I", "II", "III", "IV", "V", "VI", "VII", "VIII", "IX"][count % 10]
    :charge => "{size}{if value < 0 { "−" } else { "+" }}"
    :change => "{size}% {if value < 0 { "decrease" } else { "increase" }}"
    :odd_minus => "{if value < 0 { "\u{2010}" } else { "" }}{size} {word}"
    :clock => "{hour}.{minutes} {if count < 48 { "a.m." } else { "p.m." }}"
    :bare_clock => "{hour}:{minutes}"
    :date => "{count % 7 * 4 + 1}/{count / 7 + 1}/1950"
  }
}

type Value = Int where -39 <= it <= 39
type Values = List<Value> where 2 <= it.size <= 5

test "values that ascend stay in order, in any notation" (values: Values, word: Invented) {
  notation = each(Notation.all)
  options = values.sorted().map(value => notation.written(value, word.text()))
  expect among(options.join(";"), 'B') == "B"
}

// Each is a chemical's name, with # for digits and @ for any word.
const chemical_names = """
  @-#-ene | @-#-ol | @an-#-one | @-#-en-#-yne | cis-@-#-ene | **@-#-ene** | @‑#‑ene | @-#-ENE gas
  """

test "digits inside a name hold nothing back" (values: Values, word: Invented) {
  name = each(phrases(chemical_names)).replace("@", word.text())
  options = values.sorted().map(value => name.replace("#", "{value.abs()}"))
  expect among(options.join(";"), 'B') == "ABCDE"[..options.size]
}

test "a number beside a hyphen that isn't inside a name stays in order" (
  values: Values,
  word: Invented,
) {
  wording =
    each(phrases("@-# | #-@ | @ #-@ | @-# @ | @-#- @ | @-#-5 | # g of @-2-ene | @-2-ene, # g"))
  options = values.sorted().map(value => {
    wording.replace("@", word.text()).replace("#", "{value + 40}")
  })

  expect among(options.join(";"), 'B') == "B"
}

const endings = """
  N/A | N.A. | NA | Not available | Can not say | Can not be determined | Neither is red
  Neither of them is red | Pink [NEET 2019] | Pink (JEE Main 2020, Shift 1) | Pink (4 points)
  Pink (2 Marks) | Pink [Easy] | Pink   Ans: C | Pink (Answer: C) | Pink  Ans. (c)
  """

test "what belongs last stays last, however it's set" {
  ending = each(phrases(endings))
  (plain, rest) = if ending.strip_prefix("Pink ") is some(tag) {
    ("Pink ", tag.trim())
  } else {
    ("", ending)
  }

  styled = each("#", "#.", "**#**", "_#_", "<i>#</i>").replace("#", rest)
  expect not with_last("{plain}{styled}").has('D')
}

test "a last option that only looks like those still moves" {
  expect with_last(each("Na", "Iron (III)", "Ice (s)", "The answer varies", "Neither pole"))
    == "ABCD"
}

table Position | digit: Str | roman: Str | word: Str | ordinal: Str {
  first        | "1"        | "i"        | "one"     | "first"
  second       | "2"        | "ii"       | "two"     | "second"
  third        | "3"        | "iii"      | "three"   | "third"
  fourth       | "4"        | "iv"       | "four"    | "fourth"
  fifth        | "5"        | "v"        | "five"    | "fifth"
}

fn five_options(solution: Str, stem: Str = "Why?") -> Text {
  "1. {stem}\n(A) Red\n(B) Tan\n(C) Blue\n(D) Pink\n(E) Gray\nAnswer: C\n{solution}"
}

test "however a solution gives an option's position, that option stays" (noun: Invented) {
  position = each(Position.all)
  number = each(position.digit, position.roman)
  solution = each(
    "Option {number} fails.",
    "Choice no. {position.word} fails.",
    "Statement {number} fails.",
    "Hence ({number}).",
    "Ans. ({position.digit})",
    "The answer is ({number}).",
    "({number}) is wrong.",
    "The {position.ordinal} statement fails.",
    "The {position.ordinal} {noun.text()} is wrong.",
    "The {position.ordinal} gives 5.",
    "The {position.ordinal} of the options fails.",
    "The first {position.word} options fail.",
  )

  expect possible(five_options(solution)) == "C"
}

test "a range of options stays, however it's written" {
  range = each(
    phrases("A—D | A‑D | A till D | A until D | A up to D | A thru D | B onwards | B and later")
  )
  expect not possible(five_options("Options {range} fail.").replace("Answer: C", "Answer: E"))
    .has('C')
}

test "a number that stands for something else holds nothing back" {
  solution = each(
    phrases("From (1) and (2), x = 3. | Hence 3. | The first law is used. | The answer is 4 m.")
  )
  expect possible(five_options(solution)) == "ABCDE"
  expect possible(five_options("", "Choose the right option. Two balls fall.")) == "ABCDE"
  stem = "Which hold?\nStatement I: x\nStatement II: y"
  expect possible(five_options(each("Statement II is wrong.", "The first statement fails."), stem))
    == "ABCDE"
}

test "an option that's worked out from its neighbor keeps them all in place" {
  wording = each(phrases("Opposite of # | Twice # | Same as # | The reverse of #"))
  expect with_last(
    wording.replace("#", each("above", "the above", "the previous value", "the preceding"))
  ) == "C"
}
