// Tries the rules on wording that doesn't come from the reader's word lists, so that a miss can
// show. The phrases were written by hand, as a teacher would, and the invented words are on no
// list. When a real paper shows a new miss, add its wording here first.
import ./helpers { possible }
import ./letters { letter }

// A word that English doesn't have, though it may end as one does.
data Invented { letters: List<u8>, ending: Ending }

table Ending | text: Str {
  bare       | ""
  plural     | "s"
  past       | "ed"
  adverb     | "ly"
  accented   | "é"
}

fn Invented.text(self) -> Text {
  "zq" + @letters.first_items(6).map(byte => "{Char(97 + byte % 26)}").join("") + @ending.text
}

fn phrases(lines: Str) -> List<Text> {
  lines.lines().flat_map(line => line.split('|').map(phrase => copy phrase.trim()))
}

fn with_last(option: Str) -> Text {
  possible("1. Why?\n(A) Red\n(B) Green\n(C) Blue\n(D) {option}\nAnswer: C")
}

const like_none_of_the_above = """
  None of the compounds above | All the reasons given above | None of the above-mentioned
  None of the given compounds | None of the listed metals | None of the metals listed
  Nothing above | Not any of the above
  No compound above | Nobody listed above | None of the aforesaid | All the abovementioned
  None of the four gases named here | None of the values shown | All of the given pairs
  Any one of the reasons stated above | All of the earlier reasons | None of the previous
  None of the others | None of the rest | Each of these | Not one of these | None of this
  A value other than those above | Other than these | Some other gas than those listed
  It is none of the gases above | In all the cases above | By all the methods listed
  Under none of the conditions given | All of the elements shown above are metals
  None of the gases above burns | None of the gases above [NEET 2019] | None (2 marks)
  None of the pairs is correctly matched | None of the compounds | All the compounds
  None applies | None is a metal | All apply | All are metals | All are equally likely
  All four | All 3 | All three of them | <b>None of the above</b>
  Other | Others | Something else | Some other value | Not listed | Not listed above
  The correct answer is not given | Not applicable | Impossible to tell | Can't be decided
  Cannot be calculated | Cannot be predicted | Cannot be found from the given data
  Data not sufficient | Information is insufficient | More information is needed
  """

test "an option that speaks of the others stays last" {
  expect with_last(each(phrases(like_none_of_the_above))) == "ABC"
}

test "it stays last even where more is held back than has to be" {
  expect with_last(each("Each of the above", "Every one of the above")) == "C"
  expect with_last("N.O.T.A.") == "BC"
}

test "it stays last whatever it calls them" (noun: Invented, adjective: Invented) {
  wording = each(
    phrases(
      "None of the # above | All the # listed | None of the given # | No # above is # | Any of the # given above | In none of these #"
    )
  )
  expect with_last(wording.replace("#", each(noun.text(), "{adjective.text()} {noun.text()}")))
    == "ABC"
}

const about_some_others = """
  Both the gases above | Neither of the two gases named above | Both gases listed above
  All the gases above except the first | All except the last | Only the first
  Both the first and the second | None of the gases above but the third | Both A and B above
  """

test "an option that speaks of only some of the others keeps them all in place" {
  expect with_last(each(phrases(about_some_others))) == "C"
}

const ordinary_options = """
  No current flows above 5 V | All points above the axis | Light from above | No change
  All living things | None of the heat is lost | The other pole | Any given line | Both poles
  All bodies fall at a given rate | The first law | Only the first stage burns | Each cell divides
  """

test "an ordinary option with the same words still moves" {
  expect with_last(each(phrases(ordinary_options))) == "ABCD"
}

// Returns the letters that the answer may have, given options with a semicolon between each two.
fn among(options: Str, answer: Char) -> Text {
  var paper = "1. Why?\n"
  for place, option in options.split(';').list() {
    paper.add("({letter(place)}) {option.trim()}\n")
  }

  possible("{paper}Answer: {answer}")
}

const ascending = """
  Only one; Only two; Only three; All four | Only one pair; Only two pairs; Only three pairs
  At least one; At least two; At least three | About ten; About twenty; About thirty
  A hundred; A thousand; A million; A billion | one lakh; ten lakh; one crore
  One-third; One-half; Two-thirds | twenty-one; twenty-two; thirty | Nil; One; Two
  Once; Twice; Thrice; Four times | Single; Double; Triple; Quadruple
  Halved; Doubled; Tripled | Twofold; Threefold; Fourfold | Zeroth law; First law; Second law
  minus 3; minus 2; minus 1 | negative 3; negative 2; 0 | 3 below zero; 2 below zero; 0
  —3; —2; —1 | ‑3; ‑2; ‑1 | - 3; - 2; - 1 | -$3; -$2; $0 | $-3$; $-2$; $0$ | -1/2; -1/3; 1/3
  BC 300; BC 200; AD 1 | 300 bc; 200 bc; 100 bc | 5th century BCE; 4th century BCE
  500 years ago; 400 years ago | 9 am; 11 am; 1 pm | 26 January; 2 March; 15 August
  x ÷ 4; x ÷ 3; x ÷ 2 | g/4; g/2; 2g | 1/√3; 1/√2; 1 | cos 90°; cos 60°; cos 45°
  1 1/4; 1 1/2; 1 3/4 | 1 in 1000; 1 in 100; 1 in 10 | 1:5; 1:4; 1:3 | 1/1,000; 1/100; 1/10
  1e-3; 1e-2; 1 | 10⁻³; 10⁻²; 1 | 2^-3; 2^-2; 1 | 900; 1 000; 1 100 | 0,5; 0,75; 1,25
  approx.5; approx.10; approx.15 | No.9; No.10; No.11 | Rs.900; Rs.1000 | १; २; ३ | Ⅰ; Ⅱ; Ⅲ
  **9**; **10**; **11** | Less than 5; 5-10; More than 10 | 2; 4; None of the values above
  """

test "ascending numbers stay in order, however they're written" {
  answer = each('A', 'B')
  expect among(each(phrases(ascending)), answer) == "{answer}"
}

test "numbers stay just when they ascend, whatever their wording" (
  before: Invented,
  after: Invented,
) {
  numbers = each(["9", "10", "11"], ["-2.5", "-1", "0"], ["two", "nine", "ten"], ["IV", "V", "IX"])
  options = numbers.map(number => "{before.text()} {number} {after.text()}")
  expect among(options.join(";"), 'B') == "B"
  expect among(options.reversed().join(";"), 'B') == "ABC"
}

test "other options with such words still move" {
  options =
    each(phrases("Only two; Only one; Only three | The red one; Blue; Green | No.10; No.9; No.11"))
  expect among(options, 'B') == "ABC"
}
