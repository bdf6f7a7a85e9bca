// Tries the rules on wording that doesn't come from the reader's word lists, so that a miss can
// show. The phrases were written by hand, as a teacher would, and the invented words are on no
// list. When a real paper shows a new miss, add its wording here first.
import ./helpers { possible }

// A word that English doesn't have, though it may end as one does.
data Invented { letters: List<u8>, ending: Ending }

table Ending | text: Str {
  bare       | ""
  plural     | "s"
  past       | "ed"
  adverb     | "ly"
  accented   | "é"
}

fn Invented.text(self) -> Text {
  "zq" + @letters.first_items(6).map(byte => "{Char(97 + byte % 26)}").join("") + @ending.text
}

fn phrases(lines: Str) -> List<Text> {
  lines.lines().flat_map(line => line.split('|').map(phrase => copy phrase.trim()))
}

fn with_last(option: Str) -> Text {
  possible("1. Why?\n(A) Red\n(B) Green\n(C) Blue\n(D) {option}\nAnswer: C")
}

const like_none_of_the_above = """
  None of the compounds above | All the reasons given above | None of the above-mentioned
  None of the given compounds | None of the listed metals | None of the metals listed
  Nothing above | Not any of the above
  No compound above | Nobody listed above | None of the aforesaid | All the abovementioned
  None of the four gases named here | None of the values shown | All of the given pairs
  Any one of the reasons stated above | All of the earlier reasons | None of the previous
  None of the others | None of the rest | Each of these | Not one of these | None of this
  A value other than those above | Other than these | Some other gas than those listed
  It is none of the gases above | In all the cases above | By all the methods listed
  Under none of the conditions given | All of the elements shown above are metals
  None of the gases above burns | None of the gases above [NEET 2019] | None (2 marks)
  None of the pairs is correctly matched | None of the compounds | All the compounds
  None applies | None is a metal | All apply | All are metals | All are equally likely
  All four | All 3 | All three of them | <b>None of the above</b>
  Other | Others | Something else | Some other value | Not listed | Not listed above
  The correct answer is not given | Not applicable | Impossible to tell | Can't be decided
  Cannot be calculated | Cannot be predicted | Cannot be found from the given data
  Data not sufficient | Information is insufficient | More information is needed
  """

test "an option that speaks of the others stays last" {
  expect with_last(each(phrases(like_none_of_the_above))) == "ABC"
}

test "it stays last even where more is held back than has to be" {
  expect with_last(each("Each of the above", "Every one of the above")) == "C"
  expect with_last("N.O.T.A.") == "BC"
}

test "it stays last whatever it calls them" (noun: Invented, adjective: Invented) {
  wording = each(
    phrases(
      "None of the # above | All the # listed | None of the given # | No # above is # | Any of the # given above | In none of these #"
    )
  )
  expect with_last(wording.replace("#", each(noun.text(), "{adjective.text()} {noun.text()}")))
    == "ABC"
}

const about_some_others = """
  Both the gases above | Neither of the two gases named above | Both gases listed above
  All the gases above except the first | All except the last | Only the first
  Both the first and the second | None of the gases above but the third | Both A and B above
  """

test "an option that speaks of only some of the others keeps them all in place" {
  expect with_last(each(phrases(about_some_others))) == "C"
}

const ordinary_options = """
  No current flows above 5 V | All points above the axis | Light from above | No change
  All living things | None of the heat is lost | The other pole | Any given line | Both poles
  All bodies fall at a given rate | The first law | Only the first stage burns | Each cell divides
  """

test "an ordinary option with the same words still moves" {
  expect with_last(each(phrases(ordinary_options))) == "ABCD"
}
