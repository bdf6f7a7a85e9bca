// Finds where the text of one question talks about another, as in "see option B of Q5".
import ./excerpt { Excerpt, Token }
import ./letters { Place, alphabet_size }
import ./parts { Part }
import ./positions
import ./question { Mention }
import ./sightings

const question_words = "q qs ques question questions problem problems solution sol"

// Returns the ranges of numbers at the start of "5, 7 and 9-12".
fn leading_ranges(tokens: [Token]) -> List<(Int, Int)> {
  var ranges = List<(Int, Int)>(), is_range = false
  for token in tokens {
    if token.lower.trim_prefix("q").to_int() is some(number) {
      if is_range and edit ranges.last() is some(last) {
        last.1 = number
      } else {
        ranges.push((number, number))
      }
    } else if not token.is_one_of(". , # no number and or & to - –") {
      break
    }

    is_range = token.is_one_of("to - –")
  }

  ranges
}

// `numbers` has all the questions' numbers in order, and `own` is among them.
pub fn other_questions_named(text: Excerpt, own: Int, numbers: [Int]) -> List<Int> {
  tokens = text.tokens()
  position = numbers.partition_point(number => number < own)
  var named = List<Int>()
  for at, token in tokens {
    is_joined = token.lower.strip_prefix("q")?.to_int() is not none
    if not is_joined and not token.is_one_of(question_words) { continue }

    for (low, high) in leading_ranges(tokens[if is_joined { at } else { at + 1 }..]) {
      from = numbers.partition_point(number => number < low)
      named.extend(numbers[from..max(from, numbers.partition_point(number => number <= high))])
    }

    if at == 0 { continue }
    if tokens[at - 1].is_one_of("previous preceding last above earlier") and position > 0 {
      named.push(numbers[position - 1])
    }

    if tokens[at - 1].is_one_of("next following") and numbers.get(position + 1) is some(next) {
      named.push(next)
    }
  }

  named.filter(number => number != own)
}

// Returns the places that this part may be speaking of, in whichever question it means.
pub fn places_spoken_of(part: Part, stem: Excerpt, answer_letters: [Mention]) -> List<Place> {
  if positions.names_option_by_position(part.text) {
    return List.filled_by(alphabet_size, place => Place(place))
  }

  in_stem = sightings.sightings(stem, alphabet_size)
  sightings.sightings(part.text, alphabet_size)
    .filter(one => not answer_letters.has(one.mention))
    .filter(one => one.is_cued or not one.is_name(in_stem) and part.role is not :question)
    .map(one => one.mention.place)
}

// Returns the numbers that start lines. One may head a solution that's numbered unlike the rest.
pub fn line_numbers(text: Excerpt) -> List<Int> {
  text.lines()[1..].filter_map(line => {
    line.words()
      .first_where(word => not word.is_one_of(question_words))?.lower
      .trim_prefix("q")
      .to_int()
  })
}
