// Finds where the text of one question talks about another, as in "see option B of Q5".
import ./answers
import ./excerpt { Excerpt, Token }
import ./labels
import ./letters { Place, alphabet_size, place_of }
import ./parts { Part }
import ./positions
import ./question { Mention }
import ./roster { Id, Naming, Roster, numbers_in }
import ./sightings

const question_words =
  "q qs qn qno que ques question questions problem problems item solution soln sol"

const ordinals = "first 1st second 2nd third 3rd fourth 4th fifth 5th"

// Returns the ranges of numbers at the start of "5, 7 and 9-12".
pub fn leading_ranges(tokens: [Token]) -> List<(Int, Int)> {
  var ranges = List<(Int, Int)>(), is_range = false
  for token in tokens {
    if answers.question_number(token) is some(number) {
      if is_range and edit ranges.last() is some(last) {
        last.1 = number
      } else {
        ranges.push((number, number))
      }
    } else if not token.is_one_of(". , # no number and or & to - –") {
      break
    }

    is_range = token.is_one_of("to - –")
  }

  ranges
}

// Returns the ranges of questions that the tokens name by number.
pub fn numbered_questions(tokens: [Token]) -> List<(Int, Int)> {
  var named = List<(Int, Int)>()
  for at, token in tokens {
    // "Answer these questions. 1 mark each" names none.
    ends_sentence = token.lower == "questions" and tokens.get(at + 1)?.text == "."
    if token.lower.starts_with("q") and answers.question_number(token) is not none {
      named.append(leading_ranges(tokens[at..]))
    } else if token.is_one_of(question_words) and not ends_sentence {
      named.append(leading_ranges(tokens[at + 1..]))
    }
  }

  named
}

pub fn other_questions_named(text: Excerpt, own: Id, roster: Roster) -> List<Id> {
  tokens = text.tokens()
  var naming = Naming { ranges: numbered_questions(tokens) }, steps = List<Int>()
  for at, token in tokens {
    if at == 0 or not token.is_one_of(question_words) { continue }
    if tokens[at - 1].is_one_of("previous preceding last above earlier") { steps.push(-1) }
    if tokens[at - 1].is_one_of("next following") { steps.push(1) }
    if ordinals.words().list().find(tokens[at - 1].lower) is some(found) {
      naming.positions.push(found / 2)
    }
  }

  // A number that its own section doesn't have can only mean another's question.
  var named = roster.find(naming, text, own.series)
  if named.is_empty() { named = roster.find(naming, text, none) }
  named.append(steps.filter_map(step => roster.neighbor(own, step)))
  named.filter(id => id != own)
}

// Returns the places that this part may be speaking of, in whichever question it means. The
// `known` letters are its answers.
pub fn places_spoken_of(
  part: Part,
  stem: Excerpt,
  known: [Mention],
  section_labels: Set<Text>,
) -> List<Place> {
  if positions.names_option_by_position(part.text) {
    return List.filled_by(alphabet_size, place => Place(place))
  }

  in_stem = sightings.sightings(stem, alphabet_size)
  part.sightings(alphabet_size, section_labels)
    .filter(one => not known.has(one.mention))
    .filter(one => one.is_cued or not one.is_name(in_stem) and part.role is not :question)
    .map(one => one.mention.place)
}

// Returns the numbers that start lines. One may head a solution that's numbered unlike the rest,
// unless its line ends at one of the `working_ends`.
pub fn line_numbers(text: Excerpt, working_ends: Set<Size>) -> List<Int> {
  text.lines()[1..].filter(line => not working_ends.has(line.trim().end)).filter_map(line => {
    words = line.words()
    answers.question_number(try words.first_where(word => not word.is_one_of(question_words)))
  })
}

// Returns the numbers that may head a solution without opening an entry, as in "1. (C)  2. (C)" and
// "2, 3. Option C fits". `numbers` has all the questions' numbers in order.
pub fn buried_numbers(solution: Excerpt, numbers: [Int], working_ends: Set<Size>) -> List<Int> {
  var buried = List<Int>()
  for index, line in solution.lines() {
    if working_ends.has(line.trim().end) { continue }
    tokens = line.tokens()
    if index > 0 { buried.append(numbers_in(leading_ranges(tokens), numbers)) }
    for at in 1..tokens.size - 1 {
      before = tokens[at - 1]
      is_after_end = before.is_one_of(". , ; ) |") or place_of(before.text) is not none
      if is_after_end and tokens[at + 1].is_one_of(". ) : - –") {
        buried.append(numbers_in(leading_ranges(tokens[at..at + 1]), numbers))
      }
    }
  }

  buried
}

fn may_open_question(line: Excerpt, previous: Int) -> Bool {
  first = line.words().first_where(word => not word.is_one_of("no number")) else return false
  first.text == "OR" or answers.question_number(first) is some(number) and number - 1 == previous
}

pub fn states_answer(line: Excerpt) -> Bool { answers.after_answer_marker(line) is not none }

// Returns whether the text after a question's options has another question in it, which wasn't
// found. A list of options isn't enough, since a solution may go through them.
pub fn hides_question(rest: Excerpt, own: Int) -> Bool {
  lines = rest.lines()
  first = lines.find_where(labels.opens_with_label) else return false
  last = lines.find_last_where(labels.opens_with_label) else panic("a label was found")
  lines[..last].any(line => may_open_question(line, own))
    or lines[..first].any(states_answer) and lines[first..].any(states_answer)
}
