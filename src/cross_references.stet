// Finds where the text of one question talks about another, as in "see option B of Q5".
import ./answers
import ./dossiers { Series }
import ./excerpt { Excerpt, Token }
import ./letters { Place, alphabet_size }
import ./parts { Part }
import ./positions
import ./question { Mention }
import ./roster { Id, Naming, Roster }
import ./sightings

pub const question_words =
  "q qs qn qno que ques question questions problem problems item solution soln sol"

// Each position has two spellings.
const ordinal_pairs = "first 1st second 2nd third 3rd fourth 4th fifth 5th"

// Returns the ranges of numbers at the start of "5, 7 and 9-12".
pub fn leading_ranges(tokens: [Token]) -> List<(Int, Int)> {
  var ranges = List<(Int, Int)>(), is_range = false
  for token in tokens {
    if answers.question_number(token) is some(number) {
      if is_range and edit ranges.last() is some(last) {
        last.1 = number
      } else {
        ranges.push((number, number))
      }
    } else if not token.is_one_of(". , # no number and or & to - –") {
      break
    }

    is_range = token.is_one_of("to - –")
  }

  ranges
}

// Returns the ranges of questions that the tokens name by number.
pub fn numbered_questions(tokens: [Token]) -> List<(Int, Int)> {
  var named = List<(Int, Int)>()
  for at, token in tokens {
    // "Answer these questions. 1 mark each" names none.
    ends_sentence = token.lower == "questions" and tokens.get(at + 1)?.text == "."
    if token.lower.starts_with("q") and answers.question_number(token) is not none {
      named.append(leading_ranges(tokens[at..]))
    } else if token.is_one_of(question_words) and not ends_sentence {
      named.append(leading_ranges(tokens[at + 1..]))
    }
  }

  named
}

fn other_questions_named(text: Excerpt, own: Id, roster: Roster) -> List<Id> {
  tokens = text.tokens()
  var naming = Naming { ranges: numbered_questions(tokens) }, steps = List<Int>()
  for at, token in tokens {
    if at == 0 or not token.is_one_of(question_words) { continue }
    if tokens[at - 1].is_one_of("previous preceding last above earlier") { steps.push(-1) }
    if tokens[at - 1].is_one_of("next following") { steps.push(1) }
    if ordinal_pairs.words().list().find(tokens[at - 1].lower) is some(found) {
      naming.positions.push(found / 2)
    }
  }

  // A number that its own section doesn't have can only mean another's question.
  var named = roster.find(naming, text, own.series)
  if named.is_empty() { named = roster.find(naming, text, none) }
  named.append(steps.filter_map(step => roster.neighbor(own, step)))
  named.filter(id => id != own)
}

// Returns the places that this part may be speaking of, in whichever question it means. The
// `known` letters are its answers.
fn places_spoken_of(
  part: Part,
  stem: Excerpt,
  known: [Mention],
  section_labels: Set<Text>,
) -> List<Place> {
  if positions.names_option_by_position(part.text) {
    return List.filled_by(alphabet_size, place => Place(place))
  }

  in_stem = sightings.sightings(stem, alphabet_size)
  part.sightings(alphabet_size, section_labels)
    .filter(one => not known.has(one.mention))
    .filter(one => one.is_cued or not one.is_name(in_stem) and part.role is not :question)
    .map(one => one.mention.place)
}

// There's no telling which question a letter belongs to in text that names another one.
pub fn share_letters(roster: Roster, section_labels: Set<Text>, edit all: List<Series>) {
  var shared = List<(Id, List<Place>)>()
  for own in roster.ids() {
    dossier = all[own.series][own.number]
    known = dossier.stated_letters() + dossier.opening_letters
    for part in dossier.parts {
      others = other_questions_named(part.text, own, roster)
      if others.is_empty() or part.role.above is :directing | :unrelated { continue }
      places = places_spoken_of(part, dossier.stem(), known, section_labels)
      for id in others + [own] { shared.push((id, places)) }
    }
  }

  for (id, places) in shared { all[id.series][id.number].shared_places.extend(places) }
}
