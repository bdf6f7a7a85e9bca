// An answer key or solutions that weren't recognized would go on showing the old letters, and give
// students the wrong answers. So a paper that seems to have any is refused.
import ./answers
import ./excerpt { Excerpt, Problem }
import ./letters { place_of }
import ./links
import ./question { Question }

// Reads the line as part of a key, after any title such as "Physics:".
fn as_key_line(line: Excerpt) -> List<answers.KeyEntry> {
  words = line.words()
  start = words.first_where(word => word.lower.trim_prefix("q").to_int() is not none) else return []
  if place_of(words[0].text) is not none and words[0].lower != "q" { return [] }  // It's an option.
  answers.read_key_line(line.from(start.at)) catch _ { [] }  // Most lines aren't like a key.
}

// One match could be chance, as with "2 A" for a current, so it takes two.
pub fn check_for_unread_key(paper: Str, questions: [Question]) {
  by_number = Map.of(questions, asked => (asked.number, (asked.answer, asked.answer_letters)))
  var first: answers.KeyEntry? = none
  for line in excerpt.whole(paper).lines() {
    for entry in as_key_line(line) {
      :letter(mention) = entry.answer else continue
      (answer, known) = by_number.get(entry.number) else continue
      if mention.place != answer or known.has(mention.at) { continue }
      if first is some(earlier) and earlier.number != entry.number {
        message = "this looks like an answer key. Put it after the questions, under \"Answer Key\""
        fail Problem { at: earlier.at, message }
      }

      first = entry
    }
  }
}

// Solutions under an unknown heading would seem to be the rest of the last question. `tail` is what
// follows that question's options.
pub fn check_for_unread_solutions(tail: Excerpt, question_numbers: [Int]) {
  listed = Set.of(links.line_numbers(tail))
  count = question_numbers.count(number => listed.has(number))
  if count >= 2 and 2 * count > question_numbers.size {
    message = "what follows looks like numbered solutions. Put them under \"Solutions\""
    fail Problem { at: tail.start, message }
  }
}
