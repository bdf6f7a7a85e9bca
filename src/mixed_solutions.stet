// Finds solutions that may have run together, or that may hide a question that wasn't found. One
// question's move would then rewrite the other's letters, so neither may move.
import ./answer_key { Key }
import ./answers { states_answer }
import ./cross_references { leading_ranges, question_words }
import ./dossiers { Series }
import ./excerpt { Excerpt }
import ./labels
import ./letters { place_of }
import ./outline { Entry }
import ./roster { numbers_in }

// Returns the numbers that start lines. One may head a solution that's numbered unlike the rest,
// unless its line ends at one of the `working_ends`.
pub fn line_numbers(text: Excerpt, working_ends: Set<Size>) -> List<Int> {
  text.lines()[1..].filter(line => not working_ends.has(line.trim().end)).filter_map(line => {
    words = line.words()
    answers.question_number(try words.first_where(word => not word.is_one_of(question_words)))
  })
}

// Returns the numbers that may head a solution without opening an entry, as in "1. (C)  2. (C)" and
// "2, 3. Option C fits". `numbers` has all the questions' numbers in order.
fn buried_numbers(solution: Excerpt, numbers: [Int], working_ends: Set<Size>) -> List<Int> {
  var buried = List<Int>()
  for index, line in solution.lines() {
    if working_ends.has(line.trim().end) { continue }
    tokens = line.tokens()
    if index > 0 { buried.append(numbers_in(leading_ranges(tokens), numbers)) }
    for at in 1..tokens.size - 1 {
      before = tokens[at - 1]
      is_after_end = before.is_one_of(". , ; ) |") or place_of(before.text) is not none
      if is_after_end and tokens[at + 1].is_one_of(". ) : - –") {
        buried.append(numbers_in(leading_ranges(tokens[at..at + 1]), numbers))
      }
    }
  }

  buried
}

fn may_open_question(line: Excerpt, previous: Int) -> Bool {
  first = line.words().first_where(word => not word.is_one_of("no number")) else return false
  first.text == "OR" or answers.question_number(first) is some(number) and number - 1 == previous
}

// Returns whether the text after a question's options has another question in it, which wasn't
// found. A list of options isn't enough, since a solution may go through them.
pub fn hides_question(rest: Excerpt, own: Int) -> Bool {
  lines = rest.lines()
  first = lines.find_where(labels.opens_with_label) else return false
  last = lines.find_last_where(labels.opens_with_label) else panic("a label was found")
  lines[..last].any(line => may_open_question(line, own))
    or lines[..first].any(states_answer) and lines[first..].any(states_answer)
}

// A solution may hold a later question's, if that has none of its own among these `solutions`. The
// key's doubtful ones are never rewritten, so their own questions needn't stay.
pub fn mark(solutions: [Entry], key: Key, edit dossiers: Series) {
  all_numbers = dossiers.keys()
  solved = Set.of(solutions.map(entry => entry.number))
  for entry in solutions {
    inside = line_numbers(entry.text, key.working_ends)
      + buried_numbers(entry.text, all_numbers, key.working_ends)
    for number in inside {
      if number > entry.number and dossiers.has(number) and not solved.has(number) {
        if not key.doubtful.has(entry.number) { dossiers[entry.number].has_mixed_solution = true }
        dossiers[number].has_mixed_solution = true
      }
    }
  }
}
