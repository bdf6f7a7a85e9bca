// An answer key or solutions that weren't recognized would go on showing the old letters, and give
// students the wrong answers. So a paper that seems to have any is refused.
import ./answer_key { Key }
import ./answers { KeyEntry }
import ./compact_keys
import ./dossiers { Series }
import ./excerpt { Excerpt, Problem, Token }
import ./letters { Place, place_of }
import ./mixed_solutions
import ./outline { Outline }
import ./positions
import ./question { Mention, Question }
import ./roster { series_of }
import ./sightings

// Reads a word such as "7C" as an entry.
fn joined_entry(word: Token) -> KeyEntry? {
  last = word.text.size - 1
  place = try place_of(try word.text.slice(last, last + 1))
  number = try word.lower[..last].trim_prefix("q").to_int()
  KeyEntry { number, at: word.at, answer: :letter(Mention { at: word.at + last, place }) }
}

// Reads the line as part of a key, after any title such as "Physics:".
fn as_key_line(line: Excerpt, words: [Token]) -> List<KeyEntry> {
  first = words[0]
  if place_of(first.text) is not none and first.lower != "q" { return [] }  // It's an option.

  joined = words.filter_map(joined_entry)
  if joined.size == words.size or joined.size > 1 and line.until(joined[0].at).text().has(':') {
    return joined
  }

  start = words.first_where(word => answers.question_number(word) is not none) else return []
  entries = answers.entries_on(line.from(start.at))
  is_prose = line.text().contains("°")
    or words.size > 2 and entries.count(entry => entry.answer is :letter(_)) == 1
  entries.filter(entry => not (is_prose and is_quantity(line, entry)))
}

// Returns whether an entry is written like "2 A" or "25 °C".
fn is_quantity(line: Excerpt, entry: KeyEntry) -> Bool {
  :letter(mention) = entry.answer else return false
  written = line.from(entry.at).until(mention.at + 1).tokens().filter(token => token.text != "°")
  written.size == 2 and written[0].text[0].is_digit() and written[1].text is "A" | "C" | "F"
}

// Reads a row of letters as the answers to the row of numbers above it.
fn as_grid(above: [Token], row: [Token]) -> List<KeyEntry> {
  numbers = above.filter_map(answers.question_number)
  if numbers.size < 2 or numbers.size < above.size - 2 or row.size < numbers.size { return [] }

  var entries = List<KeyEntry>()
  for column, word in row.last_items(numbers.size) {
    mention = answers.mention_of(word) else return []
    entries.push(KeyEntry { number: numbers[column], at: word.at, answer: :letter(mention) })
  }

  entries
}

// Returns whatever reads like part of a key, anywhere in the paper.
fn seeming_entries(paper: Str) -> List<KeyEntry> {
  var entries = List<KeyEntry>(), above = List<Token>()
  for line in excerpt.whole(paper).lines() {
    words = line.words()
    if words.is_empty() { continue }
    entries.append(as_key_line(line, words))
    entries.append(as_grid(above, words))
    above = words
  }

  entries
}

// One match could be chance, as with "2 A" for a current, so it takes two in one series.
fn check_for_seeming_entries(
  paper: Str,
  questions: [Question],
  starts_again: Bool,
  known: Set<Size>,
) {
  var answered = Map<(Int, Place), List<Size>>()
  for asked in questions {
    answered.get_or_insert((asked.number, asked.answer), [])
      .push(series_of(asked.section, starts_again))
  }

  var firsts = Map<Size, KeyEntry>()
  for entry in seeming_entries(paper) {
    :letter(mention) = entry.answer else continue
    if known.has(mention.at) { continue }
    matches = answered.get((entry.number, mention.place)) else continue
    for series in matches {
      if firsts.get(series) is some(earlier) and earlier.number != entry.number {
        message = "this looks like an answer key. Put it after the questions, under \"Answer Key\""
        fail Problem { at: earlier.at, message }
      }

      firsts[series] = entry
    }
  }
}

// `lines` are those among the answers that belong to no question, such as headings.
fn check_remarks(lines: [Excerpt], questions: [Question]) {
  option_count = questions.map(asked => asked.options.size).max() else return
  for line in lines {
    if sightings.sightings(line, option_count).any(one => not one.is_in_title)
        or positions.names_option_by_position(line) {
      message = "this may speak of an option, but isn't part of any solution. "
        + "Put it under \"Solutions\", after its question's number"
      fail Problem { at: line.start, message }
    }
  }
}

// Returns the bytes that were read as some question's answer.
fn known_answers(all: [Series]) -> Set<Size> {
  var known = Set<Size>()
  for series in all {
    for _, dossier in series {
      for mention in dossier.stated_letters() + dossier.opening_letters { known.add(mention.at) }
    }
  }

  known
}

// Looks for answers outside the `keys` that were read: in blocks, as entries or in remarks.
pub fn check_for_unread_keys(
  paper: Str,
  found: Outline,
  keys: [Key],
  all: [Series],
  questions: [Question],
) {
  remarks = found.headings + keys.flat_map(key => key.remarks)
  stretches = found.sheets.flat_map(sheet => sheet.keys)
  compact_keys.check(paper, compact_keys.Known {
    questions,
    last_number: found.questions.map(asked => asked.number).max() else 0,
    key_lines: Set.of(stretches.flat_map(stretch => stretch.lines).map(line => line.start)),
    titles: Set.of(remarks.map(line => line.start)),
    has_empty_key: not stretches.is_empty() and keys.all(key => key.entries.is_empty()),
  })

  check_for_seeming_entries(paper, questions, found.starts_again, known_answers(all))
  check_remarks(remarks, questions)
}

// Solutions under an unknown heading would seem to be the rest of the last question.
pub fn check_for_unread_solutions(found: Outline, all: [Series]) {
  if found.sheets.any(sheet => not sheet.solutions.is_empty()) { return }
  last = found.questions.last() else return
  dossier = all[all.size - 1][last.number]
  tail = last.text.from(dossier.layout?.after.start else dossier.parts[0].text.end)
  listed = Set.of(mixed_solutions.line_numbers(tail, Set()))
  for series in all {
    count = series.count((number, _) => listed.has(number))
    if count >= 2 and 2 * count > series.size {
      message = "what follows looks like numbered solutions. Put them under \"Solutions\""
      fail Problem { at: tail.start, message }
    }
  }
}
