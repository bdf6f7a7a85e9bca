// Gathers what the paper says about each question: its own text, its answers and its solutions.
import ./answer_key { Key }
import ./answers { Answer }
import ./briefings { Briefing }
import ./excerpt { Excerpt, Problem }
import ./labels { Layout }
import ./letters { Place, letter }
import ./marks
import ./mixed_solutions
import ./outline { Outline, Sheet, no_such_question }
import ./parts { Part }
import ./question { Mention }
import ./roster { series_of }
import ./sections { Heading }

// All that the paper says about one question. The first part is the question itself.
pub data Dossier {
  number: Int,
  section: Size?,
  parts: List<Part>,
  layout: Layout?,
  answers: List<Answer>,
  is_marked_above: Bool,
  opening_letters: List<Mention> = [],
  briefings: List<Briefing> = [],
  shared_places: List<Place> = [],   // Text that names two questions has these letters in it.
  has_mixed_solution: Bool = false,  // Its solution may have run together with other text.
}

pub fn Dossier.stem(self) -> Excerpt { @layout?.stem else @parts[0].text }

pub fn Dossier.stated_letters(self) -> List<Mention> {
  @answers.filter_map(answer => if answer is :letter(one) { some(one) } else { none })
}

// Returns the letters that give the answer, which all agree. A solution may open with a wrong
// option in order to rule it out, so its first letter is the answer only if nothing contradicts it.
pub fn Dossier.answer_letters(self, option_count: Int) -> List<Mention> {
  var stated = @stated_letters()
  first = stated.first() else @opening_letters.first() else return []
  name = letter(first.place)
  if first.place >= option_count {
    fail Problem { at: first.at, message: "question {@number} has no option {name}" }
  }

  if stated.first_where(other => other.place != first.place) is some(other) {
    message = "question {@number} is answered {letter(other.place)} here, but {name} elsewhere"
    fail Problem { at: other.at, message }
  }

  for opening in @opening_letters {
    if opening.place == first.place { stated.push_unique(opening) }
  }

  stated
}

pub fn Dossier.is_marked_fixed(self) -> Bool {
  @is_marked_above or @parts.any(part => marks.has_mark(part.text))
}

// The dossiers of one series, by number.
pub type Series = Map<Int, Dossier>

// A section's heading ends the options, even with no blank line above it.
fn layout_above(heading: Heading?, text: Excerpt) -> Layout? {
  from text

  layout = try labels.find_options(text.until(min(heading?.line.start else text.end, text.end)))
  Layout { ..layout, after: layout.after.until(text.end) }
}

// Returns a dossier for each question, with what its own text says.
pub fn open(found: Outline) -> List<Series> {
  var all = List.filled(found.sheets.size, Map<Int, Dossier>())
  var above = found.preamble, section: Size? = none
  for at, entry in found.questions {
    if entry.heading is not none {
      section = if section is some(last) { last + 1 } else { 0 }
    }

    number = entry.number
    var text = entry.text, preface = List<Part>()
    if found.is_sectioned
        and found.questions.get(at + 1) is some(next)
        and next.heading is some(heading) {
      preface = parts.divide_preface(text.from(heading.line.start), heading, next.number <= number)
      text.end = heading.line.start
    }

    // With no heading at the top, a line such as "Section 302" may be the end of the last option.
    below = if found.questions[0].heading is none {
      none
    } else {
      found.questions.get(at + 1)?.heading
    }

    divided = parts.divide(text, :question)
    all[series_of(section, found.starts_again)][number] = Dossier {
      number,
      section,
      parts: divided.parts + preface,
      layout: layout_above(below, divided.parts[0].text),
      answers: divided.answers,
      is_marked_above: marks.ends_with_mark(above),
      has_mixed_solution: mixed_solutions.hides_question(
        text.from(divided.parts[0].text.end),
        number,
      ),
    }

    above = entry.text
  }

  all
}

// Returns the key to each series.
pub fn read_keys(found: Outline, all: [Series]) -> List<Key> {
  from found

  var keys = List<Key>()
  for series, sheet in found.sheets {
    option_counts = all[series].map((number, each) => (number, each.layout?.options.size else 0))
    keys.push(answer_key.read(sheet.keys, Map.of_pairs(option_counts), found.starts_again))
  }

  keys
}

// Adds a solution that has its question's number, in the key or under "Solutions". One that's
// doubtful is kept as an aside, whose letters stay in place. So is any text from a heading with
// one of the `section_labels` on.
fn Dossier.add_solution(edit self, text: Excerpt, is_doubtful: Bool, section_labels: Set<Text>) {
  from text

  if text.is_blank() { return }

  var own = text, preface = List<Part>()
  if sections.headings_below(text, section_labels).first() is some(heading) {
    own.end = heading.line.start
    preface = parts.divide_preface(text.from(own.end), heading, starts_again: false)
  }

  divided = parts.divide(own, :solution)
  for part in divided.parts + preface {
    // No question follows a numbered solution, so there's nothing for directions to be about.
    is_aside = part.role is :directions or is_doubtful and part.role is not :preface
    @parts.push(if is_aside { Part { ..part, role: :aside } } else { part })
  }

  @answers.extend(divided.answers)
  if answers.opening_letter(text.lines()[0]) is some(mention) { @opening_letters.push(mention) }
}

fn add_sheet(
  sheet: Sheet,
  key: Key,
  is_section: Bool,
  section_labels: Set<Text>,
  edit dossiers: Series,
) {
  from sheet, key

  for entry in key.entries { dossiers[entry.number].answers.push(entry.answer) }
  for (number, place) in key.held { dossiers[number].shared_places.push(place) }
  for entry in key.solutions {
    dossiers[entry.number].add_solution(entry.text, key.doubtful.has(entry.number), section_labels)
  }

  for solution in sheet.solutions {
    (number, at) = (solution.entry.number, solution.entry.text.start)
    edit dossier = dossiers.get(number) else fail no_such_question(at, number, is_section)
    if solution.answer is some(answer) { dossier.answers.push(answer) }
    dossier.add_solution(solution.explanation, false, section_labels)
  }

  mixed_solutions.mark(key.solutions, key, edit dossiers)
  mixed_solutions.mark(sheet.solutions.map(each => each.entry), Key {}, edit dossiers)
}

// Adds what follows the questions. `keys` has the key to each series.
pub fn add_answers(found: Outline, keys: [Key], edit all: List<Series>) {
  from found, keys

  section_labels = found.section_labels().filter(_ => found.is_sectioned)
  for series, sheet in found.sheets {
    add_sheet(sheet, keys[series], found.starts_again, section_labels, edit all[series])
  }
}
