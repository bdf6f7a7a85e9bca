// Reads a whole paper.
import ./answer_key { Key }
import ./answers { Answer }
import ./briefings { Briefing }
import ./compact_keys
import ./excerpt { Excerpt, Problem }
import ./labels { Layout }
import ./letters { Place, letter }
import ./links
import ./marks
import ./numbers
import ./outline { Entry, Outline, Sheet, no_such_question }
import ./parts { Part }
import ./positions { is_catch_all }
import ./question { Mention, Option, Pin, Question, Span }
import ./references
import ./rivals
import ./roster { Id, Roster, series_of }
import ./sections { Heading, Section }
import ./strays

// Why a question is left as it is, and isn't counted.
pub table Omission | explanation: Str {
  no_options       | "no lettered options were found"
  no_answer        | "no answer letter was found"
  no_single_answer | "its answer isn't a single letter"
}

pub data Omitted { number: Int, section: Size?, omission: Omission }

pub data Paper {
  questions: List<Question>,
  omitted: List<Omitted>,
  sections: List<Section>,
  starts_again: Bool,
}

// All that the paper says about one question. The first part is the question itself.
data Dossier {
  number: Int,
  section: Size?,
  parts: List<Part>,
  layout: Layout?,
  answers: List<Answer>,
  is_marked_above: Bool,
  opening_letters: List<Mention> = [],
  section_names: List<Mention> = [],  // These letters are in the headings among its parts.
  briefings: List<Briefing> = [],
  shared_places: List<Place> = [],   // Text that names two questions has these letters in it.
  has_mixed_solution: Bool = false,  // Its solution may have run together with other text.
}

// Adds a solution that has its question's number, in the key or under "Solutions". One that's
// doubtful is kept as an aside, whose letters stay in place. So is any text from a heading with
// one of the `section_labels` on.
fn Dossier.add_solution(edit self, text: Excerpt, is_doubtful: Bool, section_labels: Set<Text>) {
  from text

  if text.is_blank() { return }

  var own = text, preface = List<Part>()
  if sections.first_heading(text, section_labels) is some(heading) {
    own.end = heading.line.start
    preface = parts.divide_preface(text.from(own.end), heading, starts_again: false)
  }

  divided = parts.divide(own, :solution)
  for part in divided.parts + preface {
    // No question follows a numbered solution, so there's nothing for directions to be about.
    is_aside = part.role is :directions or is_doubtful and part.role is not :preface
    @parts.push(if is_aside { Part { ..part, role: :aside } } else { part })
  }

  @answers.extend(divided.answers)
  if answers.opening_letter(text.lines()[0]) is some(mention) { @opening_letters.push(mention) }
}

// The dossiers of one series, by number.
type Series = Map<Int, Dossier>

// A section's heading ends the options, even with no blank line above it.
fn layout_above(heading: Heading?, text: Excerpt) -> Layout? {
  from text

  layout = try labels.find_options(text.until(min(heading?.line.start else text.end, text.end)))
  Layout { ..layout, after: layout.after.until(text.end) }
}

fn open_dossiers(found: Outline) -> List<Series> {
  var all = List.filled(found.sheets.size, Map<Int, Dossier>())
  var above = found.preamble, section: Size? = none
  for at, entry in found.questions {
    if entry.heading is not none {
      section = if section is some(last) { last + 1 } else { 0 }
    }

    number = entry.number
    var text = entry.text, preface = List<Part>()
    if found.is_sectioned
        and found.questions.get(at + 1) is some(next)
        and next.heading is some(heading) {
      preface = parts.divide_preface(text.from(heading.line.start), heading, next.number <= number)
      text.end = heading.line.start
    }

    // With no heading at the top, a line such as "Section 302" may be the end of the last option.
    below = if found.questions[0].heading is none {
      none
    } else {
      found.questions.get(at + 1)?.heading
    }

    divided = parts.divide(text, :question)
    all[series_of(section, found.starts_again)][number] = Dossier {
      number,
      section,
      parts: divided.parts + preface,
      layout: layout_above(below, divided.parts[0].text),
      answers: divided.answers,
      is_marked_above: marks.ends_with_mark(above),
      has_mixed_solution: links.hides_question(text.from(divided.parts[0].text.end), number),
    }

    above = entry.text
  }

  all
}

fn read_key(sheet: Sheet, dossiers: Series, is_section: Bool) -> Key {
  from sheet

  option_counts = dossiers.map((number, dossier) => (number, dossier.layout?.options.size else 0))
  answer_key.read(sheet.keys, Map.of_pairs(option_counts), is_section)
}

fn add_answers(
  sheet: Sheet,
  key: Key,
  is_section: Bool,
  section_labels: Set<Text>,
  edit dossiers: Series,
) {
  from sheet, key

  for entry in key.entries { dossiers[entry.number].answers.push(entry.answer) }
  for (number, place) in key.held { dossiers[number].shared_places.push(place) }
  for entry in key.solutions {
    dossiers[entry.number].add_solution(entry.text, key.doubtful.has(entry.number), section_labels)
  }

  for entry in sheet.solutions {
    at = entry.text.start
    edit dossier =
      dossiers.get(entry.number) else fail no_such_question(at, entry.number, is_section)
    var solution = entry.text
    if entry.is_among_answers
        and answers.opening_letter(solution.lines()[0]) is none
        and answers.split_at_hyphen(solution) is some((answer, rest)) {
      dossier.answers.push(answer)
      solution = rest
    }

    dossier.add_solution(solution, false, section_labels)
  }

  mark_mixed_solutions(key.solutions, key, edit dossiers)
  mark_mixed_solutions(sheet.solutions, Key {}, edit dossiers)
}

fn gather(found: Outline, keys: [Key], edit all: List<Series>) {
  from found, keys

  roster = Roster { numbers: all.map(dossiers => dossiers.keys()), sections: copy found.sections }
  share_briefings(found, roster, edit all)
  all_labels = Set.of(found.sections.map(each => each.label()))
  section_labels = all_labels.filter(_ => found.is_sectioned)
  for series, sheet in found.sheets {
    add_answers(sheet, keys[series], found.starts_again, section_labels, edit all[series])
  }

  if found.sheets.all(sheet => sheet.solutions.is_empty())
      and found.questions.last() is some(last) {
    dossier = all[all.size - 1][last.number]
    tail = last.text.from(dossier.layout?.after.start else dossier.parts[0].text.end)
    strays.check_for_unread_solutions(tail, roster.numbers)
  }

  for edit dossiers in all {
    for _, edit dossier in dossiers {
      dossier.section_names = dossier.parts.flat_map(part => part.section_names(all_labels))
    }
  }

  share_letters(roster, edit all)
}

// Divides the text above the first question, and ends a piece at the first section's heading.
fn top_parts(found: Outline) -> List<Part> {
  top = found.preamble
  pieces = if found.is_sectioned and found.questions.first()?.heading is some(heading) {
    [top.until(heading.line.start), top.from(heading.line.start)].list()
  } else {
    [top].list()
  }

  pieces.flat_map(piece => parts.divide(piece, :aside).parts)
}

// Returns the end of the question's own text, if that may be meant for the `next` question and
// those after it. It isn't if the answer comes under it.
fn Dossier.closing_paragraphs(self, next: Dossier) -> Excerpt? {
  if @parts.get(1) is some(below)
      and below.role is :solution
      and below.text.lines().any(links.states_answer) {
    return none
  }

  own = @parts[0].text
  layout = @layout else {
    // Its stem is at least one paragraph, and may have options that weren't found.
    paragraphs = own.paragraphs()
    last = paragraphs.find_last_where(text => text.lines().any(labels.opens_with_label)) else 0
    return own.from(paragraphs.get(last + 1)?.start else own.end).trim()
  }

  // Of two lists that could be the options, it's more likely to be the one that's like the next's.
  rival =
    rivals.find(layout).first_where(list => list.style == (next.layout?.style else list.style))
  own.from(rival?.end else layout.after.start).trim()
}

// Returns the text under this question that may be directions or a passage for the `next` one.
fn Dossier.parts_above(self, next: Dossier) -> List<Part> {
  var found = @parts.filter(part => part.role is :directions | :aside | :preface)
  if @closing_paragraphs(next) is some(text) {
    found.insert(0, Part { role: :aside, text, is_paragraph: true })
  }

  found.filter(part => not part.text.words().is_empty())
}

// Directions and passages are for the questions that they name, or else for those up to the next
// heading. At the top of the paper, all but the last of them are for the whole paper.
fn share_briefings(found: Outline, roster: Roster, edit all: List<Series>) {
  ids = roster.ids()
  var general = Briefing.empty(), current = Briefing.empty()
  for position, own in ids {
    above = ids.get(position - 1)
    lead = if above is some(id) {
      all[id.series][id.number].parts_above(all[own.series][own.number])
    } else {
      top_parts(found)
    }

    if lead.any(part => not part.is_paragraph) { current = Briefing.empty() }
    for at, part in lead {
      briefing = Briefing(part.text)
      is_above_heading =
        found.questions[position].heading is some(heading) and part.text.start < heading.line.start
      home = if is_above_heading { above?.series } else { own.series }
      covered = links.questions_covered(part.text, home, roster)
      for id in covered { all[id.series][id.number].briefings.push(briefing) }
      if not covered.is_empty()
          and (not part.is_paragraph or links.cover_only_named(part.text, own, home, roster)) {
        continue
      }

      if position == 0 and at + 1 < lead.size {
        general.add(briefing)
      } else {
        current.add(briefing)
      }
    }

    edit dossier = all[own.series][own.number]
    dossier.briefings.extend([copy general, copy current])

    // What looks like directions may be the rest of this question's solution.
    for part in dossier.parts {
      if part.role is not :directions { continue }
      briefing = Briefing(part.text)
      if briefing.codes_at is none { dossier.briefings.push(briefing) }
    }
  }
}

// There's no telling which question a letter belongs to in text that names another one.
fn share_letters(roster: Roster, edit all: List<Series>) {
  var shared = List<(Id, List<Place>)>()
  for own in roster.ids() {
    dossier = all[own.series][own.number]
    known = dossier.stated_letters() + dossier.opening_letters + dossier.section_names
    for part in dossier.parts {
      others = links.other_questions_named(part.text, own, roster)
      if others.is_empty() or part.role is :directions | :preface { continue }
      places = links.places_spoken_of(part, dossier.stem(), known)
      for id in others + [own] { shared.push((id, places)) }
    }
  }

  for (id, places) in shared { all[id.series][id.number].shared_places.extend(places) }
}

// A solution may hold a later question's, if that has none of its own among these `solutions`. The
// key's doubtful ones are never rewritten, so their own questions needn't stay.
fn mark_mixed_solutions(solutions: [Entry], key: Key, edit dossiers: Series) {
  all_numbers = dossiers.keys()
  solved = Set.of(solutions.map(entry => entry.number))
  for entry in solutions {
    inside = links.line_numbers(entry.text, key.working_ends)
      + links.buried_numbers(entry.text, all_numbers, key.working_ends)
    for number in inside {
      if number > entry.number and dossiers.has(number) and not solved.has(number) {
        if not key.doubtful.has(entry.number) { dossiers[entry.number].has_mixed_solution = true }
        dossiers[number].has_mixed_solution = true
      }
    }
  }
}

fn Dossier.stem(self) -> Excerpt { @layout?.stem else @parts[0].text }

fn Dossier.stated_letters(self) -> List<Mention> {
  @answers.filter_map(answer => if answer is :letter(one) { some(one) } else { none })
}

// Returns the letters that give the answer, which all agree. A solution may open with a wrong
// option in order to rule it out, so its first letter is the answer only if nothing contradicts it.
fn Dossier.answer_letters(self, option_count: Int) -> List<Mention> {
  var stated = @stated_letters()
  first = stated.first() else @opening_letters.first() else return []
  name = letter(first.place)
  if first.place >= option_count {
    fail Problem { at: first.at, message: "question {@number} has no option {name}" }
  }

  if stated.first_where(other => other.place != first.place) is some(other) {
    message = "question {@number} is answered {letter(other.place)} here, but {name} elsewhere"
    fail Problem { at: other.at, message }
  }

  for opening in @opening_letters {
    if opening.place == first.place { stated.push_unique(opening) }
  }

  stated
}

fn Dossier.is_marked_fixed(self) -> Bool {
  @is_marked_above or @parts.any(part => marks.has_mark(part.text))
}

fn Dossier.names_positions(self, layout: Layout) -> Bool {
  for place, option in layout.options {
    if positions.points_at_neighbors(option, place) { return true }
    if positions.numbers_options(option, layout.stem) { return true }
  }

  @parts.any(part => match part.role {
    :question => [layout.stem, layout.after].any(positions.names_option_by_position)
    :aside => positions.names_option_by_position(part.text)
    :solution => positions.solution_names_position(part.text, layout.stem)
    :directions | :preface => false
  })
}

fn without_catch_alls(options: [Excerpt]) -> List<Excerpt> {
  options.filter(text => not is_catch_all(text))
}

// It takes three numerals to keep their order, or two if the rest are like "None of the above".
// `plain_count` is the number of options that aren't.
fn ascending_numerals(layout: Layout, plain_count: Int) -> Set<Size> {
  if not layout.has_tag {
    return numbers.ascending_numerals(layout.options, plain_count.clamp(2, 3))
  }

  // The last option may be worded like the others with its tag or without it, so it's listed twice.
  untagged = layout.options_without_tag()
  min_count = without_catch_alls(untagged).size.clamp(2, 3)
  numbers.ascending_numerals(layout.options + untagged.last_items(1), min_count)
}

// Returns the options with the pins that their order and layout call for.
fn Dossier.options(self, layout: Layout, answer: Place) -> List<Option> {
  others = without_catch_alls(layout.options)
  is_ascending = numbers.are_ascending(others)
  numerals = ascending_numerals(layout, others.size)
  names_positions = @names_positions(layout)
  has_rival = rivals.find(layout).any(list => answer < list.size)
  is_clear = layout.is_clear and not @has_mixed_solution and not has_rival
  List.filled_by(layout.options.size, place => {
    text = layout.options[place]
    pin: Pin? = if not is_clear {
      :unclear_layout
    } else if numerals.has(place) or is_ascending and numbers.is_number(text) {
      :ascending_numbers
    } else if names_positions {
      :named_by_position
    } else {
      none
    }

    Option {
      text: Span { start: text.start, end: text.end },
      pin,
      is_catch_all: is_catch_all(text),
    }
  })
}

fn Dossier.question(self, layout: Layout, answer_letters: [Mention]) -> Question {
  var options = @options(layout, answer_letters[0].place)
  in_passages = @briefings.flat_map(briefing => briefing.names(options.size))
  found = references.find_references(layout, @parts, answer_letters, in_passages, @section_names)
  for place, mentions in found.in_options {
    options[place].mentions = mentions
    options[place].is_alphabetical =
      references.is_alphabetical_list(layout.options[place], mentions)
  }

  if layout.has_tag { options[options.size - 1].pin = :unclear_layout }
  for place in found.unclear {
    if options[place].pin is none { options[place].pin = :unclear_letter(place) }
  }

  in_briefings = @briefings.flat_map(briefing => briefing.mentions(layout.options.size))
  for mention in in_briefings.sorted_by(each => each.at) {
    if options[mention.place].pin is none { options[mention.place].pin = :named_above(mention) }
  }

  for place in @shared_places {
    if edit options.get(place) is some(option) and option.pin is none {
      option.pin = :shared_letter(place)
    }
  }

  Question {
    number: @number,
    section: @section,
    options,
    answer: answer_letters[0].place,
    answer_letters: answer_letters.map(mention => mention.at),
    solution_mentions: found.in_solutions,
    is_fixed: @is_marked_fixed(),
  }
}

// Adds the question to those that are counted, or to those that aren't.
fn Paper.add(edit self, dossier: Dossier) {
  (number, section) = (dossier.number, dossier.section)
  layout = dossier.layout else {
    @omitted.push(Omitted { number, section, omission: :no_options })
    return
  }

  if dossier.answers.has(:other) {
    @omitted.push(Omitted { number, section, omission: :no_single_answer })
    return
  }

  answer_letters = dossier.answer_letters(layout.options.size)
  if answer_letters.is_empty() {
    @omitted.push(Omitted { number, section, omission: :no_answer })
  } else {
    @questions.push(dossier.question(layout, answer_letters))
  }
}

pub fn read_paper(text: Str, by_section: Bool = false) -> Paper {
  found = outline.outline(text, by_section)
  var all = open_dossiers(found), keys = List<Key>()
  for series, sheet in found.sheets { keys.push(read_key(sheet, all[series], found.starts_again)) }
  gather(found, keys, edit all)

  var paper = Paper {
    questions: [],
    omitted: [],
    sections: found.sections,
    starts_again: found.starts_again,
  }

  var known = Set<Size>()
  for dossiers in all {
    for _, dossier in dossiers {
      paper.add(dossier)
      for mention in dossier.stated_letters() + dossier.opening_letters { known.add(mention.at) }
    }
  }

  remarks = found.headings + keys.flat_map(key => key.remarks)
  key_blocks = found.sheets.flat_map(sheet => sheet.keys)
  compact_keys.check(text, compact_keys.Known {
    questions: paper.questions,
    last_number: found.questions.map(asked => asked.number).max() else 0,
    key_lines: Set.of(key_blocks.flat_map(block => block.lines).map(line => line.start)),
    titles: Set.of(remarks.map(line => line.start)),
    has_empty_key: not key_blocks.is_empty() and keys.all(key => key.entries.is_empty()),
  })

  strays.check_for_unread_key(text, paper.questions, paper.starts_again, known)
  strays.check_for_unread_remarks(remarks, paper.questions)
  paper
}
