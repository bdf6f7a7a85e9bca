// Decides which text counts as directions or a passage, and which questions it covers. What it says
// of their options is read in briefings.stet.
import ./answers
import ./briefings { Briefing }
import ./cross_references
import ./dossiers { Dossier, Series }
import ./excerpt { Excerpt }
import ./labels
import ./outline { Outline }
import ./parts { Part, Role }
import ./rivals
import ./roster { Id, Naming, Roster }
import ./sheet_examples

// Recognizes "Directions:" and "Instructions for 6 to 10", but not "Direction of the force". Such a
// line ends even a stem, so only the plainest wordings count.
fn opens_directions(line: Excerpt) -> Bool {
  tokens = line.tokens().filter(token => token.text != "#")
  tokens.first() is some(first)
    and first.text != first.lower
    and first.is_one_of("directions instructions")
    and (tokens.size == 1 or tokens[1].is_one_of(": ( . - – — for"))
}

fn opens_aside(line: Excerpt, is_after_blank: Bool) -> Bool {
  parts.is_markdown_heading(line)
    or is_after_blank
      and line.words().first() is some(first)
      and first.text != first.lower
      and first.is_one_of("section part passage comprehension paragraph read")
}

// Recognizes the openings that set a paragraph apart from a solution above it. They can be looser
// than those of directions, since its letters still hold their options in that question, as they
// have to in "Direction: north, so option C is right".
pub fn opens_paragraph(line: Excerpt) -> Bool {
  words = line.words().first_items(2).map(word => word.lower)
  words.first() is some("direction" | "directions")
    or words.join(" ") is "general instructions" | "study the" | "case study"
}

// Returns the role of the text that starts on this line, if that may be for later questions. Only a
// solution that `is_under_answer`, among the questions, can be ended by a paragraph.
pub fn role_opened_by(
  line: Excerpt,
  is_after_blank: Bool,
  is_in_stem: Bool,
  is_under_answer: Bool,
) -> Role? {
  if is_after_blank and opens_directions(line) { return :directions }
  if not is_in_stem and opens_aside(line, is_after_blank) { return :aside }
  if is_after_blank and is_under_answer and opens_paragraph(line) { return :paragraph }
  none
}

// Under a line like "Section B", an example of filling in the sheet shows that the text is no
// solution. Under one like "Working", it may still be one.
pub fn part_of(role: Role, text: Excerpt) -> Part {
  is_directing = role.above is :doubtful
    and text.lines()[0].words().any(word => word.is_one_of("section part directions instructions"))
    and not sheet_examples.find(text).is_empty()
  if not is_directing { return Part { role, text } }
  Part { role: if role is :paragraph { :example } else { :directions }, text }
}

// Divides the text above the first question, and ends a piece at the first section's heading.
fn top_parts(found: Outline) -> List<Part> {
  top = found.preamble
  pieces = if found.is_sectioned and found.questions.first()?.heading is some(heading) {
    [top.until(heading.line.start), top.from(heading.line.start)].list()
  } else {
    [top].list()
  }

  pieces.flat_map(piece => parts.divide(piece, :aside).parts)
}

// Returns the end of the question's own text, if that may be meant for the `next` question and
// those after it. It isn't if the answer comes under it.
fn closing_paragraphs(dossier: Dossier, next: Dossier) -> Excerpt? {
  if dossier.parts.get(1) is some(below)
      and below.role is :solution
      and below.text.lines().any(answers.states_answer) {
    return none
  }

  own = dossier.parts[0].text
  layout = dossier.layout else {
    // Its stem is at least one paragraph, and may have options that weren't found.
    paragraphs = own.paragraphs()
    last = paragraphs.find_last_where(text => text.lines().any(labels.opens_with_label)) else 0
    return own.from(paragraphs.get(last + 1)?.start else own.end).trim()
  }

  // Of two lists that could be the options, it's more likely to be the one that's like the next's.
  rival =
    rivals.find(layout).first_where(list => list.style == (next.layout?.style else list.style))
  own.from(rival?.end else layout.after.start).trim()
}

// Returns the text under this question that may be directions or a passage for the `next` one.
fn parts_above(dossier: Dossier, next: Dossier) -> List<Part> {
  var found = dossier.parts.filter(part => part.role.below is not :nothing)
  if closing_paragraphs(dossier, next) is some(text) {
    found.insert(0, Part { role: :paragraph, text })
  }

  found.filter(part => not part.text.words().is_empty())
}

// Returns whether bare numbers on a part's first line are questions, as in "Directions (2-3)". The
// part has already been set apart, so "Direction (2-3)" and "general instructions for 2" count too.
fn may_open_with_range(line: Excerpt) -> Bool {
  opens_directions(line)
    or line.tokens().filter(token => token.lower != "general") is [first, second, ..]
      and first.is_one_of("direction instructions")
      and second.is_one_of("( for")
}

// Returns the questions that the text says it's for. One that's only named in an example of filling
// in the sheet doesn't count. Above the first section, there's no `home` series.
fn questions_named(text: Excerpt, home: Size?, roster: Roster) -> List<Id> {
  examples = sheet_examples.find(text)
  own_tokens = text.tokens().filter(token => not sheet_examples.cover(examples, token.at))
  var ranges = cross_references.numbered_questions(own_tokens)
  opener = text.lines()[0]
  if may_open_with_range(opener) {
    tokens = opener.tokens().filter(token => not token.is_one_of("# ( for general"))
    ranges.append(cross_references.leading_ranges(tokens[1..]))
  }

  roster.find(Naming { ranges }, text, home)
}

// A part covers the `named` questions, and if it `runs_on`, all the others up to the next heading.
data Scope { named: List<Id>, runs_on: Bool }

// A part runs on if it names no question. With no heading to tie its paragraphs together, it also
// does if one of them names none, unless that follows one that's for the `next` question or later.
fn scope_of(part: Part, next: Id, home: Size?, roster: Roster) -> Scope {
  named = questions_named(part.text, home, roster)
  if not named.is_empty() and part.role.below is :adds {
    for paragraph in part.text.paragraphs() {
      own = questions_named(paragraph, home, roster)
      if own.is_empty() { return Scope { named, runs_on: true } }
      if own.any(id => (id.series, id.number) >= (next.series, next.number)) { break }
    }
  }

  Scope { runs_on: named.is_empty(), named }
}

// What looks like directions may be the rest of the solution above it, unless it lists codes.
fn briefings_below(dossier: Dossier) -> List<Briefing> {
  dossier.parts
    .filter(part => part.role.above is :directing)
    .map(part => Briefing(part.text))
    .filter(briefing => briefing.codes_at is none)
}

// Gives each question the directions and passages that cover it. At the top of the paper, all but
// the last of those that run on are `general`, and no heading ends them.
pub fn share(found: Outline, roster: Roster, edit all: List<Series>) {
  ids = roster.ids()
  var general = Briefing.empty(), current = Briefing.empty()
  for position, own in ids {
    above = ids.get(position - 1)
    lead = if above is some(id) {
      parts_above(all[id.series][id.number], all[own.series][own.number])
    } else {
      top_parts(found)
    }

    if lead.any(part => part.role.below is :replaces) { current = Briefing.empty() }
    for at, part in lead {
      briefing = Briefing(part.text)
      is_above_heading =
        found.questions[position].heading is some(heading) and part.text.start < heading.line.start
      scope = scope_of(part, own, if is_above_heading { above?.series } else { own.series }, roster)
      for id in scope.named { all[id.series][id.number].briefings.push(briefing) }
      if not scope.runs_on { continue }

      is_general = position == 0 and at + 1 < lead.size
      if is_general { general.add(briefing) } else { current.add(briefing) }
    }

    edit dossier = all[own.series][own.number]
    dossier.briefings.extend([copy general, copy current])
    dossier.briefings.append(briefings_below(dossier))
  }
}
