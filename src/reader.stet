// Reads a whole paper.
import ./answer_key { Key }
import ./briefings { Briefing }
import ./dossiers { Dossier, Series }
import ./excerpt { Excerpt }
import ./labels
import ./letters { Place, letter }
import ./links
import ./outline { Outline }
import ./parts { Part }
import ./pins
import ./question { Question }
import ./rivals
import ./roster { Id, Roster }
import ./sections { Section }
import ./strays

// Why a question is left as it is, and isn't counted.
pub table Omission | explanation: Str {
  no_options       | "no lettered options were found"
  no_answer        | "no answer letter was found"
  no_single_answer | "its answer isn't a single letter"
}

pub data Omitted { number: Int, section: Size?, omission: Omission }

pub data Paper {
  questions: List<Question>,
  omitted: List<Omitted>,
  sections: List<Section>,
  starts_again: Bool,
}

fn gather(found: Outline, keys: [Key], edit all: List<Series>) {
  from found, keys

  roster = Roster { numbers: all.map(series => series.keys()), sections: copy found.sections }
  share_briefings(found, roster, edit all)
  all_labels = Set.of(found.sections.map(each => each.label()))
  dossiers.add_answers(found, keys, edit all)
  strays.check_for_unread_solutions(found, all)

  for edit series in all {
    for _, edit dossier in series {
      dossier.section_names = dossier.parts.flat_map(part => part.section_names(all_labels))
    }
  }

  share_letters(roster, edit all)
}

// Divides the text above the first question, and ends a piece at the first section's heading.
fn top_parts(found: Outline) -> List<Part> {
  top = found.preamble
  pieces = if found.is_sectioned and found.questions.first()?.heading is some(heading) {
    [top.until(heading.line.start), top.from(heading.line.start)].list()
  } else {
    [top].list()
  }

  pieces.flat_map(piece => parts.divide(piece, :aside).parts)
}

// Returns the end of the question's own text, if that may be meant for the `next` question and
// those after it. It isn't if the answer comes under it.
fn closing_paragraphs(dossier: Dossier, next: Dossier) -> Excerpt? {
  if dossier.parts.get(1) is some(below)
      and below.role is :solution
      and below.text.lines().any(links.states_answer) {
    return none
  }

  own = dossier.parts[0].text
  layout = dossier.layout else {
    // Its stem is at least one paragraph, and may have options that weren't found.
    paragraphs = own.paragraphs()
    last = paragraphs.find_last_where(text => text.lines().any(labels.opens_with_label)) else 0
    return own.from(paragraphs.get(last + 1)?.start else own.end).trim()
  }

  // Of two lists that could be the options, it's more likely to be the one that's like the next's.
  rival =
    rivals.find(layout).first_where(list => list.style == (next.layout?.style else list.style))
  own.from(rival?.end else layout.after.start).trim()
}

// Returns the text under this question that may be directions or a passage for the `next` one.
fn parts_above(dossier: Dossier, next: Dossier) -> List<Part> {
  var found = dossier.parts.filter(part => part.role is :directions | :aside | :preface)
  if closing_paragraphs(dossier, next) is some(text) {
    found.insert(0, Part { role: :aside, text, is_paragraph: true })
  }

  found.filter(part => not part.text.words().is_empty())
}

// Directions and passages are for the questions that they name, or else for those up to the next
// heading. At the top of the paper, all but the last of them are for the whole paper.
fn share_briefings(found: Outline, roster: Roster, edit all: List<Series>) {
  ids = roster.ids()
  var general = Briefing.empty(), current = Briefing.empty()
  for position, own in ids {
    above = ids.get(position - 1)
    lead = if above is some(id) {
      parts_above(all[id.series][id.number], all[own.series][own.number])
    } else {
      top_parts(found)
    }

    if lead.any(part => not part.is_paragraph) { current = Briefing.empty() }
    for at, part in lead {
      briefing = Briefing(part.text)
      is_above_heading =
        found.questions[position].heading is some(heading) and part.text.start < heading.line.start
      home = if is_above_heading { above?.series } else { own.series }
      covered = links.questions_covered(part.text, home, roster)
      for id in covered { all[id.series][id.number].briefings.push(briefing) }
      if not covered.is_empty()
          and (not part.is_paragraph or links.cover_only_named(part.text, own, home, roster)) {
        continue
      }

      if position == 0 and at + 1 < lead.size {
        general.add(briefing)
      } else {
        current.add(briefing)
      }
    }

    edit dossier = all[own.series][own.number]
    dossier.briefings.extend([copy general, copy current])

    // What looks like directions may be the rest of this question's solution.
    for part in dossier.parts {
      if part.role is not :directions { continue }
      briefing = Briefing(part.text)
      if briefing.codes_at is none { dossier.briefings.push(briefing) }
    }
  }
}

// There's no telling which question a letter belongs to in text that names another one.
fn share_letters(roster: Roster, edit all: List<Series>) {
  var shared = List<(Id, List<Place>)>()
  for own in roster.ids() {
    dossier = all[own.series][own.number]
    known = dossier.stated_letters() + dossier.opening_letters + dossier.section_names
    for part in dossier.parts {
      others = links.other_questions_named(part.text, own, roster)
      if others.is_empty() or part.role is :directions | :preface { continue }
      places = links.places_spoken_of(part, dossier.stem(), known)
      for id in others + [own] { shared.push((id, places)) }
    }
  }

  for (id, places) in shared { all[id.series][id.number].shared_places.extend(places) }
}

// Adds the question to those that are counted, or to those that aren't.
fn Paper.add(edit self, dossier: Dossier) {
  (number, section) = (dossier.number, dossier.section)
  layout = dossier.layout else {
    @omitted.push(Omitted { number, section, omission: :no_options })
    return
  }

  if dossier.answers.has(:other) {
    @omitted.push(Omitted { number, section, omission: :no_single_answer })
    return
  }

  answer_letters = dossier.answer_letters(layout.options.size)
  if answer_letters.is_empty() {
    @omitted.push(Omitted { number, section, omission: :no_answer })
  } else {
    @questions.push(pins.question_from(dossier, layout, answer_letters))
  }
}

pub fn read_paper(text: Str, by_section: Bool = false) -> Paper {
  found = outline.outline(text, by_section)
  var all = dossiers.open(found)
  keys = dossiers.read_keys(found, all)
  gather(found, keys, edit all)

  var paper = Paper {
    questions: [],
    omitted: [],
    sections: found.sections,
    starts_again: found.starts_again,
  }

  for series in all {
    for _, dossier in series { paper.add(dossier) }
  }

  strays.check_for_unread_keys(text, found, keys, all, paper.questions)
  paper
}
