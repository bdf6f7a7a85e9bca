// Reads a whole paper.
import ./directions
import ./dossiers { Dossier, Series }
import ./excerpt
import ./letters { Place, letter }
import ./links
import ./outline
import ./pins
import ./question { Question }
import ./roster { Id, Roster }
import ./sections { Section }
import ./strays

// Why a question is left as it is, and isn't counted.
pub table Omission | explanation: Str {
  no_options       | "no lettered options were found"
  no_answer        | "no answer letter was found"
  no_single_answer | "its answer isn't a single letter"
}

pub data Omitted { number: Int, section: Size?, omission: Omission }

pub data Paper {
  questions: List<Question>,
  omitted: List<Omitted>,
  sections: List<Section>,
  starts_again: Bool,
}

// There's no telling which question a letter belongs to in text that names another one.
fn share_letters(roster: Roster, section_labels: Set<Text>, edit all: List<Series>) {
  var shared = List<(Id, List<Place>)>()
  for own in roster.ids() {
    dossier = all[own.series][own.number]
    known = dossier.stated_letters() + dossier.opening_letters
    for part in dossier.parts {
      others = links.other_questions_named(part.text, own, roster)
      if others.is_empty() or part.role.above is :directing | :unrelated { continue }
      places = links.places_spoken_of(part, dossier.stem(), known, section_labels)
      for id in others + [own] { shared.push((id, places)) }
    }
  }

  for (id, places) in shared { all[id.series][id.number].shared_places.extend(places) }
}

// Adds the question to those that are counted, or to those that aren't.
fn Paper.add(edit self, dossier: Dossier, section_labels: Set<Text>) {
  (number, section) = (dossier.number, dossier.section)
  layout = dossier.layout else {
    @omitted.push(Omitted { number, section, omission: :no_options })
    return
  }

  if dossier.answers.has(:other) {
    @omitted.push(Omitted { number, section, omission: :no_single_answer })
    return
  }

  answer_letters = dossier.answer_letters(layout.options.size)
  if answer_letters.is_empty() {
    @omitted.push(Omitted { number, section, omission: :no_answer })
  } else {
    @questions.push(pins.question_from(dossier, layout, answer_letters, section_labels))
  }
}

pub fn read_paper(text: Str, by_section: Bool = false) -> Paper {
  found = outline.outline(text, by_section)
  var all = dossiers.open(found)
  keys = dossiers.read_keys(found, all)
  roster = Roster { numbers: all.map(series => series.keys()), sections: copy found.sections }
  section_labels = found.section_labels()

  // Directions are shared out first, since no numbered solution covers a later question.
  directions.share(found, roster, edit all)
  dossiers.add_answers(found, keys, edit all)
  strays.check_for_unread_solutions(found, all)
  share_letters(roster, section_labels, edit all)

  var paper = Paper {
    questions: [],
    omitted: [],
    sections: found.sections,
    starts_again: found.starts_again,
  }

  for series in all {
    for _, dossier in series { paper.add(dossier, section_labels) }
  }

  strays.check_for_unread_keys(text, found, keys, all, paper.questions)
  paper
}
