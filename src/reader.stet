// Reads a whole paper.
import ./directions
import ./dossiers { Dossier }
import ./excerpt
import ./cross_references
import ./outline
import ./pins
import ./question { Question }
import ./roster { Roster }
import ./sections { Section }
import ./strays

// Why a question is left as it is, and isn't counted.
pub table Omission | explanation: Str {
  no_options       | "no lettered options were found"
  no_answer        | "no answer letter was found"
  no_single_answer | "its answer isn't a single letter"
}

pub data Omitted { number: Int, section: Size?, omission: Omission }

pub data Paper {
  questions: List<Question>,
  omitted: List<Omitted>,
  sections: List<Section>,
  starts_again: Bool,
}

// Adds the question to those that are counted, or to those that aren't.
fn Paper.add(edit self, dossier: Dossier, section_labels: Set<Text>) {
  (number, section) = (dossier.number, dossier.section)
  layout = dossier.layout else {
    @omitted.push(Omitted { number, section, omission: :no_options })
    return
  }

  if dossier.answers.has(:other) {
    @omitted.push(Omitted { number, section, omission: :no_single_answer })
    return
  }

  answer_letters = dossier.answer_letters(layout.options.size)
  if answer_letters.is_empty() {
    @omitted.push(Omitted { number, section, omission: :no_answer })
  } else {
    @questions.push(pins.question_from(dossier, layout, answer_letters, section_labels))
  }
}

pub fn read_paper(text: Str, by_section: Bool = false) -> Paper {
  found = outline.outline(text, by_section)
  var all = dossiers.open(found)
  keys = dossiers.read_keys(found, all)
  roster = Roster { numbers: all.map(series => series.keys()), sections: copy found.sections }
  section_labels = found.section_labels()

  // Directions are shared out first, since no numbered solution covers a later question.
  directions.share(found, roster, edit all)
  dossiers.add_answers(found, keys, edit all)
  strays.check_for_unread_solutions(found, all)
  cross_references.share_letters(roster, section_labels, edit all)

  var paper = Paper {
    questions: [],
    omitted: [],
    sections: found.sections,
    starts_again: found.starts_again,
  }

  for series in all {
    for _, dossier in series { paper.add(dossier, section_labels) }
  }

  strays.check_for_unread_keys(text, found, keys, all, paper.questions)
  paper
}
