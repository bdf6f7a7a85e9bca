// The letters that `--set` chooses.
import ./balance { Unsettable }
import ./question_names { QuestionName }
import ./letters { Place, place_of }
import ./question { Question }
import ./reader { Omission, Paper }
import ./sections { Section }

// It's written as "7=B" or "B:2=d".
pub data Choice { question: QuestionName, place: Place }

// It has the question's number if that can be made out, as in "7B" and "7=".
pub data Unreadable { number: Int? }

const non_digits = ascii_set_where(byte => byte is not '0'..='9')

pub fn parse(item: Str) -> Choice {
  (name, rest) = item.cut('=')
  (some(question), some(place)) = (question_names.parse(name), place_of((rest else "").trim()))
    else fail Unreadable {
      number: name.split_in(non_digits).filter_map(part => part.to_int()).last(),
    }

  Choice { question, place }
}

pub fn Choice.is_for(self, asked: Question, sections: [Section]) -> Bool {
  @question.names(sections, asked.section, asked.number)
}

// The choice names just one question, which is counted and already has that letter.
pub spec fn is_met_in(choice: Choice, paper: Paper) -> Bool {
  paper.questions.count(asked => choice.question.names(paper.sections, asked.section, asked.number))
      == 1
    and paper.omitted.count(
      other => choice.question.names(paper.sections, other.section, other.number)
    ) == 0
    and every asked in paper.questions {
      if choice.is_for(asked, paper.sections) { asked.answer == choice.place }
    }
}

pub type Fault =
  | misnamed(question_names.Mistake)
  | uncounted(Omission)
  | two_letters
  | unsettable(Unsettable)

// These choices can't be carried out.
pub data WronglySet { choices: List<Choice>, fault: Fault }

// The choice is for a counted question, and none of `all` gives that question another letter.
spec fn is_clear(choice: Choice, all: [Choice], paper: Paper) -> Bool {
  (any asked in paper.questions { choice.is_for(asked, paper.sections) })
    and every asked in paper.questions {
      every other in all {
        if choice.is_for(asked, paper.sections) and other.is_for(asked, paper.sections) {
          other.place == choice.place
        }
      }
    }
}

pub spec fn are_clear(choices: [Choice], paper: Paper) -> Bool {
  every choice in choices { is_clear(choice, choices, paper) }
}

fn Choice.check(self, paper: Paper, all: [Choice]) {
  claim if succeeds { is_clear(self, all, paper) }
  claim if is_met_in(self, paper) and (every other in all { is_met_in(other, paper) }) { succeeds }

  if @question.mistake_in(paper) is some(mistake) {
    fail WronglySet { choices: [self], fault: :misnamed(mistake) }
  }

  for other in paper.omitted {
    if @question.names(paper.sections, other.section, other.number) {
      fail WronglySet { choices: [self], fault: :uncounted(other.omission) }
    }
  }

  for asked in paper.questions {
    if not @is_for(asked, paper.sections) { continue }
    if all.first_where(other => other.place != @place and other.is_for(asked, paper.sections))
        is some(other) {
      fail WronglySet { choices: [self, other], fault: :two_letters }
    }
  }
}

pub fn check_all(choices: [Choice], paper: Paper) {
  claim if succeeds { are_clear(choices, paper) }
  claim if (every choice in choices { is_met_in(choice, paper) }) { succeeds }

  for choice in choices { choice.check(paper, choices) }
}

pub fn choice_for(asked: Question, choices: [Choice], sections: [Section]) -> Choice? {
  choices.first_where(choice => choice.is_for(asked, sections))
}

// Returns the choices that were made for the questions that couldn't be set.
pub fn blame(failure: Unsettable, choices: [Choice], sections: [Section]) -> WronglySet {
  WronglySet {
    choices: failure.questions.filter_map(asked => choice_for(asked, choices, sections)),
    fault: :unsettable(failure),
  }
}
