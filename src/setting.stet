// The letters that `--set` chooses.
import ./balance { Unsettable }
import ./fixing { Fixed }
import ./letters { Place, place_of }
import ./question { Question }
import ./reader { Omission, Paper }
import ./sections { Section }

// It's written as "7=B" or "B:2=d". Its question is named as for `--fixed`.
pub data Choice { question: Fixed, place: Place }

// It has the question's number if that can be made out, as in "7B" and "7=".
pub data Unreadable { number: Int? }

const non_digits = ascii_set_where(byte => byte is not '0'..='9')

pub fn parse(item: Str) -> Choice {
  (name, rest) = item.cut('=')
  (some(question), some(place)) = (fixing.parse(name), place_of((rest else "").trim()))
    else fail Unreadable {
      number: name.split_in(non_digits).filter_map(part => part.to_int()).last(),
    }

  Choice { question, place }
}

pub fn Choice.is_for(self, asked: Question, sections: [Section]) -> Bool {
  @question.names(sections, asked.section, asked.number)
}

pub type Fault =
  | misnamed(fixing.Mistake)
  | uncounted(Omission)
  | two_letters
  | unsettable(Unsettable)

// These choices can't be carried out.
pub data WronglySet { choices: List<Choice>, fault: Fault }

// Fails unless the choice names just one question, and that's counted.
pub fn Choice.check(self, paper: Paper) {
  if @question.mistake_in(paper) is some(mistake) {
    fail WronglySet { choices: [self], fault: :misnamed(mistake) }
  }

  for other in paper.omitted {
    if @question.names(paper.sections, other.section, other.number) {
      fail WronglySet { choices: [self], fault: :uncounted(other.omission) }
    }
  }
}

// Returns the letter that's chosen for the question, and fails if there are two.
pub fn place_for(asked: Question, choices: [Choice], sections: [Section]) -> Place? {
  first = try choices.first_where(choice => choice.is_for(asked, sections))
  for other in choices {
    if other.place != first.place and other.is_for(asked, sections) {
      fail WronglySet { choices: [first, other], fault: :two_letters }
    }
  }

  first.place
}

// Returns the choices that were made for the questions that couldn't be set.
pub fn blame(failure: Unsettable, choices: [Choice], sections: [Section]) -> WronglySet {
  WronglySet {
    choices: failure.questions.filter_map(asked => {
      choices.first_where(choice => choice.is_for(asked, sections))
    }),
    fault: :unsettable(failure),
  }
}
