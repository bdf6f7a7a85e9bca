// How the command line names a question, for `--fixed` and for `--set`.
import ./reader { Paper }
import ./sections { Section }

// It's written as "7", or as "B:2" with its section's name, which is kept in capitals.
pub data QuestionName { section: Text? = none, number: Int }

pub fn parse(item: Str) -> QuestionName? {
  (first, rest) = item.cut(':')
  digits = rest else return QuestionName { number: try first.trim().to_int() }
  if first.is_blank() { return none }
  QuestionName { section: first.trim().upper_ascii(), number: try digits.trim().to_int() }
}

// Returns whether it names the question with this number, in the one of `sections` at `section`.
pub fn QuestionName.names(self, sections: [Section], section: Size?, number: Int) -> Bool {
  if number != @number { return false }
  name = @section else return true
  section is some(at) and sections.get(at) is some(found) and found.name == name
}

pub type Mistake =
  | unknown_section(Text)
  | unknown_question(QuestionName)
  | ambiguous(Int, Text)  // Several sections have this number, and this is the first one's name.

pub fn QuestionName.mistake_in(self, paper: Paper) -> Mistake? {
  claim (result is none)
    == (paper.questions.count(asked => @names(paper.sections, asked.section, asked.number))
        + paper.omitted.count(other => @names(paper.sections, other.section, other.number))
      == 1)

  counted = paper.questions.filter(asked => @names(paper.sections, asked.section, asked.number))
  omitted = paper.omitted.filter(other => @names(paper.sections, other.section, other.number))
  found = counted.map(asked => asked.section) + omitted.map(other => other.section)
  if found.size == 1 { return none }
  if found.filter_map(section => section).min() is some(first) {
    return :ambiguous(@number, paper.sections[first].name)
  }

  if @section is some(name) and not paper.sections.any(section => section.name == name) {
    return :unknown_section(name)
  }

  :unknown_question(self)
}
