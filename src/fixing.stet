// The questions that `--fixed` names.
import ./reader { Paper }
import ./sections { Section }

// It's written as "7", or as "B:2" with its section's name, which is kept in capitals.
pub data Fixed { section: Text? = none, number: Int }

pub fn parse(item: Str) -> Fixed? {
  (first, rest) = item.cut(':')
  digits = rest else return Fixed { number: try first.trim().to_int() }
  if first.is_blank() { return none }
  Fixed { section: first.trim().upper_ascii(), number: try digits.trim().to_int() }
}

// Returns whether it names the question with this number, in the one of `sections` at `section`.
pub fn Fixed.names(self, sections: [Section], section: Size?, number: Int) -> Bool {
  if number != @number { return false }
  name = @section else return true
  section is some(at) and sections.get(at) is some(found) and found.name == name
}

pub type Mistake = unknown_section(Text) | unknown_question(Fixed)

pub fn Fixed.mistake_in(self, paper: Paper) -> Mistake? {
  is_known = paper.questions.any(asked => @names(paper.sections, asked.section, asked.number))
    or paper.omitted.any(other => @names(paper.sections, other.section, other.number))
  if is_known { return none }
  if @section is some(name) and not paper.sections.any(section => section.name == name) {
    return :unknown_section(name)
  }

  :unknown_question(self)
}
