// Writes the moves into the paper's own text, so that all the rest of it stays byte for byte.
import ./excerpt { Problem }
import ./letters { Place, letter }
import ./question { Mention, Option, Question, Span }
import ./reader
import ./splice { Replacement, spliced }

// The new letter has the case of the old one.
fn new_letter(paper: Str, at: Size, place: Place) -> Replacement {
  name = if paper[at] is 'a'..='z' { letter(place).lower_ascii() } else { letter(place) }
  Replacement { span: Span { start: at, end: at + 1 }, text: "{name}" }
}

fn new_letters(paper: Str, mentions: [Mention]) -> List<Replacement> {
  mentions.map(mention => new_letter(paper, mention.at, mention.place))
}

fn option_text(paper: Str, option: Option) -> Text {
  spliced(paper, option.text, new_letters(paper, option.mentions))
}

// The labels and the spacing stay in their order, and the options go between them.
fn new_options(paper: Str, before: Question, after: Question) -> Replacement {
  var text = option_text(paper, after.options[0])
  for place in 1..before.options.size {
    text.add(paper[before.options[place - 1].text.end..before.options[place].text.start])
    text.add(option_text(paper, after.options[place]))
  }

  Replacement { span: before.options_span(), text }
}

fn replacements_for(paper: Str, before: Question, after: Question) -> List<Replacement> {
  var replacements = new_letters(paper, after.solution_mentions)
  for at in after.answer_letters { replacements.push(new_letter(paper, at, after.answer)) }
  replacements.push(new_options(paper, before, after))
  replacements
}

// Text can read differently in a new place, as when part of an option looks like the next label.
fn check_reads_back(paper: Str, rewritten: Str, after: [Question]) {
  message = "wouldn't read the same after its options moved. Mark it [fixed]"
  reread = reader.read_paper(rewritten) catch _ {
    fail Problem { at: 0, message: "a question {message}" }
  }

  for at, wanted in after {
    is_same = reread.questions.get(at) is some(found)
      and found.number == wanted.number
      and found.answer == wanted.answer
      and found.options.map(option => option_text(rewritten, option))
        == wanted.options.map(option => option_text(paper, option))
    if not is_same {
      fail Problem {
        at: wanted.options[0].text.start,
        message: "question {wanted.number} {message}",
      }
    }
  }
}

// `before` has the questions as they were read from the paper, and `after` as they should be.
pub fn rewrite(paper: Str, before: [Question], after: [Question]) -> Text {
  require before.size == after.size
  claim if after == before { succeeds and result == paper }

  if after == before { return copy paper }
  var replacements = List<Replacement>()
  for at, asked in before {
    replacements.append(replacements_for(paper, asked, after[at]))
  }

  rewritten = spliced(paper, Span { start: 0, end: paper.size }, replacements)
  check_reads_back(paper, rewritten, after)
  rewritten
}
