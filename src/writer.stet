// Writes the moves into the paper's own text, so that all the rest of it stays byte for byte.
import ./letters { Place, letter }
import ./printing {
  has_letter, is_found_in, is_rewritten, is_untouched, laid_out, letter_like, owns, shows, worded,
}
import ./question { Mention, Option, Question, Span, is_same_in_substance }
import ./read_back
import ./splice { Replacement, is_replaced, spliced }

fn is_printed(paper: Str, at: Size, place: Place) -> Bool {
  claim result == has_letter(paper, at, place)

  paper.get(at) is some(byte) and byte.lower_ascii() == 97 + place
}

// The reader isn't proved, so this checks that no byte will be overwritten by its mistake.
fn is_as_printed(paper: Str, asked: Question) -> Bool {
  claim result == is_found_in(paper, asked)

  for place, option in asked.options {
    if place > 0 and asked.options[place - 1].text.end > option.text.start { return false }
    if option.text.end > paper.size { return false }
    if not option.mentions.all(mention => is_printed(paper, mention.at, mention.place)) {
      return false
    }
  }

  asked.answer_letters.all(at => is_printed(paper, at, asked.answer))
    and asked.solution_mentions.all(mention => is_printed(paper, mention.at, mention.place))
}

// The new letter has the case of the old one.
fn new_letter(paper: Str, at: Size, place: Place) -> Replacement {
  claim at < paper.size and result.span == Span { start: at, end: at + 1 }
  claim result.text[0] == letter_like(paper[at], place)

  name = if paper[at] is 'a'..='z' { letter(place).lower_ascii() } else { letter(place) }
  Replacement { span: Span { start: at, end: at + 1 }, text: "{name}" }
}

fn new_letters(paper: Str, mentions: [Mention]) -> List<Replacement> {
  mentions.map(mention => new_letter(paper, mention.at, mention.place))
}

fn option_text(paper: Str, option: Option) -> Text {
  claim result.bytes == worded(paper, option)

  spliced(paper, option.text, new_letters(paper, option.mentions))
}

// The labels and the spacing stay in their order, and the options go between them.
fn new_options(paper: Str, before: Question, after: Question) -> Replacement {
  claim result.text.bytes == laid_out(paper, before.options, after.options, before.options.size - 1)
  claim result.span == before.options_span()

  var text = option_text(paper, after.options[0])
  for place in 1..before.options.size {
    text.add(paper[before.options[place - 1].text.end..before.options[place].text.start])
    text.add(option_text(paper, after.options[place]))
  }

  Replacement { span: before.options_span(), text }
}

spec fn are_made(replacements: [Replacement], saved: [u8]) -> Bool {
  every each in replacements { appears_at(saved, each.text, each.span.start) }
}

fn replacements_for(paper: Str, before: Question, after: Question) -> List<Replacement> {
  proved require is_same_in_substance(before, after)
  claim every saved: List<u8> {
    if are_made(result, saved) { shows(paper, saved, before, after) }
  }

  claim every at in 0..paper.size {
    if is_replaced(result, at) { owns(before, at) }
  }

  var replacements = new_letters(paper, after.solution_mentions)
  for at in after.answer_letters { replacements.push(new_letter(paper, at, after.answer)) }
  replacements.push(new_options(paper, before, after))
  replacements
}

fn new_text(paper: Str, before: [Question], after: [Question]) -> Text {
  proved require before.size == after.size
  proved require every at, asked in before { is_same_in_substance(asked, after[at]) }
  claim is_rewritten(paper, result, before, after)

  var replacements = List<Replacement>()
  for at, asked in before {
    invariant every saved: List<u8> {
      if are_made(replacements, saved) {
        every done in 0..at { shows(paper, saved, before[done], after[done]) }
      }
    }

    invariant every byte in 0..paper.size {
      if is_replaced(replacements, byte) {
        any owner in before { owns(owner, byte) }
      }
    }

    replacements.append(replacements_for(paper, asked, after[at]))
  }

  spliced(paper, Span { start: 0, end: paper.size }, replacements)
}

// `before` has the questions as they were read from the paper, and `after` as they should be.
pub fn rewrite(
  paper: Str,
  before: [Question],
  after: [Question],
  by_section: Bool = false,
) -> Text {
  require before.all(asked => is_as_printed(paper, asked))
  proved require before.size == after.size
  proved require every at, asked in before { is_same_in_substance(asked, after[at]) }
  claim if after == before { succeeds and result == paper }
  claim if succeeds and after != before { is_rewritten(paper, result, before, after) }
  claim if succeeds {
    every at, asked in before {
      if after[at] == asked { is_untouched(paper, result, asked) }
    }
  }

  if after == before { return copy paper }
  rewritten = new_text(paper, before, after)
  prove every at, asked in before {
    if after[at] == asked { is_untouched(paper, rewritten, asked) }
  } by {
    printing.unmoved_is_untouched(paper, rewritten, asked)
  }

  read_back.check(paper, rewritten, after, by_section)
  rewritten
}
