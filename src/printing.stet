// What the saved text has to be, byte for byte. Only claims use this, and it shares no code with
// the writer.
import ./question { Mention, Option, Question }

// The byte at `at` is the letter for this place, in either case.
pub spec fn has_letter(text: [u8], at: Int, place: Int) -> Bool {
  0 <= at < text.size and (text[at] == 65 + place or text[at] == 97 + place)
}

// The letter for this place, in the case of the one that it replaces.
pub spec fn letter_like(replaced: u8, place: Int) -> u8 {
  u8.wrap(place + if 97 <= replaced <= 122 { 97 } else { 65 })
}

pub spec fn is_relettered(paper: [u8], saved: [u8], at: Int, place: Int) -> Bool {
  0 <= at < paper.size and at < saved.size and saved[at] == letter_like(paper[at], place)
}

// An option's own bytes, with the letters that its mentions now have.
pub spec fn worded(paper: [u8], option: Option) -> [u8] {
  range_list(option.text.start, option.text.end).map(at => {
    byte = paper.get(at) else 0
    if option.mentions.first_where(mention => mention.at == at) is some(mention) {
      letter_like(byte, mention.place)
    } else {
      byte
    }
  })
}

// The new options as far as the one at `last`, with the old labels and spacing between them.
pub spec fn laid_out(paper: [u8], before: [Option], after: [Option], last: Int) -> [u8] {
  if not 0 <= last < min(before.size, after.size) { return [] }
  if last == 0 { return worded(paper, after[0]) }
  label = paper.slice(before[last - 1].text.end, before[last].text.start) else []
  laid_out(paper, before, after, last - 1) + label + worded(paper, after[last])
}

// The saved text has the question's new options, answer and solution, where the old ones were.
pub spec fn shows(paper: [u8], saved: [u8], before: Question, after: Question) -> Bool {
  appears_at(
    saved,
    laid_out(paper, before.options, after.options, before.options.size - 1),
    before.options[0].text.start,
  )
    and (every at in after.answer_letters { is_relettered(paper, saved, at, after.answer) })
    and every mention in after.solution_mentions {
      is_relettered(paper, saved, mention.at, mention.place)
    }
}

// The byte is among the question's options, or is a letter that stands for one of them.
pub spec fn owns(asked: Question, at: Int) -> Bool {
  asked.options[0].text.start <= at < asked.options[asked.options.size - 1].text.end
    or (any letter in asked.answer_letters { letter == at })
    or any mention in asked.solution_mentions { mention.at == at }
}

// The saved text shows each question as it is in `after`, and every other byte stays.
pub spec fn is_rewritten(paper: [u8], saved: [u8], before: [Question], after: [Question]) -> Bool {
  saved.size == paper.size
    and after.size == before.size
    and (every at, asked in before { shows(paper, saved, asked, after[at]) })
    and every at, byte in paper {
      saved[at] == byte or any asked in before { owns(asked, at) }
    }
}

// The paper really has the question's options in this order, and its letters at these bytes.
pub spec fn is_found_in(paper: [u8], asked: Question) -> Bool {
  (every place in 1..asked.options.size {
    asked.options[place - 1].text.end <= asked.options[place].text.start
  })
    and (every option in asked.options {
      option.text.end <= paper.size
        and every mention in option.mentions { has_letter(paper, mention.at, mention.place) }
    })
    and (every at in asked.answer_letters { has_letter(paper, at, asked.answer) })
    and every mention in asked.solution_mentions { has_letter(paper, mention.at, mention.place) }
}

pub spec fn is_untouched(paper: [u8], saved: [u8], asked: Question) -> Bool {
  saved.size == paper.size and every at, byte in paper {
    if owns(asked, at) { saved[at] == byte }
  }
}

proof fn old_order_is_old_text(paper: [u8], asked: Question, last: Int) {
  require is_found_in(paper, asked), 0 <= last < asked.options.size

  spec start = asked.options[0].text.start
  spec end = asked.options[last].text.end
  claim start <= end and laid_out(paper, asked.options, asked.options, last) == paper[start..end]

  if last > 0 { old_order_is_old_text(paper, asked, last - 1) }
}

// The rules above can't be met by changing a question that hasn't moved.
pub proof fn unmoved_is_untouched(paper: [u8], saved: [u8], asked: Question) {
  require is_found_in(paper, asked), saved.size == paper.size, shows(paper, saved, asked, asked)
  claim is_untouched(paper, saved, asked)

  old_order_is_old_text(paper, asked, asked.options.size - 1)
}
