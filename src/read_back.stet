// Text can read differently in a new place, as when part of an option looks like the next label. So
// the new text is read back, and refused if a student or a later run could misread it.
import ./excerpt { Problem }
import ./question { Mention, Option, Question }
import ./reader

// Returns whether each letter is among the `others`, or else names an option that keeps its place.
fn are_accounted_for(mentions: [Mention], others: [Mention], options: [Option]) -> Bool {
  mentions.all(mention => others.has(mention) or options[mention.place].pin is not none)
}

// A letter may turn from clear to unclear, or the reverse, since an unclear one pins its option.
fn letters_agree(wanted: Question, written: [Mention], found: Question, seen: [Mention]) -> Bool {
  are_accounted_for(written, seen, found.options)
    and are_accounted_for(seen, written, wanted.options)
}

// Counts each mention's position from the start of its option, which may have moved.
fn own_mentions(option: Option) -> List<Mention> {
  option.mentions.map(mention => Mention { ..mention, at: mention.at - option.text.start })
}

// The letters that name options are left out, since they're compared as mentions.
fn wording(text: Str, option: Option, letters: [Mention]) -> List<u8> {
  var bytes = copy text.bytes[option.text.start..option.text.end]
  for mention in letters {
    if mention.at < bytes.size { bytes[mention.at] = 0 }
  }

  bytes
}

fn reads_as(paper: Str, wanted: Question, rewritten: Str, found: Question) -> Bool {
  is_same_question = found.number == wanted.number
    and found.section == wanted.section
    and found.answer == wanted.answer
    and found.answer_letters == wanted.answer_letters
    and found.options.size == wanted.options.size
  if not is_same_question { return false }

  for place, option in wanted.options {
    written = own_mentions(option)
    if wording(rewritten, found.options[place], written) != wording(paper, option, written) {
      return false
    }

    if not letters_agree(wanted, written, found, own_mentions(found.options[place])) {
      return false
    }
  }

  letters_agree(wanted, wanted.solution_mentions, found, found.solution_mentions)
}

// `after` has the questions as they should be, with their positions in the old paper.
pub fn check(paper: Str, rewritten: Str, after: [Question], by_section: Bool = false) {
  message = "wouldn't read the same after its options moved. Mark it [fixed]"
  reread = reader.read_paper(rewritten, by_section) catch e {
    // The two texts have the same size, but a character in an option may have moved.
    fail Problem {
      at: if paper.is_boundary(e.at) { e.at } else { 0 },
      message: "a question {message}",
    }
  }

  for at, wanted in after {
    if not (reread.questions.get(at) is some(found) and reads_as(paper, wanted, rewritten, found)) {
      fail Problem {
        at: wanted.options[0].text.start,
        message: "question {wanted.number} {message}",
      }
    }
  }

  if reread.questions.size != after.size { fail Problem { at: 0, message: "a question {message}" } }
}
