// Takes a paper from its old text to its new one, without touching any file.
import ./balance { imbalance_of }
import ./question_names { QuestionName }
import ./groups { Group }
import ./limits { Limits }
import ./printing { is_rewritten, is_untouched }
import ./question { Question, is_same_in_substance, keeps_order }
import ./reader { Omitted, Paper }
import ./sections { Section }
import ./setting { Choice }
import ./writer

pub data Revision {
  before: List<Question>,
  after: List<Question>,
  omitted: List<Omitted>,
  sections: List<Section>,
  starts_again: Bool,
  groups: List<Group>,  // There's one for each section if it was balanced `by_section`.
  by_section: Bool,
  text: Text,
}

pub type Refusal = nothing_to_balance | no_sections | wrongly_fixed(question_names.Mistake)

// The same paper always gets the same key, but two papers with the same old key don't.
fn seed_of(text: Str) -> Int {
  var seed = 0
  for byte in text.bytes { seed = seed *% 1_000_003 +% Int(byte) }
  seed
}

fn is_named(asked: Question, fixed: [QuestionName], sections: [Section]) -> Bool {
  fixed.any(one => one.names(sections, asked.section, asked.number))
}

// Returns the paper's questions, with what the command line asks of each.
fn marked(paper: Paper, fixed: [QuestionName], choices: [Choice]) -> List<Question> {
  proved require setting.are_clear(choices, paper)
  claim result.size == paper.questions.size and every at, asked in paper.questions {
    result[at] == Question {
      ..asked,
      is_fixed: asked.is_fixed or is_named(asked, fixed, paper.sections),
      set_to: setting.choice_for(asked, choices, paper.sections)?.place,
    }
  }

  claim every choice in choices {
    (any asked in result { choice.is_for(asked, paper.sections) }) and every asked in result {
      if choice.is_for(asked, paper.sections) { asked.set_to == choice.place }
    }
  }

  claim balance.key_of(result) == balance.key_of(paper.questions)
  claim balance.option_counts(result) == balance.option_counts(paper.questions)
  claim if (every choice in choices { setting.is_met_in(choice, paper) }) {
    balance.are_as_set(result)
  }

  paper.questions.map(asked => {
    Question {
      ..asked,
      is_fixed: asked.is_fixed or is_named(asked, fixed, paper.sections),
      set_to: setting.choice_for(asked, choices, paper.sections)?.place,
    }
  })
}

// `fixed` has the questions to treat as if they were marked fixed.
pub fn revise(
  text: Str,
  within: Limits,
  fixed: [QuestionName],
  by_section: Bool = false,
  choices: [Choice] = [],
) -> Revision {
  // What was read. All the claims below are about these questions, which are the reader's with none
  // left out. One that the command line names as fixed is marked so.
  claim if succeeds {
    reader.read_paper(text, by_section) returns found
      and found.sections == result.sections
      and found.questions.size == result.before.size
      and every at, asked in found.questions {
        result.before[at] == Question {
          ..asked,
          is_fixed: asked.is_fixed or is_named(asked, fixed, found.sections),
          set_to: setting.choice_for(asked, choices, found.sections)?.place,
        }
      }
  }

  // The moves. Each question keeps its options and its right one, its letters mean what they did,
  // and what has to stay in place does.
  claim if succeeds {
    result.after.size == result.before.size and every at, before in result.before {
      is_same_in_substance(before, result.after[at]) and keeps_order(before, result.after[at])
    }
  }

  // The settings. Each is for a counted question, whose right option ends up at that letter.
  claim if succeeds {
    every choice in choices {
      (any asked in result.before { choice.is_for(asked, result.sections) })
        and every at, asked in result.before {
          if choice.is_for(asked, result.sections) {
            result.after[at].answer == choice.place
              and result.after[at].options[choice.place].text == asked.options[asked.answer].text
          }
        }
    }
  }

  // The saved text. It shows the moves, and every other byte stays.
  claim if succeeds {
    if result.after == result.before {
      result.text == text
    } else {
      is_rewritten(text, result.text, result.before, result.after)
    }
  }

  // A key never changes for a question whose right option is still in its old place.
  claim if succeeds {
    every at, asked in result.before {
      if result.after[at].answer == asked.answer { is_untouched(text, result.text, asked) }
    }
  }

  // Nor does any byte of a fixed question, or of one that's as it was.
  claim if succeeds {
    every at, asked in result.before {
      if asked.is_fixed or result.after[at] == asked { is_untouched(text, result.text, asked) }
    }
  }

  // The limits on a whole paper. It ends up no further from them, and is untouched if it was
  // within them.
  claim if succeeds and not by_section {
    imbalance_of(result.after, within) <= imbalance_of(result.before, within)
  }

  claim if succeeds and not by_section and imbalance_of(result.before, within).is_zero() {
    result.text == text
  }

  // Such a paper isn't refused, once it has been read, unless a setting is wrong or would move an
  // answer.
  claim if not by_section
      and reader.read_paper(text, by_section) returns found
      and not found.questions.is_empty()
      and (every one in fixed {
        found.questions.count(asked => one.names(found.sections, asked.section, asked.number))
            + found.omitted.count(other => one.names(found.sections, other.section, other.number))
          == 1
      })
      and (every choice in choices { setting.is_met_in(choice, found) })
      and imbalance_of(found.questions, within) returns distance
      and distance.is_zero() {
    succeeds and result.text == text
  }

  // The limits on sections. Each is judged from just its own questions.
  claim if succeeds and by_section {
    result.groups.size == result.sections.size
      and groups.cover(result.groups, result.before.size)
      and groups.are_sections(result.groups, result.before)
  }

  // No group, whether it's a section or the paper, ends up further from the limits. One that's
  // within them keeps its bytes, and if all are, so does the paper.
  claim if succeeds {
    every group in result.groups {
      groups.is_no_worse(group.of(result.before), group.of(result.after), within)
    }
  }

  claim if succeeds {
    every group in result.groups {
      if imbalance_of(group.of(result.before), within).is_zero() {
        every at in group.start..group.end { is_untouched(text, result.text, result.before[at]) }
      }
    }
  }

  claim if succeeds and groups.are_within(result.before, result.groups, within) {
    result.text == text
  }

  paper = reader.read_paper(text, by_section)
  setting.check_all(choices, paper)
  if paper.questions.is_empty() { fail Refusal.nothing_to_balance }
  if by_section and paper.sections.is_empty() { fail Refusal.no_sections }
  for one in fixed {
    if one.mistake_in(paper) is some(mistake) { fail Refusal.wrongly_fixed(mistake) }
  }

  before = marked(paper, fixed, choices)
  proof balance.depends_on_key(paper.questions, before, within)
  judged = if by_section {
    groups.by_section(before, paper.sections.size)
  } else {
    [Group { start: 0, end: before.size }].list()
  }

  after = groups.balance_each(before, judged, within, seed_of(text)) catch e {
    fail setting.blame(e, choices, paper.sections)
  }

  // The whole paper is one group.
  prove if not by_section {
    judged[0].of(before) == before
      and judged[0].of(after) == after
      and groups.is_no_worse(before, after, within)
  }

  Revision {
    text: writer.rewrite(text, before, after, by_section),
    before,
    after,
    omitted: paper.omitted,
    sections: paper.sections,
    starts_again: paper.starts_again,
    groups: judged,
    by_section,
  }
}
