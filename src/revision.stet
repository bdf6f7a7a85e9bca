// Takes a paper from its old text to its new one, without touching any file.
import ./balance { imbalance_of }
import ./fixing { Fixed }
import ./limits { Limits }
import ./printing { is_rewritten, is_untouched }
import ./question { Question, is_same_in_substance, keeps_order }
import ./reader { Omitted }
import ./sections { Section }
import ./writer

pub data Revision {
  before: List<Question>,
  after: List<Question>,
  omitted: List<Omitted>,
  sections: List<Section>,
  starts_again: Bool,
  text: Text,
}

pub type Refusal = nothing_to_balance | wrongly_fixed(fixing.Mistake)

// The same paper always gets the same key, but two papers with the same old key don't.
fn seed_of(text: Str) -> Int {
  var seed = 0
  for byte in text.bytes { seed = seed *% 1_000_003 +% Int(byte) }
  seed
}

fn is_named(asked: Question, fixed: [Fixed], sections: [Section]) -> Bool {
  fixed.any(one => one.names(sections, asked.section, asked.number))
}

// `fixed` has the questions to treat as if they were marked fixed.
pub fn revise(text: Str, within: Limits, fixed: [Fixed]) -> Revision {
  claim if succeeds {
    result.after.size == result.before.size and every at, before in result.before {
      is_same_in_substance(before, result.after[at]) and keeps_order(before, result.after[at])
    }
  }

  claim if succeeds {
    every asked in result.before {
      if is_named(asked, fixed, result.sections) { asked.is_fixed }
    }
  }

  // The other claims are about the questions that the reader found, with nothing left out.
  claim if succeeds {
    reader.read_paper(text) returns found
      and found.sections == result.sections
      and found.questions.size == result.before.size
      and every at, asked in found.questions {
        result.before[at] == Question {
          ..asked,
          is_fixed: asked.is_fixed or is_named(asked, fixed, found.sections),
        }
      }
  }

  // A paper that's within the limits isn't refused, once it has been read.
  claim if reader.read_paper(text) returns found
      and not found.questions.is_empty()
      and (every one in fixed {
        found.questions.count(asked => one.names(found.sections, asked.section, asked.number))
            + found.omitted.count(other => one.names(found.sections, other.section, other.number))
          == 1
      })
      and imbalance_of(found.questions, within).is_zero() {
    succeeds and result.text == text
  }

  claim if succeeds {
    if result.after == result.before {
      result.text == text
    } else {
      is_rewritten(text, result.text, result.before, result.after)
    }
  }

  claim if succeeds {
    every at, asked in result.before {
      if asked.is_fixed or result.after[at] == asked { is_untouched(text, result.text, asked) }
    }
  }

  claim if succeeds and imbalance_of(result.before, within).is_zero() { result.text == text }
  claim if succeeds {
    imbalance_of(result.after, within) <= imbalance_of(result.before, within)
  }

  paper = reader.read_paper(text)
  if paper.questions.is_empty() { fail Refusal.nothing_to_balance }
  for one in fixed {
    if one.mistake_in(paper) is some(mistake) { fail Refusal.wrongly_fixed(mistake) }
  }

  before = paper.questions.map(asked => {
    Question { ..asked, is_fixed: asked.is_fixed or is_named(asked, fixed, paper.sections) }
  })

  // Fixing a question doesn't change the key. These steps make the proof much quicker.
  prove balance.key_of(before) == balance.key_of(paper.questions)
  prove balance.option_counts(before) == balance.option_counts(paper.questions)

  after = balance.balance(before, within, seed_of(text))
  Revision {
    text: writer.rewrite(text, before, after),
    before,
    after,
    omitted: paper.omitted,
    sections: paper.sections,
    starts_again: paper.starts_again,
  }
}
