// Decides which of a question's options have to stay where they are, and why.
import ./dossiers { Dossier }
import ./excerpt { Excerpt }
import ./labels { Layout }
import ./letters { Place }
import ./numbers
import ./positions { is_catch_all }
import ./question { Mention, Option, Pin, Question, Span }
import ./references
import ./rivals

fn names_positions(dossier: Dossier, layout: Layout) -> Bool {
  for place, option in layout.options {
    if positions.points_at_neighbors(option, place) { return true }
    if positions.numbers_options(option, layout.stem) { return true }
  }

  dossier.parts.any(part => match part.role {
    :question => [layout.stem, layout.after].any(positions.names_option_by_position)
    :aside | :paragraph => positions.names_option_by_position(part.text)
    :solution => positions.solution_names_position(part.text, layout.stem)
    :directions | :example | :preface => false
  })
}

fn without_catch_alls(options: [Excerpt]) -> List<Excerpt> {
  options.filter(text => not is_catch_all(text))
}

// It takes three numerals to keep their order, or two if the rest are like "None of the above".
// `plain_count` is the number of options that aren't.
fn numerals_to_keep(layout: Layout, plain_count: Int) -> Set<Size> {
  if not layout.has_tag {
    return numbers.ascending_numerals(layout.options, plain_count.clamp(2, 3))
  }

  // The last option may be worded like the others with its tag or without it, so it's listed twice.
  untagged = layout.options_without_tag()
  min_count = without_catch_alls(untagged).size.clamp(2, 3)
  numbers.ascending_numerals(layout.options + untagged.last_items(1), min_count)
}

// Returns the options with the pins that their order and layout call for.
fn options_of(dossier: Dossier, layout: Layout, answer: Place) -> List<Option> {
  others = without_catch_alls(layout.options)
  is_ascending = numbers.are_ascending(others)
  numerals = numerals_to_keep(layout, others.size)
  has_positions = names_positions(dossier, layout)
  has_rival = rivals.find(layout).any(list => answer < list.size)
  is_clear = layout.is_clear and not dossier.has_mixed_solution and not has_rival
  List.filled_by(layout.options.size, place => {
    text = layout.options[place]
    pin: Pin? = if not is_clear {
      :unclear_layout
    } else if numerals.has(place) or is_ascending and numbers.has_quantity(text) {
      :ascending_numbers
    } else if has_positions {
      :named_by_position
    } else {
      none
    }

    Option {
      text: Span { start: text.start, end: text.end },
      pin,
      is_catch_all: is_catch_all(text),
    }
  })
}

// An option keeps the first reason that's found to pin it, which the report gives. Only a tag at
// the end of the last option outranks that.
pub fn question_from(
  dossier: Dossier,
  layout: Layout,
  answer_letters: [Mention],
  section_labels: Set<Text>,
) -> Question {
  var options = options_of(dossier, layout, answer_letters[0].place)
  in_passages = dossier.briefings.flat_map(briefing => briefing.names(options.size))
  found =
    references.find_references(layout, dossier.parts, answer_letters, in_passages, section_labels)
  for place, mentions in found.in_options {
    options[place].mentions = mentions
    options[place].is_alphabetical =
      references.is_alphabetical_list(layout.options[place], mentions)
  }

  if layout.has_tag { options[options.size - 1].pin = :unclear_layout }
  for place in found.unclear {
    if options[place].pin is none { options[place].pin = :unclear_letter(place) }
  }

  in_briefings = dossier.briefings.flat_map(briefing => briefing.mentions(layout.options.size))
  for mention in in_briefings.sorted_by(each => each.at) {
    if options[mention.place].pin is none { options[mention.place].pin = :named_above(mention) }
  }

  for place in dossier.shared_places {
    if edit options.get(place) is some(option) and option.pin is none {
      option.pin = :shared_letter(place)
    }
  }

  Question {
    number: dossier.number,
    section: dossier.section,
    options,
    answer: answer_letters[0].place,
    answer_letters: answer_letters.map(mention => mention.at),
    solution_mentions: found.in_solutions,
    is_fixed: dossier.is_marked_fixed(),
  }
}
