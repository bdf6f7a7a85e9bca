// Divides a key or a list of solutions among the sections, in a paper whose numbers start again.
import ./excerpt { Excerpt, Problem }
import ./sections { Heading, Section }

// Lines that are all for the section at this position. It's `before_gap` if the next section has
// no stretch, so that its entries may be here, with their heading left out.
pub data Stretch { section: Size, lines: List<Excerpt>, is_before_gap: Bool = false }

fn refusal(entry: Excerpt, heading: Heading?, fault: Str) -> Problem {
  above = heading else {
    message = "this is under no section's heading, and the paper's numbers start again"
    return Problem { at: entry.start, message }
  }

  line = excerpt.line_number(entry.paper, above.line.start)
  Problem {
    at: entry.start,
    message: "this is under {above.section.label()} (line {line}), which {fault}",
  }
}

// Cuts the lines above each one that's worded like a heading.
fn runs(lines: [Excerpt]) -> List<List<Excerpt>> {
  var found = List<List<Excerpt>>()
  for line in lines {
    if found.is_empty() or sections.heading_on(line) is not none { found.push([]) }
    found[found.size - 1].push(line)
  }

  found
}

// Returns whether the line is like "PHYSICS" or "Section B answers", and names another section.
fn is_stray_title(line: Excerpt, own: Section, all: [Section]) -> Bool {
  words = line.words().filter(word => not word.is_one_of("answer answers key solutions for to"))
  words.first() is some(first)
    and not first.text[0].is_digit()
    and not words.any(
      word => word.text.size > 1 and word.text == word.lower and word.text[0].is_letter()
    )
    and sections.names_another(line, own, all)
}

// The entries under such a title would be rewritten with the wrong section's questions.
fn check_for_stray_title(
  lines: [Excerpt],
  own: Section,
  all: [Section],
  is_entry: fn(Excerpt) -> Bool,
) {
  at = lines.find_where(line => is_stray_title(line, own, all) and not is_entry(line)) else return
  entry = lines[at..].first_where(is_entry) else return
  line = excerpt.line_number(entry.paper, lines[at].start)
  message = "this is under a title (line {line}) that seems to be another section's. "
    + "Write it as a heading, such as \"Section B: Physics\""
  fail Problem { at: entry.start, message }
}

// The first stretch has whatever is above the first heading, and no entries. A heading that the
// paper doesn't have, with no entry under it, is just text, as "Part 2: the force" may be.
pub fn divide(lines: [Excerpt], all: [Section], is_entry: fn(Excerpt) -> Bool) -> List<Stretch> {
  from lines

  positions = Map.of_pairs(List.filled_by(all.size, at => (all[at].label(), at)))
  var stretches: List<Stretch> = [Stretch { section: 0, lines: [] }]
  var next = 0
  for run in runs(lines) {
    heading = sections.heading_on(run[0])
    position = if heading is some(found) { positions.get(found.section.label()) } else { none }
    if run.first_where(is_entry) is some(entry) {
      at = position else fail refusal(entry, heading, "isn't one of the paper's sections")
      if at < next { fail refusal(entry, heading, "is repeated or out of order") }
      check_for_stray_title(run[1..], all[at], all, is_entry)
      next = at + 1
    }

    if position is some(section) { stretches.push(Stretch { section, lines: [] }) }
    stretches[stretches.size - 1].lines.extend(run)
  }

  present = Set.of(stretches.map(stretch => stretch.section))
  for edit stretch in stretches {
    stretch.is_before_gap = stretch.section + 1 < all.size and not present.has(stretch.section + 1)
  }

  stretches
}
