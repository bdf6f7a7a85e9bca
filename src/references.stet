// Decides which of a question's letters to rewrite. A letter that might or might not mean an option
// is left as it is, and that option is kept in place, which is right on either reading.
import ./excerpt { Excerpt }
import ./labels { Layout }
import ./letters { Place, place_of }
import ./parts { Part }
import ./question { Mention }
import ./sightings { Form, Sighting }

pub data References {
  in_options: List<List<Mention>>,
  in_solutions: List<Mention>,
  unclear: List<Place>,
}

const list_words = """
  both either neither only all none except but not and or nor of the option options choice choices
  is are correct incorrect true false right wrong same as also
  """

// Returns whether an option says nothing but which letters hold, as "A and C only" does.
fn is_about_letters(option: Excerpt) -> Bool {
  tokens = option.tokens()
  tokens.any(token => token.is_one_of(list_words) or token.text == "&") and tokens.all(token => {
    place_of(token.text) is not none or token.is_one_of(list_words) or token.is_one_of("( ) , . &")
  })
}

// Returns whether the mentions are in alphabetical order, and would mean the same in any other.
// That holds for "A, B and C", but not for "A but not B" or "A and B or C".
pub fn is_alphabetical_list(option: Excerpt, mentions: [Mention]) -> Bool {
  if mentions.size < 2 or not mentions.is_sorted_by(mention => mention.place) { return false }
  list = option.from(mentions[0].at).until(mentions[mentions.size - 1].at + 1)
  joiners = list.words().filter(word => not mentions.any(mention => mention.at == word.at))
  is_about_letters(option)
    and joiners.all(word => word.is_one_of("and or nor") and word.lower == joiners[0].lower)
    and (joiners.is_empty() or not list.text().has('&'))
    and not option.until(list.start).words().any(word => word.is_one_of("not"))
}

// Returns whether an option is like "K only" or "O", which makes "A and B" look like things too.
fn lists_other_letters(option: Excerpt, option_count: Int) -> Bool {
  (is_about_letters(option) or option.words().size == 1) and option.words().any(word => {
    word.text is not "I"
      and word.text != word.lower
      and place_of(word.text) is some(place)
      and place >= option_count
  })
}

fn sightings_in_option(option: Excerpt, option_count: Int) -> List<Sighting> {
  var found = sightings.sightings(option, option_count)
  if is_about_letters(option) {
    for edit one in found {
      if one.reading is :unsure and one.context is not :beside_option { one.reading = :likely }
    }
  }

  found
}

// Returns whether the options can be read as mentioning each other. "(A) A and B" can't.
fn mention_only_plain_options(in_options: [List<Sighting>]) -> Bool {
  in_options.all(found => found.all(one => {
    one.reading is not :likely
      or not in_options[one.mention.place].any(other => other.reading is :likely)
  }))
}

// Returns whether an option names its own letter, as "(A) Option A" does, or names options that
// lead back to it.
fn leads_to_itself(in_options: [List<Mention>], own: Int) -> Bool {
  var reached = in_options[own].map(mention => mention.place), done = 0
  while reached.get(done) is some(place) {
    if place == own { return true }
    for mention in in_options[place] { reached.push_unique(mention.place) }
    done += 1
  }

  false
}

fn is_evidence_of_name(one: Sighting) -> Bool {
  one.reading is not :cited and one.context is not :like_article | :beside_option
}

// What's known of a question as a whole.
data Usage {
  is_lower: Bool,
  in_stem: List<Sighting>,
  in_passages: List<Sighting>,
  name_forms: List<Form>,
}

// Returns the ways in which the question writes letters for points, statements and the like.
fn name_forms(
  layout: Layout,
  in_stem: [Sighting],
  in_options: [List<Sighting>],
  in_solutions: [Sighting],
) -> List<Form> {
  // If the options can't be mentioning each other, their letters are names, in whatever form.
  if not mention_only_plain_options(in_options) { return [:capital, :small, :small_label] }

  names = in_stem.filter(is_evidence_of_name)
    + in_options.flatten().filter(one => one.reading is not :likely and is_evidence_of_name(one))
    + in_solutions.filter(one => one.reading is :name)
  var forms = names.map(one => one.form)
  if layout.options.any(option => lists_other_letters(option, layout.options.size)) {
    forms.push(:capital)
  }

  forms
}

fn Usage.is_label_case(self, one: Sighting) -> Bool { @is_lower == (one.form != :capital) }

fn Usage.may_be_name(self, one: Sighting) -> Bool {
  @name_forms.has(one.form)
    or one.form is :small and @name_forms.has(:small_label)
    or @in_passages.any(name => {
      name.mention.place == one.mention.place and (name.form is :capital) == (one.form is :capital)
    })
}

// Beside labels in the other case, a variable or a point from the stem isn't an option.
fn Usage.is_plainly_name(self, one: Sighting) -> Bool {
  is_from_stem = @in_stem.any(name => {
    is_evidence_of_name(name) and name.form == one.form and name.mention.place == one.mention.place
  })

  not @is_label_case(one)
    and not one.lacks_definition(@in_stem)
    and not one.is_cued
    and one.context is not :beside_option | :symbol
    and (is_from_stem
      or one.context is :formula
      or one.context is :like_article and one.form is :small)
}

// Adds the letter to `mentions` if it's an option, or to `unclear` if it may be.
fn Usage.record(
  self,
  one: Sighting,
  is_trusted: Bool,
  edit mentions: List<Mention>,
  edit unclear: List<Place>,
) {
  match one.reading {
    :cited => mentions.push(one.mention)
    :likely if is_trusted and not @may_be_name(one) => mentions.push(one.mention)
    :likely => unclear.push(one.mention.place)
    :unsure => if not @is_plainly_name(one) { unclear.push(one.mention.place) }
    :name => if not one.is_name(@in_stem) { unclear.push(one.mention.place) }
  }
}

// A list in a solution may be its steps, unless it goes through all the wrong options.
fn covers_wrong_options(found: [Sighting], option_count: Int, answer: Place) -> Bool {
  listed = found.filter(one => one.context is :list_item).map(one => one.mention.place)
  for place in 0..option_count {
    if place != answer and not listed.has(Place(place)) { return false }
  }

  true
}

const label_marks = ascii_set(".*_ \t")

// Returns whether the option's own first word comes after its letter, as in "Answer: B. steam".
fn quotes_option(mention: Mention, option: Excerpt) -> Bool {
  rest = option.paper[mention.at + 1..].trim_start_chars(label_marks)
  option.words().first() is some(word)
    and rest.first_bytes(word.text.size).lower_ascii() == word.lower
}

fn References.add_options(edit self, in_options: [List<Sighting>], usage: Usage) {
  for place, in_option in in_options {
    for one in in_option {
      // Beside small labels, "A and B only" is about the stem's statements.
      if one.reading is :likely and usage.is_plainly_name(one) { continue }
      usage.record(one, true, edit @in_options[place], edit @unclear)
    }
  }
}

// Options that name themselves, or each other in a circle, may only be a picture's labels. To
// rewrite them would undo the move, and leave the key wrong, so their letters are unclear instead.
fn References.hold_circles(edit self) {
  in_circles = List
    .filled_by(@in_options.size, place => place)
    .filter(place => leads_to_itself(@in_options, place))
  for place in in_circles {
    for mention in replace(edit @in_options[place], []) { @unclear.push(mention.place) }
  }
}

fn References.add_solutions(edit self, in_solutions: [Sighting], usage: Usage, answer: Place) {
  is_review = covers_wrong_options(in_solutions, @in_options.size, answer)
  for one in in_solutions {
    is_trusted = usage.is_label_case(one) and (is_review or one.context is not :list_item)
    usage.record(one, is_trusted, edit @in_solutions, edit @unclear)
  }
}

// A letter that gives the answer is always rewritten with a move. But in "1. C. tetani causes it",
// it may start a term instead, so the answer has to stay, unless the option's own text follows.
fn References.hold_terms(edit self, in_answers: [Sighting], options: [Excerpt]) {
  for one in in_answers {
    if one.context is :term and not quotes_option(one.mention, options[one.mention.place]) {
      @unclear.push(one.mention.place)
    }
  }
}

// Stems and asides are never rewritten, so the options that they may name have to stay. In a stem,
// a letter is a name unless a word such as "option" introduces it.
fn References.hold_unwritten(edit self, in_stem: [Sighting], asides: [Excerpt]) {
  in_asides = asides.flat_map(text => parts.sightings_in(text, @in_options.size))
  for one in in_stem.filter(each => each.is_cued) + in_asides {
    if not one.is_name(in_stem) { @unclear.push(one.mention.place) }
  }
}

// The letters that give the answer are rewritten separately, so they're left out. `in_passages`
// has the letters that text above the question gives to other things.
pub fn find_references(
  layout: Layout,
  own_parts: [Part],
  answer_letters: [Mention],
  in_passages: [Sighting],
  section_labels: Set<Text>,
) -> References {
  count = layout.options.size
  in_stem = sightings.sightings(layout.stem, count)
  in_options = layout.options.map(option => sightings_in_option(option, count))
  with_answers = own_parts
    .filter(part => part.role is :solution)
    .flat_map(part => part.sightings(count, section_labels))
  in_solutions = with_answers.filter(one => not answer_letters.has(one.mention))
  asides = own_parts.filter(part => part.role.above is :doubtful).map(part => part.text)
  usage = Usage {
    is_lower: layout.style.is_lower,
    in_stem,
    in_passages,
    name_forms: name_forms(layout, in_stem, in_options, in_solutions),
  }

  var found = References { in_options: List.filled(count, []), in_solutions: [], unclear: [] }
  found.add_options(in_options, usage)
  found.hold_circles()
  found.add_solutions(in_solutions, usage, answer_letters[0].place)
  found.hold_terms(with_answers.filter(one => answer_letters.has(one.mention)), layout.options)
  found.hold_unwritten(in_stem, [layout.after].list() + asides)
  found
}
