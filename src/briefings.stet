// Reads the text that comes before questions, such as directions and passages. It's never
// rewritten, so the questions under it have to keep what it says true.
import ./english { option_nouns }
import ./excerpt { Excerpt, Token }
import ./letters { Place, alphabet_size, place_of }
import ./parts
import ./question { Mention }
import ./sheet_examples
import ./sightings { Sighting }

// A letter in such text. `offered` is 4 for each of "options A, B, C and D", and 0 for a letter
// that isn't in a list like that.
data Use { sighting: Sighting, offered: Int }

pub type Briefing {
  letters: List<Use>,
  // This is where it starts to say what the options stand for, as in "(a) if both are true".
  pub readonly codes_at: Size?,
}

const words_for_options =
  "{option_nouns} answer answers response responses circle circles bubble bubbles code codes"

// These are how far back the words that introduce a list are looked for.
const words_before_letters = 8
const words_before_codes = 20

fn continues_list(text: Excerpt, previous: Sighting, next: Sighting) -> Bool {
  next.mention.place == previous.mention.place + 1
    and text.from(previous.mention.at).until(next.mention.at).words().all(word => {
      place_of(word.text) is not none or word.is_one_of("and or to through")
    })
}

// Returns the position of the word that starts at this byte.
fn word_at(words: [Token], byte: Size) -> Size { words.partition_point(word => word.at < byte) }

fn is_before_if(words: [Token], at: Size) -> Bool {
  words.get(at + 1) is some(next) and next.lower == "if" and not next.starts_line
}

// A lettered list may just be rules, such as "(a) Attempt all questions".
fn opens_codes(words: [Token], first: Size) -> Bool {
  lead = words[..first].last_items(words_before_codes)
  start = lead.find_last_where(word => word.lower == "instructions") else 0
  is_before_if(words, first)
    or lead[start..].any(
      word => word.is_one_of("code codes options choices alternatives choose select mark")
    )
}

pub fn Briefing.new(text: Excerpt) -> Briefing {
  words = text.words()
  examples = sheet_examples.find(text)
  list_labels = sheet_examples.labels_outside(examples, text)
  var lists = List<List<Sighting>>()
  for one in parts.sightings_in(text, alphabet_size) {
    if list_labels.has(one.mention.at) or sheet_examples.cover(examples, one.mention.at) {
      continue
    }

    if edit lists.last() is some(list) and continues_list(text, list[list.size - 1], one) {
      list.push(one)
    } else {
      lists.push([one])
    }
  }

  var letters = List<Use>()
  for list in lists {
    before = words[..word_at(words, list[0].mention.at)].last_items(words_before_letters)
    offers_options =
      list[0].mention.place == 0 and before.any(word => word.is_one_of(words_for_options))
    for one in list {
      is_cued = one.is_cued or is_before_if(words, word_at(words, one.mention.at))
      letters.push(Use {
        sighting: Sighting { ..one, is_cued },
        offered: if offers_options { list.size } else { 0 },
      })
    }
  }

  has_codes = list_labels.first() is some(at) and opens_codes(words, word_at(words, at))
  Briefing { letters, codes_at: if has_codes { list_labels.first() } else { none } }
}

pub fn Briefing.empty() -> Briefing { Briefing { letters: [], codes_at: none } }

// Returns whether the two have the same effect on every question.
fn Use.is_like(self, other: Use) -> Bool {
  (own, theirs) = (@sighting, other.sighting)
  @offered == other.offered
    and own.mention.place == theirs.mention.place
    and own.form == theirs.form
    and own.is_cued == theirs.is_cued
    and own.is_in_title == theirs.is_in_title
    and own.may_be_article == theirs.may_be_article
}

// Adds what some later text says. Repeats are left out, since every question may have a paragraph.
pub fn Briefing.add(edit self, later: Briefing) {
  for each in later.letters {
    if not @letters.any(known => known.is_like(each)) { @letters.push(each) }
  }

  @codes_at = @codes_at else later.codes_at
}

// A list of all the options says the same in any order. A paper that offers four may have a few
// questions with more.
fn Briefing.singled_out(self, option_count: Int) -> List<Sighting> {
  @letters
    .filter(each => each.offered < min(option_count, 4))
    .map(each => each.sighting)
    .filter(one => one.mention.place < option_count)
    .filter(one => one.is_cued or not one.may_be_article)
}

// Returns where it speaks of each option, in a question with this many. Codes speak of them all.
pub fn Briefing.mentions(self, option_count: Int) -> List<Mention> {
  cued = @singled_out(option_count).filter(one => one.is_cued).map(one => one.mention)
  at = @codes_at else return cued
  cued + List.filled_by(option_count, place => Mention { at, place: Place(place) })
}

// Returns the letters that it gives to other things, such as compounds or people.
pub fn Briefing.names(self, option_count: Int) -> List<Sighting> {
  @singled_out(option_count).filter(one => not one.is_cued and not one.is_in_title)
}
