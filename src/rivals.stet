// A question's options are taken to be its last lettered list. This finds any earlier list that
// could be the options instead, as one above "Why the others fail:" and a list of reasons is.
import ./directions
import ./excerpt { Excerpt, Token }
import ./labels { EarlierList, Layout }
import ./letters { Place, place_of }
import ./sightings

// Returns the labels that are run together in a word such as "DBCA" or "A2", if it's like those.
fn labels_in(list: EarlierList, word: Token) -> List<Place>? {
  var places = List<Place>()
  for byte in word.text.bytes.filter(each => not each.is_digit()) {
    place = try place_of("{Char(byte)}")
    if place >= list.size or places.has(place) or (byte is 'a'..='z') != list.style.is_lower {
      return none
    }

    places.push(place)
  }

  places
}

// They have to be all that the option says, since "DC" names no label in "DC mains".
fn joined_labels(list: EarlierList, option: Excerpt) -> List<Place> {
  words = option.words().filter(word => not word.is_one_of("and or only"))
  found = words.filter_map(word => labels_in(list, word))
  if found.size == words.size { found.flatten() } else { [] }
}

// "Vitamin C" uses no label, and "option C" speaks as if this list were the options.
fn lone_labels(list: EarlierList, option: Excerpt) -> List<Place> {
  sightings.sightings(option, list.size)
    .filter(one => (one.form is not :capital) == list.style.is_lower)
    .filter(one => not one.is_cued and (one.reading is not :name or one.follows_noun))
    .map(one => one.mention.place)
}

// Returns whether the options use two of its labels, as "A and C only" and "DBCA" do.
fn is_used_by(list: EarlierList, layout: Layout) -> Bool {
  // A single word such as "bad" could be chance.
  joined = layout.options.map(option => joined_labels(list, option))
  has_joined = joined.count(places => not places.is_empty()) >= 2

  // In a bonus question, "(C) Both A and B" means its own options above it.
  var may_be_own = list.style.is_lower == layout.style.is_lower and list.size >= layout.options.size
  var used = Set<Place>()
  for own, option in layout.options {
    for place in lone_labels(list, option) + if has_joined { joined[own] } else { [] } {
      used.add(place)
      if place >= own { may_be_own = false }
    }
  }

  used.size >= 2 and not may_be_own
}

// Returns whether the text between two lists shows that the second isn't the options, as "Case
// study", "Why the others fail" and "For questions 2 and 3" do. "Study the statements above"
// doesn't.
fn changes_subject(text: Excerpt) -> Bool {
  words = text.words()
  if words.any(word => word.is_one_of("why bonus")) { return true }
  if text.paragraphs().any(directions.opens_paragraph)
      and not words.any(
        word => word.is_one_of("above statements choose select code codes correct")
      ) {
    return true
  }

  for at in 1..words.size {
    if words[at - 1].is_one_of("question questions") and words[at].text[0].is_digit() {
      return true
    }
  }

  false
}

pub fn find(layout: Layout) -> List<EarlierList> {
  layout.earlier.filter(list => {
    changes_subject(layout.stem.from(list.end)) or not is_used_by(list, layout)
  })
}
