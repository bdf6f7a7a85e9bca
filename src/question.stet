// A question, the rules for moving its answer, and the move itself.
import ./letters { Place, alphabet_size }

// A range of bytes in the paper as it was read.
pub data Span { start: Size, end: Size } where start <= end

// The letter at byte `at` of the paper, which stands for the option at `place`.
pub data Mention { at: Size, place: Place }

// Why an option has to stay where it is.
pub type Pin =
  | ascending_numbers
  | unclear_letter(Place)
  | named_by_position
  | shared_letter(Place)
  | named_above(Mention)  // This is the paper's first such mention.
  | unclear_layout

pub data Option {
  text: Span,  // This doesn't include the label, and it identifies the option wherever it moves.
  mentions: List<Mention> = [],
  is_alphabetical: Bool = false,  // Its mentions form one list, which is to stay in that order.
  pin: Pin? = none,
  is_catch_all: Bool = false,  // It speaks of all the options above it, as "none of these" does.
}

pub data Question {
  number: Int,
  section: Size? = none,  // This is its section's position among the paper's.
  options: List<Option>,
  answer: Place,
  answer_letters: List<Size> = [],  // These are the bytes at which the paper gives the answer.
  solution_mentions: List<Mention> = [],
  is_fixed: Bool = false,
  set_to: Place? = none,  // The teacher wants its answer here.
}
  where answer < options.size <= alphabet_size
    and are_among(solution_mentions, options.size)
    and options.all(option => are_among(option.mentions, options.size))

fn are_among(mentions: [Mention], option_count: Int) -> Bool {
  mentions.all(mention => mention.place < option_count)
}

pub spec fn name_one_option(before: Question, was: Mention, after: Question, now: Mention) -> Bool {
  was.place < before.options.size
    and now.place < after.options.size
    and after.options[now.place].text == before.options[was.place].text
}

// The two lists point at the same options, letter for letter.
pub spec fn mean_the_same(
  before: Question,
  was: [Mention],
  after: Question,
  now: [Mention],
) -> Bool {
  now.size == was.size and every i in 0..was.size {
    now[i].at == was[i].at and name_one_option(before, was[i], after, now[i])
  }
}

// The two lists point at the same options, though not always in the same order.
pub spec fn list_the_same(
  before: Question,
  was: [Mention],
  after: Question,
  now: [Mention],
) -> Bool {
  now.size == was.size
    and (every i in 0..was.size { now[i].at == was[i].at })
    and (every one in was {
      any other in now { name_one_option(before, one, after, other) }
    })
    and every other in now {
      any one in was { name_one_option(before, one, after, other) }
    }
}

// "Both A and C" means the same with its letters in either order, and stays alphabetical. "A but
// not C" has to keep each letter's role.
pub spec fn is_same_option(before: Question, was: Option, after: Question, now: Option) -> Bool {
  now.text == was.text
    and if was.is_alphabetical {
      list_the_same(before, was.mentions, after, now.mentions)
        and if are_in_order(was.mentions) { are_in_order(now.mentions) }
    } else {
      mean_the_same(before, was.mentions, after, now.mentions)
    }
}

// The question has the same options and the same right one, and each letter in an option or in a
// solution still stands for the same option.
pub spec fn is_same_in_substance(before: Question, after: Question) -> Bool {
  after.number == before.number
    and after.section == before.section
    and after.answer_letters == before.answer_letters
    and after.options.size == before.options.size
    and after.options[after.answer].text == before.options[before.answer].text
    and mean_the_same(before, before.solution_mentions, after, after.solution_mentions)
    and (every was in before.options {
      any now in after.options { is_same_option(before, was, after, now) }
    })
    and every now in after.options {
      any was in before.options { is_same_option(before, was, after, now) }
    }
}

// Nothing has moved that had to stay, and a catch-all has the same options above it.
pub spec fn keeps_order(before: Question, after: Question) -> Bool {
  after.options.size == before.options.size and every place, was in before.options {
    (if before.is_fixed or was.pin is not none or was.is_catch_all {
      after.options[place].text == was.text
    })
      and (if was.is_catch_all {
        every above in 0..place {
          any now in 0..place { after.options[now].text == before.options[above].text }
        }
      })
  }
}

// From the first option's text to the last one's, in a question that's as it was read.
pub fn Question.options_span(self) -> Span {
  Span { start: @options[0].text.start, end: @options[@options.size - 1].text.end }
}

pub fn Question.is_set_elsewhere(self) -> Bool { @set_to is some(place) and place != @answer }

// Returns whether the right option may trade places with the one at `to`.
pub fn Question.can_move_answer(self, to: Place) -> Bool {
  if to == @answer { return true }
  if @is_fixed or to >= @options.size { return false }

  passed = @options[min(to, @answer)..max(to, @answer) + 1]
  @options[to].pin is none
    and @options[@answer].pin is none
    and not passed.any(option => option.is_catch_all)
}

// Returns every place that the answer may have, including its present one.
pub fn Question.possible_answers(self) -> List<Place> {
  claim every place: Place { result.has(place) == @can_move_answer(place) }

  var places = List<Place>()
  for place in 0..alphabet_size {
    if @can_move_answer(place) { places.push(place) }
  }

  places
}

fn traded(place: Place, first: Place, second: Place) -> Place {
  if place == first { second } else if place == second { first } else { place }
}

fn relettered(mentions: [Mention], first: Place, second: Place) -> List<Mention> {
  mentions.map(mention => Mention { ..mention, place: traded(mention.place, first, second) })
}

pub spec fn are_in_order(mentions: [Mention]) -> Bool {
  every i in 1..mentions.size { mentions[i - 1].place <= mentions[i].place }
}

// Puts the letters in order, in the same positions on the paper.
fn alphabetized(mentions: [Mention]) -> List<Mention> {
  claim result.size == mentions.size
  claim every i in 0..result.size { result[i].at == mentions[i].at }
  claim are_in_order(result)
  claim every one in mentions {
    any other in result { other.place == one.place }
  }

  claim every other in result {
    any one in mentions { other.place == one.place }
  }

  places = mentions.map(mention => mention.place).sorted()
  List.filled_by(mentions.size, i => Mention { at: mentions[i].at, place: places[i] })
}

fn Option.after_trade(self, first: Place, second: Place) -> Option {
  mentions = relettered(@mentions, first, second)
  Option { ..self, mentions: if @is_alphabetical { alphabetized(mentions) } else { mentions } }
}

proof fn follows_trade(
  before: Question,
  was: Option,
  after: Question,
  first: Place,
  second: Place,
) {
  require are_among(was.mentions, before.options.size)
  require first < before.options.size,
    second < before.options.size,
    after.options.size == before.options.size
  require every place, option in before.options {
    after.options[traded(Place(place), first, second)].text == option.text
  }

  claim is_same_option(before, was, after, was.after_trade(first, second))

  prove mean_the_same(before, was.mentions, after, relettered(was.mentions, first, second))
}

// The right option trades places with the one at `to`, and the others stay.
pub fn Question.with_answer_at(self, to: Place) -> Question {
  proved require @can_move_answer(to)
  claim result.answer == to
  claim is_same_in_substance(self, result)
  claim keeps_order(self, result)
  claim every option in result.options {
    if option.is_alphabetical { are_in_order(option.mentions) }
  }

  var options = @options.map(option => option.after_trade(@answer, to))
  options.swap(@answer, to)
  solution_mentions = relettered(@solution_mentions, @answer, to)
  moved = Question { ..self, options, answer: to, solution_mentions }
  prove every place, was in @options {
    is_same_option(self, was, moved, moved.options[traded(Place(place), @answer, to)])
  } by {
    follows_trade(self, was, moved, @answer, to)
  }

  moved
}

// Returns whether an option mentions one that comes after it, which is correct but reads badly.
pub fn Question.looks_ahead(self) -> Bool {
  for place, option in @options {
    if option.mentions.any(mention => mention.place > place) { return true }
  }

  false
}
