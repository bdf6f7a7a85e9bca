// Tells the teacher what changed, and what stood in the way.
import ./excerpt
import ./groups { Group }
import ./letters { Place, letter }
import ./question { Pin, Question }
import ./revision { Revision }
import ./setting { Choice, WronglySet }

fn summary(questions: [Question]) -> Text {
  letter_count = questions.map(asked => asked.options.size).max() else 0
  counts = List.filled_by(letter_count, place => {
    "{letter(place)} {questions.count(asked => asked.answer == place)}"
  })

  longest = questions.chunks_by(asked => asked.answer).map(run => run.size).max() else 0
  "{counts.join(", ")}; longest run {longest}"
}

fn line_starts(paper: Str) -> List<Size> { excerpt.whole(paper).lines().map(line => line.start) }

fn explanation(pin: Pin, starts: [Size]) -> Text {
  match pin {
    :ascending_numbers => "its numbers are kept in order"
    :unclear_letter(place) => "it's unclear whether the letter {letter(place)} means an option"
    :shared_letter(place) => "the letter {letter(place)} may mean an option of another question"
    :named_above(mention) => {
      line = starts.partition_point(start => start <= mention.at)
      "directions or a passage may speak of option {letter(mention.place)} (line {line})"
    }
    :named_by_position => "it speaks of options by their position"
    :unclear_layout => "it's unclear where its options or its solution end"
  }
}

// Says why the right option can't move at all, if it can't.
fn answer_obstacle(asked: Question, starts: [Size]) -> Text? {
  right = asked.options[asked.answer]
  if asked.is_fixed { return "it's fixed" }
  if right.is_catch_all { return "its answer is one like \"none of the above\"" }
  explanation(try right.pin, starts)
}

// Returns none if nothing but a catch-all that's a wrong option limits the question.
fn obstacle(asked: Question, starts: [Size]) -> Text? {
  if asked.set_to is some(place) { return "it's set to {letter(place)}" }
  if answer_obstacle(asked, starts) is some(reason) { return reason }
  if asked.options.filter_map(option => option.pin).first() is some(pin) {
    return explanation(pin, starts)
  }

  if asked.possible_answers().size > 1 { return none }
  "its answer can't pass an option like \"none of the above\""
}

fn question_name(revised: Revision, section: Size?, number: Int) -> Text {
  if revised.starts_again and not revised.by_section and section is some(at) {
    return "{revised.sections[at].label()}, question {number}"
  }

  "Question {number}"
}

// The obstacles are only listed if the group is still outside the limits.
fn describe_group(
  revised: Revision,
  group: Group,
  is_balanced: Bool,
  starts: [Size],
) -> List<Text> {
  (before, after) = (group.of(revised.before), group.of(revised.after))
  if before.is_empty() { return [] }

  var lines: List<Text> = ["Before: {summary(before)}"]
  if after != before { lines.push("After:  {summary(after)}") }
  for at, asked in before {
    if after[at].answer != asked.answer {
      name = question_name(revised, asked.section, asked.number)
      lines.push("{name}: {letter(asked.answer)} -> {letter(after[at].answer)}")
    }
  }

  if is_balanced { return lines }
  for asked in before {
    if obstacle(asked, starts) is some(reason) {
      lines.push("{question_name(revised, asked.section, asked.number)} is held back: {reason}")
    }
  }

  lines
}

// `are_balanced` says of each group whether it ends within the limits.
pub fn describe(revised: Revision, are_balanced: [Bool]) -> Text {
  // A move only shifts text among a question's options, so directions keep their bytes and lines.
  starts = line_starts(revised.text)
  var lines = List<Text>(), listed = 0
  for index, group in revised.groups {
    if revised.by_section { lines.push(revised.sections[index].label()) }
    lines.append(describe_group(revised, group, are_balanced[index], starts))
    while revised.omitted.get(listed) is some(other)
        and (not revised.by_section or other.section == index) {
      name = question_name(revised, other.section, other.number)
      lines.push("{name} isn't counted: {other.omission.explanation}")
      listed += 1
    }
  }

  lines.join("\n")
}

pub fn verdict(revised: Revision, is_balanced: Bool, is_dry_run: Bool) -> Text {
  moved = List.filled_by(revised.before.size, at => revised.before[at] != revised.after[at])
  count = moved.count(has_moved => has_moved).with_noun("question")
  match (moved.has(true), is_dry_run, is_balanced) {
    (false, _, true) => "The paper is already within the limits, and wasn't changed."
    (false, _, false) => "The paper is outside the limits, and no move was found that helps."
    (true, true, true) => "Reordering {count} would balance the paper. It wasn't changed."
    (true, true, false) =>
      "Reordering {count} would leave it outside the limits. It wasn't changed."
    (true, false, true) => "Reordered {count}. The paper is now within the limits."
    (true, false, false) => "Reordered {count}, but the paper is still outside the limits."
  }
}

// Says why the answer can't trade places with the option at `to`.
fn obstacle_to(asked: Question, to: Place, starts: [Size]) -> Text {
  other = asked.options.get(to) else return "it has no option {letter(to)}"
  if answer_obstacle(asked, starts) is some(reason) { return reason }
  if other.pin is some(pin) { return explanation(pin, starts) }
  "an option like \"none of the above\" is in the way"
}

fn choice_name(choice: Choice) -> Text {
  section = if choice.question.section is some(name) { " of section {name}" } else { "" }
  "question {choice.question.number}{section} at {letter(choice.place)}"
}

pub fn describe_wrongly_set(wrong: WronglySet, paper: Str, by_section: Bool) -> Text {
  group = if by_section { "the section" } else { "the paper" }
  reason = match wrong.fault {
    :misnamed(:unknown_section(name)) => "the paper has no section {name}"
    :misnamed(:unknown_question(_)) => "there's no such question"
    :misnamed(:ambiguous(number, first)) =>
      "several sections have that number. Say which, as in {first}:{number}"
    :uncounted(omission) => "it isn't counted, since {omission.explanation}"
    :two_letters => "a question can only have one letter"
    :unsettable(failure) => match failure.clash {
      :held(place) => obstacle_to(failure.questions[0], place, line_starts(paper))
      :already_within => "{group} is already within the limits, so it has to stay untouched"
      :further_from_limits => "{group} would end up further from the limits"
    }
  }

  "--set can't put {wrong.choices.map(choice_name).join(" and ")}: {reason}"
}
