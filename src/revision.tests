// Generates whole papers, and checks the result by reading its lines without the program's reader.
import ./excerpt { Problem }
import ./helpers { expect_refused_under, problem_in }
import ./setting { WronglySet }

type Kind = plain | fixed | ascending | none_last | both

// Small numbers pick the third option more often than the others, as the teachers do.
data Spec { kind: Kind, pick: u8 }

const names = ["A", "B", "C", "D"]

fn Spec.answer(self) -> Int { [2, 2, 2, 0, 1, 3, 2][Int(@pick) % 7] }

fn Spec.options(self) -> List<Text> {
  match @kind {
    :plain | :fixed => ["red", "green", "blue", "pink"]
    :ascending => ["-1 m", "2.5 m", "10 m", "1,200 m"]
    :none_last => ["red", "green", "blue", "None of the above"]
    :both => ["red", "green", "blue", "Both A and C"]
  }
}

data Printed { questions: Text, key: Text, solutions: Text }

// `shown` has each question's options in the order in which they're printed.
fn print_questions(specs: [Spec], shown: [List<Text>], first_number: Int) -> Printed {
  var questions = "", key = "", solutions = ""
  for at, spec in specs {
    number = first_number + at
    options = shown[at]
    letters = spec.options().map(option => names[options.find(option) else panic("it's lost")])
    questions.add("{number}. {if spec.kind == :fixed { "[fixed] " } else { "" }}A lamp is what?\n")
    for place, option in options {
      both = "Both {min(letters[0], letters[2])} and {max(letters[0], letters[2])}"
      questions.add("({names[place]}) {if option.starts_with("Both") { both } else { option }}\n")
    }

    right = letters[spec.answer()]
    key.add("{number}. {right}\n")
    solutions.add("{number}. A lamp draws 2 A. Option {letters[1]} is close. Hence ({right}).\n")
  }

  Printed { questions, key, solutions }
}

fn print_paper(specs: [Spec], shown: [List<Text>]) -> Text {
  printed = print_questions(specs, shown, 1)
  "{printed.questions}Answer Key\n{printed.key}Solutions\n{printed.solutions}"
}

fn shown_options(paper: Str, count: Int) -> List<List<Text>> {
  lines = paper.lines()
  List.filled_by(count, at => lines[5 * at + 1..5 * at + 5].map(line => {
    if line.contains("Both") { "Both A and C" } else { copy line[4..] }
  }))
}

fn is_within(answers: [Int], max_run: Int, tolerance: Int) -> Bool {
  text = answers.map(place => names[place]).join("")
  names.all(name => {
    not text.contains(name.repeat(max_run + 1))
      and answers.size / 4 - tolerance <= text.count(name) <= (answers.size + 3) / 4 + tolerance
  })
}

test "a generated paper keeps every rule" (first: Spec, rest: List<Spec>, is_strict: Bool) {
  specs = [first].list() + rest
  (max_run, tolerance) = if is_strict { (2, 0) } else { (3, 1) }
  original = print_paper(specs, specs.map(spec => spec.options()))
  revised = revise(original, Limits { max_run, tolerance }, [])
  shown = shown_options(revised.text, specs.size)

  // Given the order of the options, every other byte of the paper is determined.
  expect revised.text == print_paper(specs, shown)

  var answers = List<Int>()
  for at, spec in specs {
    expect shown[at].sorted() == spec.options().sorted()
    if spec.kind is :fixed | :ascending { expect shown[at] == spec.options() }
    if spec.kind is :none_last { expect shown[at][3] == "None of the above" }
    answers.push(shown[at].find(spec.options()[spec.answer()]) else panic("it's lost"))
  }

  if is_within(specs.map(spec => spec.answer()), max_run, tolerance) {
    expect revised.text == original
  }

  is_balanced = is_within(answers, max_run, tolerance)
  expect is_balanced == imbalance_of(revised.after, Limits { max_run, tolerance }).is_zero()
  if specs.all(spec => spec.kind is :plain | :both) { expect is_balanced }
  expect revise(revised.text, Limits { max_run, tolerance }, []).text == revised.text
}

const section_names = ["A", "B", "C"]

// `shown` has the options of all the sections' questions, in one list.
fn print_sections(all: [List<Spec>], shown: [List<Text>], starts_again: Bool) -> Text {
  var questions = "", key = "Answer Key\n", solutions = "Solutions\n", done = 0
  for at, specs in all {
    printed = print_questions(specs, shown[done..], if starts_again { 1 } else { done + 1 })
    questions.add("Section {section_names[at]}: Lamps\n{printed.questions}")
    key.add("SECTION-{section_names[at]}\n{printed.key}")
    solutions.add("\n## Section {section_names[at]}\n{printed.solutions}")
    done += specs.size
  }

  questions + key + solutions
}

// Counts the answers that make a run too long, and then how far the counts are from even.
fn distance(answers: [Int]) -> (Int, Int) {
  overruns = answers.chunks_by(answer => answer).sum(run => max(run.size - 2, 0))
  misses = [0, 1, 2, 3].sum(place => {
    count = answers.count(answer => answer == place)
    max(answers.size / 4 - count, 0) + max(count - (answers.size + 3) / 4, 0)
  })

  (overruns, misses)
}

test "a generated paper in sections keeps every rule" (drawn: [(Spec, List<Spec>); 3]) {
  (starts_again, by_section) = each((true, false), (true, true), (false, true))
  all = drawn.map(((first, rest)) => [first].list() + rest.first_items(7))
  specs = all.flatten()
  original = print_sections(all, specs.map(spec => spec.options()), starts_again)
  revised = revise(original, Limits { max_run: 2, tolerance: 0 }, [], by_section)
  without_headings = revised.text.lines().filter(line => not line.starts_with("Section")).join("\n")
  shown = shown_options(without_headings, specs.size)

  // So each answer and each solution has followed its own question, and no other.
  expect revised.text == print_sections(all, shown, starts_again)

  var done = 0
  for group in if by_section { all } else { [specs].list() } {
    old_key = group.map(spec => spec.answer())
    var new_key = List<Int>()
    for at, spec in group {
      options = shown[done + at]
      if spec.kind is :fixed | :ascending or is_within(old_key, 2, 0) {
        expect options == spec.options()
      }

      new_key.push(options.find(spec.options()[spec.answer()]) else panic("it's lost"))
    }

    expect distance(new_key) <= distance(old_key)
    if group.all(spec => spec.kind is :plain | :both) { expect is_within(new_key, 2, 0) }
    done += group.size
  }
}

fn Spec.can_be_set(self, place: Int) -> Bool {
  place == @answer() or @kind is :plain | :both or @kind is :none_last and max(place, @answer()) < 3
}

test "settings are all made, or refused because another rule is in the way" (
  drawn: [(Spec, List<Spec>); 2],
  wishes: List<(u8, u8)>,
  by_section: Bool,
) {
  all = drawn.map(((first, rest)) => [first].list() + rest.first_items(5))
  specs = all.flatten()
  wanted = Map.of(wishes.first_items(3), wish => (Int(wish.0) % specs.size, Int(wish.1) % 4))
  choices = wanted.map((at, place) => {
    name = if at < all[0].size { "A:{at + 1}" } else { "B:{at + 1 - all[0].size}" }
    setting.parse("{name}={names[place]}")
  })

  ranges = if by_section {
    [(0, all[0].size), (all[0].size, specs.size)].list()
  } else {
    [(0, specs.size)].list()
  }

  old_key = specs.map(spec => spec.answer())
  set_key = List.filled_by(specs.size, at => wanted.get(at) else old_key[at])
  original = print_sections(all, specs.map(spec => spec.options()), starts_again: true)
  revised = revise(
    original,
    Limits { max_run: 2, tolerance: 0 },
    [],
    by_section,
    choices,
  ) catch WronglySet(_) {
    expect wanted.any((at, place) => not specs[at].can_be_set(place))
      or ranges.any(((start, end)) => {
        (was, set) = (old_key[start..end], set_key[start..end])
        set != was and is_within(was, 2, 0) or distance(set) > distance(was)
      })

    return
  }

  without_headings = revised.text.lines().filter(line => not line.starts_with("Section")).join("\n")
  shown = shown_options(without_headings, specs.size)
  expect revised.text == print_sections(all, shown, starts_again: true)
  new_key = List.filled_by(specs.size, at => {
    shown[at].find(specs[at].options()[old_key[at]]) else panic("it's lost")
  })

  for at, place in wanted { expect new_key[at] == place and specs[at].can_be_set(place) }
  for (start, end) in ranges {
    expect distance(new_key[start..end]) <= distance(old_key[start..end])
    if is_within(old_key[start..end], 2, 0) { expect new_key[start..end] == old_key[start..end] }
  }
}

test "a second paper after the key is refused at its first question" (
  drawn: [(Spec, List<Spec>); 2],
  starts_again: Bool,
) {
  both = drawn.map(((spec, rest)) => [spec].list() + rest.first_items(4))
  (first, second) = (both[0], both[1])
  own = print_questions(first, first.map(spec => spec.options()), 1)
  number = if starts_again { 1 } else { first.size + 1 }
  later = print_questions(second, second.map(spec => spec.options()), number)
  solutions = each("", "Solutions\n{own.solutions}")
  above = "Section A\n{own.questions}Answer Key\n{own.key}{solutions}{each("", "\nSection B\n")}"
  rest = later.questions.replace("?", each("?", ":")) + each("", "Answer Key\n{later.key}")
  expect_refused_under(above, rest)
  paper = above + rest
  expect revise(paper, Limits { max_run: 1, tolerance: 0 }, []) fails Problem(problem_in(paper))
}

test "sections with the same old key don't get the same new one" {
  specs = List.filled(12, Spec { kind: :plain, pick: 0 })
  shown = (specs + specs).map(spec => spec.options())
  original = print_sections([specs, specs], shown, starts_again: true)
  key = balance.key_of(revise(original, Limits { max_run: 2, tolerance: 0 }, [], true).after)
  expect key[..12] != key[12..]
}

// Returns whether the answers are within one of their shares, which are counted in sixtieths.
fn is_fair(option_counts: [Int], answers: [Int]) -> Bool {
  [0, 1, 2, 3, 4].all(place => {
    owed = option_counts.filter(count => place < count).sum(count => 60 / count)
    (answers.count(answer => answer == place) * 60 - owed).abs() < 120
  })
}

test "a paper of mixed questions stays untouched just when its counts are fair" (
  drawn: List<(u8, u8)>,
) {
  picks = [(u8(0), u8(0))].list() + drawn
  counts = picks.map(pick => 2 + Int(pick.0) % 4)
  answers = picks.map(pick => Int(pick.1) % (2 + Int(pick.0) % 4))
  var text = ""
  for at, count in counts {
    text.add("{at + 1}. Why?\n")
    for name in ["A", "B", "C", "D", "E"].first_items(count) { text.add("({name}) {name}x\n") }
    text.add("Answer: {"ABCDE".char_list()[answers[at]]}\n")
  }

  revised = revise(text, Limits { max_run: counts.size, tolerance: 1 }, [])
  expect (revised.text == text) == is_fair(counts, answers)
}

const sample: Str = embed "../examples/science.txt"

table Damage | text: Str {
  nothing    | ""
  new_line   | "\n"
  blank_line | "\n\n"
  gap        | "  "
  label      | "(B) "
  number     | "\n3. "
  answer     | "\nAnswer: "
  heading    | "\nSolutions\n"
  other      | " Q2 "
  letter     | " A "
  sign       | "−"
  point      | "."
  section    | "\nSection B\n"
  restart    | "\n\nPart C\n1. "
}

test "a damaged paper is refused, or balanced with nothing lost" (edits: List<(u16, Damage)>) {
  var text = copy sample
  for (position, damage) in edits.first_items(4) {
    at = Int(position) % text.size
    if not text.is_boundary(at) or not text.is_boundary(at + 1) { continue }
    text = text[..at] + damage.text + text[at + 1..]
  }

  revised = revise(text, Limits { max_run: 1, tolerance: 0 }, []) catch e {
    if e is Problem(problem) { expect text.is_boundary(problem.at) }
    return
  }

  expect other_bytes(revised.text) == other_bytes(text) and revised.text.size == text.size
}

fn other_bytes(text: Str) -> List<u8> {
  text.bytes.filter(byte => byte.lower_ascii() is not 'a'..='e').sorted()
}

test "a damaged paper in sections is refused, or balanced with nothing lost" (
  edits: List<(u16, Damage)>,
  by_section: Bool,
) {
  specs = Kind.all.map(kind => Spec { kind, pick: 0 })
  var text = print_sections([specs, specs], (specs + specs).map(spec => spec.options()), true)
  for (position, damage) in edits.first_items(3) {
    at = Int(position) % text.size
    if not text.is_boundary(at) or not text.is_boundary(at + 1) { continue }
    text = text[..at] + damage.text + text[at + 1..]
  }

  revised = revise(text, Limits { max_run: 1, tolerance: 0 }, [], by_section) catch e {
    if e is Problem(problem) { expect text.is_boundary(problem.at) }
    return
  }

  expect other_bytes(revised.text) == other_bytes(text) and revised.text.size == text.size
}
