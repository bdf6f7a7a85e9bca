// Builds the papers that the tests of the whole command run on.

// These are questions for `paper_of`.
pub const fixed_at_a = "[fixed] Pick a colour.|red|green|blue|pink|A"
pub const fixed_at_b = "[fixed] Pick a colour.|red|green|blue|pink|B"
pub const fixed_at_c = "[fixed] Pick a colour.|red|green|blue|pink|C"
pub const iron_at_c = "Which conducts?|Wood|Glass|Iron|None of the above|C"
pub const iron_at_b = "Which conducts?|Wood|Iron|Glass|None of the above|B"
pub const floats = "[fixed] Which floats?|Lead|Gold|Cork|Tin|C"
pub const conducts = "Which conducts?|Wood|Glass|Iron|Rubber|C"
pub const is_a_gas = "[fixed] Which is a gas?|Salt|Sand|Argon|Wax|C"

// Prints a question for each letter in `answers`.
pub fn paper_with(answers: Str, options: Str = "(A) w\n(B) x\n(C) y\n(D) z") -> Text {
  var text = ""
  for at, answer in answers.char_list() {
    text.add("{at + 1}. Why?\n{options}\nAnswer: {answer}\n")
  }

  text
}

// Numbers the questions. Each is given as its stem, options, answer and any solution, with a bar
// between each two.
pub fn paper_of(questions: [Str]) -> Text {
  var text = ""
  for at, asked in questions {
    parts = asked.split('|').list()
    text.add("{at + 1}. {parts[0]}\n")
    for place, name in ["A", "B", "C", "D"] { text.add("({name}) {parts[place + 1]}\n") }
    text.add("Answer: {parts[5]}\n")
    if parts.get(6) is some(solution) { text.add("Solution: {solution}\n") }
    text.add("\n")
  }

  text
}

// Prints them without the answers, for a paper that has a key.
pub fn unanswered(questions: [Str]) -> Text {
  lines = paper_of(questions).lines().map(line => copy line)
  "{lines.filter(line => not line.starts_with("Answer:")).join("\n")}\n"
}

// Three questions, of which only the `second` may move, with their answers only in the key.
pub fn paper_with_key(second: Str, key: Str) -> Text {
  "{unanswered([fixed_at_c, second, fixed_at_a])}Answer Key\n{key}\n"
}

// This is the report on [fixed_at_c, iron_at_c, fixed_at_a], with `--max-run 1`.
pub const moved_from_c_to_b = """
  Before: A 1, B 0, C 2, D 0; longest run 2
  After:  A 1, B 1, C 1, D 0; longest run 1
  Question 2: C -> B
  Reordered 1 question. The paper is now within the limits.

  """
