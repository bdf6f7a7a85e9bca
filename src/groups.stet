// A group is the questions that are judged together: the whole paper, or one section.
import ./balance { are_as_set, balance, imbalance_of, is_fair_move }
import ./limits { Limits }
import ./question { Question }

// A range of positions among the questions that are counted.
pub data Group { start: Size, end: Size } where start <= end

pub fn Group.of(self, questions: [Question]) -> [Question] { questions[@start..@end] }

// The groups follow one another, from the first question to the last.
pub spec fn cover(groups: [Group], count: Int) -> Bool {
  (groups.last()?.end else 0) == count and every at, group in groups {
    group.end <= count and group.start == if at == 0 { 0 } else { groups[at - 1].end }
  }
}

// Each group has just the questions of the section at its own position.
pub spec fn are_sections(groups: [Group], questions: [Question]) -> Bool {
  every section, group in groups {
    every at, asked in questions {
      (group.start <= at < group.end) == (asked.section == section)
    }
  }
}

// Returns the group for each of a paper's sections. Some may be empty.
pub fn by_section(questions: [Question], section_count: Size) -> List<Group> {
  claim result.size == section_count
  claim cover(result, questions.size)
  claim are_sections(result, questions)

  var groups = List<Group>(), end = 0
  for section in 0..section_count {
    invariant groups.size == section and end <= questions.size and cover(groups, end)
    invariant every at in 0..end { questions[at].section is some(own) and own < section }
    invariant are_sections(groups, questions[..end])

    start = end
    while end < questions.size and questions[end].section == section { end += 1 }

    groups.push(Group { start, end })
  }

  if end < questions.size { panic("the reader gives each question a section, in order") }
  groups
}

pub fn Group.is_within(self, questions: [Question], within: Limits) -> Bool {
  imbalance_of(@of(questions), within).is_zero()
}

pub fn are_within(questions: [Question], groups: [Group], within: Limits) -> Bool {
  groups.all(group => group.is_within(questions, within))
}

// The questions are no further from the limits, and haven't changed if they were within them.
pub spec fn is_no_worse(before: [Question], after: [Question], within: Limits) -> Bool {
  imbalance_of(after, within) <= imbalance_of(before, within)
    and if imbalance_of(before, within).is_zero() { after == before }
}

// Each group has its own seed, so that two with the same old key don't get the same new one.
pub fn balance_each(
  questions: [Question],
  groups: [Group],
  within: Limits,
  seed: Int,
) -> List<Question> {
  proved require cover(groups, questions.size)
  claim if are_as_set(questions) { succeeds }
  claim if succeeds {
    result.size == questions.size
      and (every at, before in questions { is_fair_move(before, result[at]) })
      and every group in groups { is_no_worse(group.of(questions), group.of(result), within) }
  }

  claim if succeeds {
    every group in groups {
      if imbalance_of(group.of(questions), within).is_zero() {
        every at in group.start..group.end { result[at] == questions[at] }
      }
    }
  }

  claim if succeeds and are_within(questions, groups, within) { result == questions }

  var balanced = List<Question>()
  for index, group in groups {
    invariant balanced.size == if index == 0 { 0 } else { groups[index - 1].end }
    invariant every at, after in balanced { is_fair_move(questions[at], after) }
    invariant every done in groups[..index] {
      done.end <= balanced.size and is_no_worse(done.of(questions), done.of(balanced), within)
    }

    invariant if are_within(questions, groups, within) {
      every at, after in balanced { after == questions[at] }
    }

    balanced.append(balance(group.of(questions), within, seed +% index))
  }

  balanced
}
